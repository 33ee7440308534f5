// A note, or taking back a mark, can use up a game that has begun and isn't marked yet.
import test_tabs { BrowserTab, css }
import server/scenarios
import ./fixture { march, wait_until }
import ./log { latest }
import ./main { play }
import ./pages { ask_to_take_back, note_sam, question_in }
import ./weekend { Weekend, sam_given }

with scenarios, test_tabs

const saturday = "Otters at Herons, Sat, Mar 6, 7:00 PM"
const sunday = "Otters at Herons, Sun, Mar 7, 7:00 PM"

// Rita has the sheet for March 5 open, which was marked as played that night.
fn fridays_sheet(weekend: Weekend, day: Int, hour: Int, minute: Int = 0) -> BrowserTab {
  weekend.play([5])
  wait_until(march(day, hour: hour, minute: minute))
  weekend.league.rita.open_tab(weekend.sheet_page(5))
}

// What the open question lists.
fn named(tab: BrowserTab) -> List<Text> {
  items = question_in(tab).split_text("• ").list()
  items[1..].map(item => {
    game = "{item.cut_text(" PM").0} PM"
    if item.starts_with("{game} (not marked yet)") { "{game} (not marked yet)" } else { game }
  })
}

test "a note names tonight's unmarked game, which can be noted in turn once it's marked" {
  play(() => {
    weekend = sam_given(1)
    (league, tab) = (weekend.league, fridays_sheet(weekend, 6, hour: 21))
    logged = latest(league.rita, 1)
    tab.click(note_sam)
    expect named(tab) == ["{saturday} (not marked yet)"]
    tab.click("Cancel")
    expect league.verdicts(1) == [(5, :counted(1))] and latest(league.rita, 1) == logged

    tab.click(note_sam)
    tab.click("Note it")
    tab.visit(weekend.sheet_page(6))
    expect tab.texts(css(".reason")) == ["Sits out: game 1 of 1"]
    weekend.play([6])
    tab.click(note_sam)
    expect tab.count(css("dialog")) == 0 and tab.is_visible("Took the floor")
    tab.visit("/players/{weekend.sam}")
    expect tab.is_visible("1 game left to sit out. Back on Fri, Mar 12, if the schedule holds.")
  })
}

test "taking back a mark names tonight's unmarked game, for the suspended player alone" {
  play(() => {
    weekend = sam_given(1)
    tab = fridays_sheet(weekend, 6, hour: 21)
    _ = ask_to_take_back(tab, 5)
    expect named(tab) == ["Sam Hill (#9, Herons): {saturday} (not marked yet)"]
    tab.click("Take it back")
    expect weekend.clearance(6) is some(:awaits_marks)
  })
}

type Harmless = not_begun | postponed | out_anyway

test "neither names a game that hasn't begun, was postponed, or kept the player out anyway" {
  play(() => {
    harmless = each(Harmless.not_begun, :postponed, :out_anyway)
    weekend = sam_given(if harmless is :out_anyway { 2 } else { 1 })
    if harmless is :postponed { weekend.league.mark(weekend.game(6), :postponed) }
    tab = fridays_sheet(weekend, 6, hour: if harmless is :not_begun { 18 } else { 21 })
    expect not ask_to_take_back(tab, 5).contains("Sam Hill")
    tab.click("Cancel")
    tab.click(note_sam)
    expect tab.count(css("dialog")) == 0 and tab.is_visible("Took the floor")
  })
}

test "every unmarked game is named, unless a played one would count first" {
  play(() => {
    weekend = sam_given(1)
    tab = fridays_sheet(weekend, 7, hour: 21)
    tab.click(note_sam)
    expect named(tab) == ["{saturday} (not marked yet)", "{sunday} (not marked yet)"]
    tab.click("Cancel")
    weekend.league.mark(weekend.game(6), :played)
    tab.click(note_sam)
    expect named(tab) == [saturday]
  })
}

test "a caller who wasn't told of an unmarked game is refused, from the moment that it begins" {
  play(() => {
    weekend = sam_given(1)
    league = weekend.league
    weekend.play([5])
    wait_until(march(6))
    refusals = [
      league.refusal(() => weekend.note(league.rita, 5)),
      league.refusal(() => league.mark(weekend.game(5), :scheduled)),
      league.refusal(() => league.mark(weekend.game(5), :postponed)),
    ]
    expect refusals.all(reason => reason.contains("count in that game's place"))
  })
}

test "if a game begins before the question is answered, it has to be asked again" {
  play(() => {
    weekend = sam_given(1)
    tab = fridays_sheet(weekend, 6, hour: 18, minute: 59)
    _ = ask_to_take_back(tab, 5)
    expect named(tab).is_empty()
    wait_until(march(6, minute: 1))
    tab.click("Take it back")
    expect tab.screen().contains("a game has just begun") and weekend.clearance(6) is none
    expect ask_to_take_back(tab, 5).contains(saturday)
  })
}
