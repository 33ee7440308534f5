// What the pages say about notes.
import test_tabs { css }
import server/scenarios
import ./appeals { appeal_as }
import ./fixture { march, wait_until }
import ./main { play }
import ./pages { games_listed, note_sam, take_back_sams_note }
import ./rulings { dismiss_as, hand_down, rule_as, slashing }
import ./weekend { friday_night, sam_given }

with scenarios, test_tabs

test "a noted player is still shown as out, and the sheet and the case say why" {
  play(() => {
    weekend = sam_given(2)
    wait_until(march(5, hour: 22))
    page = each("/", weekend.sheet_page(5))
    tab = weekend.league.rita.open_tab(page)
    expect tab.count(css(".note")) == 0
    tab.click("Mark played: Otters at Herons, Fri, Mar 5, 7:00 PM")
    expect weekend.ray.open_tab(page).count(css(".note")) == 0
    expect tab.count(css(".note button")) == 1 and tab.count(css(".note .badge")) == 0

    tab.click(note_sam)
    fan = weekend.league.cora.open_tab(page)
    for shown in [copy tab, copy fan] {
      expect shown.texts(css(".tally")) == ["Nobody out", "1 out"]
      expect shown.texts(css(".reason")) == ["Out: would have been game 1 of 2"]
      expect shown.texts(css(".note .badge")) == ["Took the floor"]
    }

    expect fan.count(css(".note button")) == 0
    fan.click(css(".flags a"))
    expect games_listed(fan)[0] == "Fri, Mar 5: Took the floor"

    tab.click("More: Otters at Herons, Fri, Mar 5, 7:00 PM")
    tab.click("Take back the mark")
    expect tab.screen().contains("Take back the note first") and not tab.is_visible("Take it back")
    tab.click(take_back_sams_note)
    expect tab.texts(css(".reason")) == ["Sat out: game 1 of 2"]
      and tab.count(css(".note .badge")) == 0
  })
}

test "a note stays on the sheet of a player who turns out to have been free, until it's taken back" {
  play(() => {
    weekend = sam_given(1)
    weekend.play([6])
    weekend.note_that_night(6)
    wait_until(march(7, hour: 10))
    weekend.league.mark(weekend.game(5), :played)
    expect weekend.league.verdicts(1) == [(5, :counted(1))]
    expect weekend.standing().availability is :may_play and weekend.clearance(6) is none

    tab = weekend.league.rita.open_tab(weekend.sheet_page(6))
    expect tab.texts(css(".tally")) == ["Nobody out", "Nobody out"]
    expect tab.texts(css(".cleared a")) == ["Eli", "Sam Hill"]
    expect tab.texts(css(".reason")) == ["Was free to play"] and tab.is_visible("Took the floor")
    tab.click(take_back_sams_note)
    expect tab.count(css(".flags li")) == 0
  })
}

test "a note also stays if all that's left is a suspension that was under appeal" {
  play(() => {
    weekend = sam_given(1)
    league = weekend.league
    appeal_as(league.cora, hand_down(league.rita, weekend.sam, slashing(1)))
    weekend.play([6])
    weekend.note_that_night(6)
    league.mark(weekend.game(5), :played)
    tab = league.rita.open_tab(weekend.sheet_page(6))
    expect tab.texts(css(".reason")) == ["Was free to play: under appeal"]
      and tab.is_visible("Took the floor")
    tab.click(take_back_sams_note)
    expect tab.count(css(".note")) == 0
  })
}

test "a sheet never says that a noted player sat out for a penalty" {
  play(() => {
    weekend = friday_night()
    _ = weekend.report(5)
    weekend.play([6])
    tab = weekend.league.rita.open_tab(weekend.sheet_page(6))
    tab.click(note_sam)
    expect tab.texts(css(".reason")) == ["Out until a ruling"] and tab.is_visible("Took the floor")
    dismiss_as(weekend.league.rita, 1)
    tab.reload()
    expect tab.texts(css(".reason")) == ["Out: a match penalty was open at face-off"]
    expect tab.is_visible("Took the floor")
  })
}

test "a case that was waiting its turn says which one a noted game would have served" {
  play(() => {
    weekend = sam_given(1)
    _ = hand_down(weekend.league.rita, weekend.sam, slashing(1))
    weekend.play([5])
    weekend.note_that_night(5)
    expect games_listed(weekend.ray.open_tab("/cases/2")) == [
      "Fri, Mar 5: Didn't count: would have served case 1",
      "Sat, Mar 6: Will serve case 1 instead",
      "Sun, Mar 7: Will count if it's played",
    ]
  })
}

test "a penalty lists a noted game, which isn't credited to it or to its suspension" {
  play(() => {
    weekend = friday_night()
    phone = weekend.ray.open_tab("/")
    phone.click("Report a match penalty")
    phone.type("Name, number or club", "Sam")
    phone.press("enter")
    phone.type("Game", weekend.game(5))
    phone.type("Offence", "Spearing")
    phone.type("Account of what happened", "He speared the goalie.")
    phone.click("Report penalty")
    phone.close()
    weekend.play([5, 6])
    weekend.note_that_night(6)
    weekend.play([7])

    wait_until(march(8, hour: 10))
    tab = weekend.ray.open_tab("/")
    for page in ["/penalties/1", "/players/{weekend.sam}", "/clubs/{weekend.league.herons}"] {
      tab.visit(page)
      expect games_listed(tab) == ["Sat, Mar 6: Took the floor", "Sun, Mar 7: Sat out"]
      expect tab.texts(css(".mark")) == ["", "1"]
    }

    expect tab.is_visible("1 game sat out")
    number = rule_as(weekend.league.rita, 1, 2)
    expect weekend.league.progress(number).left == 1
    tab.visit("/cases/{number}")
    expect games_listed(tab) == [
      "Sat, Mar 6: Took the floor",
      "Sun, Mar 7: Counted",
      "Fri, Mar 12: Will count if it's played",
    ]
  })
}

test "a noted game doesn't pass from a suspension to the penalty behind it" {
  play(() => {
    weekend = friday_night()
    _ = weekend.report(5)
    weekend.play([5])
    wait_until(march(5, hour: 23))
    _ = hand_down(weekend.league.rita, weekend.sam, slashing(1))
    weekend.play([6])
    weekend.note_that_night(6)
    weekend.play([7])

    wait_until(march(8, hour: 10))
    tab = weekend.ray.open_tab("/cases/1")
    expect games_listed(tab) == ["Sat, Mar 6: Took the floor", "Sun, Mar 7: Counted"]
    tab.visit("/penalties/1")
    expect games_listed(tab).is_empty() and tab.is_visible("No games have gone to this penalty.")
  })
}

test "a noted game that's beyond a penalty's suspension isn't shown as sat out" {
  play(() => {
    weekend = friday_night()
    _ = weekend.report(5)
    weekend.play([6, 7, 12])
    _ = rule_as(weekend.league.rita, 1, 1)
    weekend.note(weekend.league.rita, 7)
    tab = weekend.ray.open_tab("/cases/1")
    expect games_listed(tab) == [
      "Sat, Mar 6: Counted",
      "Sun, Mar 7: Took the floor",
      "Fri, Mar 12: Sat out but not counted",
    ]
    tab.visit("/penalties/1")
    expect games_listed(tab)
      == ["Sat, Mar 6: Sat out", "Sun, Mar 7: Took the floor", "Fri, Mar 12: Sat out"]
  })
}
