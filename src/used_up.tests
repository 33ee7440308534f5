// A note, or taking back a mark, can make a later game count, though the player was cleared for it.
// The question that's asked first has to say so, whether that game is played or not marked yet.
import test_tabs { BrowserTab, css }
import server/scenarios
import ./fixture { League, march, new_league, wait_until }
import ./games
import ./league { GameStatus }
import ./log { latest }
import ./main { play }
import ./notes
import ./pages { ask_to_take_back, game_on, note_sam, question_in }
import ./players { add_player, seen_player }
import ./rulings { hand_down, rule_as, slashing }
import ./weekend { Weekend, friday_night, sam_given }

with scenarios, test_tabs

const saturday = game_on(6)
const sunday = game_on(7)

// Rita has the sheet for March 5 open, which was marked as played that night.
fn fridays_sheet(weekend: Weekend, day: Int, hour: Int, minute: Int = 0) -> BrowserTab {
  weekend.play([5])
  wait_until(march(day, hour: hour, minute: minute))
  weekend.league.rita.open_tab(weekend.sheet_page(5))
}

// What the open question lists.
fn named(tab: BrowserTab) -> List<Text> {
  items = question_in(tab).split_text("• ").list()
  items[1..].map(item => {
    game = "{item.cut_text(" PM").0} PM"
    if item.starts_with("{game} (not marked yet)") { "{game} (not marked yet)" } else { game }
  })
}

// ## Before a note

// The days in March that the question would name.
fn days_named(weekend: Weekend, day: Int) -> List<Int> {
  named = weekend.league.rita.send(Server.notes.would_use_up(weekend.game(day), weekend.sam))
  named.map(game => Int(game.slot.date.day))
}

test "a note doesn't use up a game that counted toward nothing, unless the commissioner was told" {
  play(() => {
    weekend = sam_given(2)
    (league, rita) = (weekend.league, copy weekend.league.rita)
    weekend.play([5, 6])
    expect days_named(weekend, 5).is_empty()
    weekend.play([7, 12])
    expect days_named(weekend, 5) == [7]
    for days in [List<Int>(), [6, 12]] {
      request = Server.notes.add(weekend.seen(5), weekend.sam, days.map(day => weekend.game(day)))
      expect league.refusal(() => rita.send(request)).contains("count in that game's place")
    }

    rita.send(Server.notes.add(weekend.seen(5), weekend.sam, [weekend.game(7)]))
    expect league.verdicts(1) == [(5, :took_floor), (6, :counted(1)), (7, :counted(2))]
  })
}

test "the question names a game that was sat out for a penalty only if it counted toward nothing" {
  play(() => {
    weekend = friday_night()
    _ = weekend.report(5)
    weekend.play([6, 7])
    expect days_named(weekend, 6).is_empty()
    _ = rule_as(weekend.league.rita, 1, 1)
    expect days_named(weekend, 6) == [7] and days_named(weekend, 7).is_empty()
  })
}

test "a late note names the game that would count in its place, which can be noted in turn" {
  play(() => {
    weekend = sam_given(1)
    league = weekend.league
    weekend.play([5, 6, 7])
    wait_until(march(8, hour: 10))
    (tab, logged) = (league.rita.open_tab(weekend.sheet_page(5)), latest(league.rita, 1))
    tab.click(note_sam)
    question = question_in(tab)
    expect question.contains("• Otters at Herons, Sat, Mar 6, 7:00 PM")
      and not question.contains("Mar 7")
    tab.click("Cancel")
    expect league.verdicts(1) == [(5, :counted(1))] and latest(league.rita, 1) == logged

    tab.click(note_sam)
    tab.click("Note it")
    expect league.verdicts(1) == [(5, :took_floor), (6, :counted(1))]
    tab.visit(weekend.sheet_page(6))
    tab.click(note_sam)
    expect tab.has_text(css("dialog"), "• Otters at Herons, Sun, Mar 7, 7:00 PM")
    tab.click("Note it")
    tab.visit(weekend.sheet_page(7))
    tab.click(note_sam)
    expect tab.count(css("dialog")) == 0 and tab.is_visible("Took the floor")
    tab.visit("/players/{weekend.sam}")
    expect tab.is_visible("1 game left to sit out. Back on Sat, Mar 13, if the schedule holds.")
  })
}

test "a note names tonight's unmarked game, which can be noted in turn once it's marked" {
  play(() => {
    weekend = sam_given(1)
    (league, tab) = (weekend.league, fridays_sheet(weekend, 6, hour: 21))
    logged = latest(league.rita, 1)
    tab.click(note_sam)
    expect named(tab) == ["{saturday} (not marked yet)"]
    tab.click("Cancel")
    expect league.verdicts(1) == [(5, :counted(1))] and latest(league.rita, 1) == logged

    tab.click(note_sam)
    tab.click("Note it")
    tab.visit(weekend.sheet_page(6))
    expect tab.texts(css(".reason")) == ["Sits out: game 1 of 1"]
    weekend.play([6])
    tab.click(note_sam)
    expect tab.count(css("dialog")) == 0 and tab.is_visible("Took the floor")
    tab.visit("/players/{weekend.sam}")
    expect tab.is_visible("1 game left to sit out. Back on Fri, Mar 12, if the schedule holds.")
  })
}

test "every unmarked game is named, unless a played one would count first" {
  play(() => {
    weekend = sam_given(1)
    tab = fridays_sheet(weekend, 7, hour: 21)
    tab.click(note_sam)
    expect named(tab) == ["{saturday} (not marked yet)", "{sunday} (not marked yet)"]
    tab.click("Cancel")
    weekend.league.mark(weekend.game(6), :played)
    tab.click(note_sam)
    expect named(tab) == [saturday]
  })
}

test "if another game would count by the time that the question is answered, it has to be asked again" {
  play(() => {
    weekend = sam_given(1)
    weekend.play([5, 7])
    weekend.league.mark(weekend.game(6), :postponed)
    tab = weekend.league.rita.open_tab(weekend.sheet_page(5))
    tab.click(note_sam)
    expect tab.has_text(css("dialog"), "Mar 7")
    weekend.league.mark_as(weekend.league.noah, weekend.game(6), :played)
    tab.click("Note it")
    expect tab.screen().contains("Someone has just changed") and tab.count(css(".note .badge")) == 0
    tab.click(note_sam)
    expect tab.has_text(css("dialog"), "Mar 6")
  })
}

// ## Before a mark is taken back

test "the question names a game that would now count, and not one that already did" {
  play(() => {
    league = new_league()
    sam = league.add_sam()
    (first, second) =
      (hand_down(league.rita, sam, slashing(1)), hand_down(league.rita, sam, slashing(1)))
    for day in [2, 3, 4] { league.play_on(day) }
    (tab, logged) = (league.noah.open_tab("/schedule?period=past"), latest(league.noah, 1))

    expect not ask_to_take_back(tab, 4).contains("Sam Hill")
    tab.click("Cancel")
    question = ask_to_take_back(tab, 2)
    expect question.contains("Sam Hill") and question.contains(game_on(4))
    expect not question.contains("Mar 3")
    tab.click("Cancel")
    expect league.verdicts(first) == [(2, :counted(1))] and latest(league.noah, 1) == logged

    _ = ask_to_take_back(tab, 2)
    tab.click("Take it back")
    expect league.verdicts(first).last() == (3, :counted(1))
    expect league.verdicts(second).last() == (4, :counted(1))
  })
}

test "taking back a mark names tonight's unmarked game, for the suspended player alone" {
  play(() => {
    weekend = sam_given(1)
    tab = fridays_sheet(weekend, 6, hour: 21)
    _ = ask_to_take_back(tab, 5)
    expect named(tab) == ["Sam Hill (#9, Herons): {saturday} (not marked yet)"]
    tab.click("Take it back")
    expect weekend.clearance(6) is some(:awaits_marks)
  })
}

// The days in March whose games were played, and count toward nothing for this case.
fn free_days(league: League, number: Int) -> List<Int> {
  played = league.rita.send(Server.games.list(:past)).filter(game => game.status is :played)
  counted = league.verdicts(number).filter(line => line.1 is :counted(_)).map(line => line.0)
  played.map(game => Int(game.slot.date.day)).filter(day => not counted.has(day))
}

// The days from March 2 to 5 that a suspension reaches only once this day's mark is taken back.
fn days_reached(length: Int, played: [Int], taken_back: Int) -> List<Int> {
  [2, 3, 4, 5].filter(day => taken_back < day and played.count(it => it < day) == length)
}

// Sam and Joe are suspended before the games on March 2 to 5, which are all marked as played but
// for March 4's. `suspended` has how a question names each player, with their case and its length.
data Week { league: League, games: Map<Int, Text>, suspended: List<(Text, Int, Int)> }

fn week_of_suspensions(sams_length: Int, joes_length: Int) -> Week {
  league = new_league()
  (joe, sam) = (add_player(league.admin, league.otters, "Joe", 7), league.add_sam())
  suspended: List<(Text, Int, Int)> = [
    ("Sam Hill (#9, Herons)", hand_down(league.rita, sam, slashing(sams_length)), sams_length),
    ("Joe (#7, Otters)", hand_down(league.rita, joe, slashing(joes_length)), joes_length),
  ]
  games = Map.of([2, 3, 4, 5], day => (day, league.schedule(march(day))))
  wait_until(march(6))
  week = Week { league, games, suspended }
  for day in [2, 3, 5] { league.mark(week.game(day), :played) }
  week
}

fn Week.game(self, day: Int) -> Text { copy @games.get(day) else panic("no game that day") }

// What the question has to list, if these days are played and any other isn't marked yet.
fn Week.to_name(self, played: [Int], taken_back: Int) -> List<Text> {
  @suspended.flat_map(((player, _, length)) => days_reached(length, played, taken_back).map(day => {
    "{player}: {game_on(day)}{if played.has(day) { "" } else { " (not marked yet)" }}"
  }))
}

// Each played game that counts toward nothing for one of them, as a question would list it.
fn Week.free_games(self) -> List<Text> {
  @suspended.flat_map(((player, number, _)) => {
    free_days(@league, number).map(day => "{player}: {game_on(day)}")
  })
}

// Which of those have come to count, once this day's mark has been taken back.
fn Week.used_up(self, were_free: [Text], taken_back: Int) -> List<Text> {
  expect @league.game(@game(taken_back)).status is :scheduled
  are_free = @free_games()
  were_free.filter(it => not are_free.has(it) and not it.ends_with(game_on(taken_back)))
}

test "the question names just the games that counted toward nothing, and come to count" {
  set_time_limit(2m)
  play(() => {
    (week, taken_back) = (week_of_suspensions(each(1, 2), each(1, 3)), each(2, 3, 5))
    week.league.mark(week.game(4), each(GameStatus.played, :postponed))
    (tab, were_free) = (week.league.noah.open_tab("/schedule?period=past"), week.free_games())
    _ = ask_to_take_back(tab, taken_back)
    listed = named(tab)
    tab.click("Take it back")
    expect listed.sorted() == week.used_up(were_free, taken_back).sorted()
  })
}

test "if a game is marked meanwhile, the question is asked again just when it lacked a game" {
  set_time_limit(2m)
  play(() => {
    (week, taken_back) = (week_of_suspensions(each(1, 2), each(1, 3)), each(2, 3, 5))
    tab = week.league.noah.open_tab("/schedule?period=past")
    question = ask_to_take_back(tab, taken_back)
    expect named(tab).sorted() == week.to_name([2, 3, 5], taken_back).sorted()

    week.league.mark(week.game(4), :played)
    (were_free, due) = (week.free_games(), week.to_name([2, 3, 4, 5], taken_back).sorted())
    tab.click("Take it back")
    if not due.all(game => question.contains(game)) {
      expect tab.screen().contains("Someone has just changed")
      _ = ask_to_take_back(tab, taken_back)
      expect named(tab).sorted() == due
      tab.click("Take it back")
    }

    expect week.used_up(were_free, taken_back).sorted() == due
  })
}

test "if a game begins before the question is answered, it has to be asked again" {
  play(() => {
    weekend = sam_given(1)
    tab = fridays_sheet(weekend, 6, hour: 18, minute: 59)
    _ = ask_to_take_back(tab, 5)
    expect named(tab).is_empty()
    wait_until(march(6, minute: 1))
    tab.click("Take it back")
    expect tab.screen().contains("a game has just begun") and weekend.clearance(6) is none
    expect ask_to_take_back(tab, 5).contains(saturday)
  })
}

test "a caller who wasn't told can't use up a game, even by postponing a played one" {
  play(() => {
    league = new_league()
    _ = hand_down(league.rita, league.eli, slashing(1))
    for day in [2, 3] { league.play_on(day) }
    first = copy league.rita.send(Server.games.list(:past))[1].id
    status = each(GameStatus.scheduled, :postponed)
    expect league.refusal(() => league.mark(first, status)).contains("count in that game's place")
  })
}

// ## Before either

// Sam and Joe each have one game, which March 5 has served. It's 9 PM on March 7, and neither of
// the games since is marked.
fn sunday_night() -> Weekend {
  weekend = sam_given(1)
  league = weekend.league
  _ = hand_down(league.rita, add_player(league.admin, league.otters, "Joe", 7), slashing(1))
  weekend.play([5])
  wait_until(march(7, hour: 21))
  weekend
}

// What the question before Sam's note says below its heading, and then the one before the mark is
// taken back.
fn warnings_on_friday(weekend: Weekend) -> (Text, Text) {
  tab = weekend.league.rita.open_tab(weekend.sheet_page(5))
  tab.click(note_sam)
  before_note = tab.texts(css("dialog p")).join("")
  tab.click("Cancel")
  _ = ask_to_take_back(tab, 5)
  (before_note, tab.texts(css("dialog p")).join(""))
}

const until_marked = "It won't count toward any suspension until it's marked as played again."

test "both questions say that unmarked games could count, and list each player's in order" {
  play(() => {
    (before_note, before_mark) = warnings_on_friday(sunday_night())
    expect before_note
      == [
        "Any of these could count as sat out in its place:",
        "• {saturday} (not marked yet)",
        "• {sunday} (not marked yet)",
        "If they took the floor then too, you can note that game once it's marked as played.",
      ].join(" ")
    expect before_mark
      == [
        until_marked,
        "These could count as sat out in its place, even if the player took the floor:",
        "• Sam Hill (#9, Herons): {saturday} (not marked yet)",
        "• Sam Hill (#9, Herons): {sunday} (not marked yet)",
        "• Joe (#7, Otters): {saturday} (not marked yet)",
        "• Joe (#7, Otters): {sunday} (not marked yet)",
      ].join(" ")
  })
}

test "both say that a played game would count, even for a player who has since been released" {
  play(() => {
    weekend = sunday_night()
    league = weekend.league
    league.mark(weekend.game(6), :played)
    league.admin.send(Server.players.release(seen_player(league.admin, weekend.sam)))
    (before_note, before_mark) = warnings_on_friday(weekend)
    expect before_note
      == [
        "This would count as sat out in its place:",
        "• {saturday}",
        "If they took the floor then too, you can note that game next.",
      ].join(" ")
    expect before_mark
      == [
        until_marked,
        "These would count as sat out in its place, even if the player took the floor:",
        "• Sam Hill (#9, Released by Herons): {saturday}",
        "• Joe (#7, Otters): {saturday}",
      ].join(" ")
  })
}

type Harmless = not_begun | postponed | out_anyway

test "neither names a game that hasn't begun, was postponed, or kept the player out anyway" {
  play(() => {
    harmless = each(Harmless.not_begun, :postponed, :out_anyway)
    weekend = sam_given(if harmless is :out_anyway { 2 } else { 1 })
    if harmless is :postponed { weekend.league.mark(weekend.game(6), :postponed) }
    tab = fridays_sheet(weekend, 6, hour: if harmless is :not_begun { 18 } else { 21 })
    expect not ask_to_take_back(tab, 5).contains("Sam Hill")
    tab.click("Cancel")
    tab.click(note_sam)
    expect tab.count(css("dialog")) == 0 and tab.is_visible("Took the floor")
  })
}

test "a caller who wasn't told of an unmarked game is refused, from the moment that it begins" {
  play(() => {
    weekend = sam_given(1)
    league = weekend.league
    weekend.play([5])
    wait_until(march(6))
    refusals = [
      league.refusal(() => weekend.note(league.rita, 5)),
      league.refusal(() => league.mark(weekend.game(5), :scheduled)),
      league.refusal(() => league.mark(weekend.game(5), :postponed)),
    ]
    expect refusals.all(reason => reason.contains("count in that game's place"))
  })
}
