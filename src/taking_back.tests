// Taking back a mark can make a later game count, though the player was cleared for it. The
// question that's asked first has to say so.
import test_tabs
import server/scenarios
import ./fixture { League, march, new_league, wait_until }
import ./league { GameStatus }
import ./log { latest }
import ./main { play }
import ./pages { ask_to_take_back, game_on }
import ./players { add_player }
import ./rulings { hand_down, slashing }
import ./games

with scenarios, test_tabs

test "the question names a game that would now count, and not one that already did" {
  play(() => {
    league = new_league()
    sam = league.add_sam()
    (first, second) =
      (hand_down(league.rita, sam, slashing(1)), hand_down(league.rita, sam, slashing(1)))
    for day in [2, 3, 4] { league.play_on(day) }
    (tab, logged) = (league.noah.open_tab("/schedule?period=past"), latest(league.noah, 1))

    expect not ask_to_take_back(tab, 4).contains("Sam Hill")
    tab.click("Cancel")
    question = ask_to_take_back(tab, 2)
    expect question.contains("Sam Hill") and question.contains(game_on(4))
    expect not question.contains("Mar 3")
    tab.click("Cancel")
    expect league.verdicts(first) == [(2, :counted(1))] and latest(league.noah, 1) == logged

    _ = ask_to_take_back(tab, 2)
    tab.click("Take it back")
    expect league.verdicts(first).last() == (3, :counted(1))
    expect league.verdicts(second).last() == (4, :counted(1))
  })
}

// The days in March whose games were played, and count toward nothing for this case.
fn free_days(league: League, number: Int) -> List<Int> {
  played = league.rita.send(Server.games.list(:past)).filter(game => game.status is :played)
  counted = league.verdicts(number).filter(line => line.1 is :counted(_)).map(line => line.0)
  played.map(game => Int(game.slot.date.day)).filter(day => not counted.has(day))
}

type Fourth = played | postponed | marked_meanwhile

test "no game that counted toward nothing comes to count, unless the question named it" {
  set_time_limit(2m)
  play(() => {
    league = new_league()
    joe = add_player(league.admin, league.otters, "Joe", 7)
    suspended: List<(Text, Int)> = [
      ("Sam Hill (#9, Herons)", hand_down(league.rita, league.add_sam(), slashing(each(1, 2)))),
      ("Joe (#7, Otters)", hand_down(league.rita, joe, slashing(each(1, 3)))),
    ]
    ids = [2, 3, 4, 5].map(day => league.schedule(march(day)))
    wait_until(march(6))
    for i in [0, 1, 3] { league.mark(ids[i], :played) }
    fourth = each(Fourth.played, :postponed, :marked_meanwhile)
    if fourth is :played { league.mark(ids[2], :played) }
    if fourth is :postponed { league.mark(ids[2], :postponed) }

    (tab, taken_back) = (league.noah.open_tab("/schedule?period=past"), each(2, 3, 5))
    var question = ask_to_take_back(tab, taken_back)
    if fourth is :marked_meanwhile { league.mark(ids[2], :played) }
    were_free = suspended.map(((_, number)) => free_days(league, number))
    tab.click("Take it back")
    if fourth is :marked_meanwhile and league.game(ids[taken_back - 2]).status is :played {
      expect tab.screen().contains("Someone has just changed")
      question = ask_to_take_back(tab, taken_back)
      tab.click("Take it back")
    }

    expect league.game(ids[taken_back - 2]).status is :scheduled
    for i, (player, number) in suspended {
      are_free = free_days(league, number)
      for day in 2..=5 {
        is_used_up = day != taken_back and were_free[i].has(day) and not are_free.has(day)

        // A question that was asked before March 4 was marked also names the game behind it.
        was_next = question.contains("{player}: {game_on(4)} (not marked yet)") and day == 5
        expect question.contains("{player}: {game_on(day)}") == (is_used_up or was_next)
      }
    }
  })
}

test "a caller who wasn't told can't use up a game, even by postponing a played one" {
  play(() => {
    league = new_league()
    _ = hand_down(league.rita, league.eli, slashing(1))
    for day in [2, 3] { league.play_on(day) }
    first = copy league.rita.send(Server.games.list(:past))[1].id
    status = each(GameStatus.scheduled, :postponed)
    expect league.refusal(() => league.mark(first, status)).contains("count in that game's place")
  })
}
