// A player is out for as long as a match penalty of theirs is open.
import server/scenarios
import ./appeals { appeal_as }
import ./fixture { march, wait_until }
import ./main { play }
import ./players { add_player }
import ./reporting { withdraw_as }
import ./rulings { dismiss_as, hand_down, slashing }
import ./scheduling
import ./standings
import ./weekend { friday_night }

with scenarios

test "a reported player is out of every later game, and has no first game back" {
  play(() => {
    weekend = friday_night()
    _ = weekend.report(5)
    expect weekend.standing().availability is :awaits_ruling and weekend.standing().back_for is none
    expect weekend.clearance(5) is none
    for day in [6, 7, 12, 13] { expect weekend.clearance(day) is some(:awaits_ruling) }
    expect weekend.ray.send(Server.standings.league()).map(club => club.sitting_out) == [1, 0, 0]
  })
}

test "a move doesn't lift a penalty, and nor does appealing a suspension" {
  play(() => {
    weekend = friday_night()
    league = weekend.league
    _ = weekend.report(5)
    appeal_as(league.cora, hand_down(league.rita, weekend.sam, slashing(1)))
    expect weekend.clearance(6) is some(:awaits_ruling)

    weekend.move_sam(league.snipes)
    game = league.rita.send(Server.scheduling.add(league.otters, league.snipes, march(6, hour: 14)))
    expect league.flag(weekend.sam, game)?.clearance is some(:awaits_ruling)
    expect weekend.standing().availability is :awaits_ruling
  })
}

test "a dismissal clears the player, and earlier sheets still show them as out" {
  play(() => {
    weekend = friday_night()
    number = weekend.report(5)
    weekend.play([5, 6, 7])
    wait_until(march(8, hour: 10))
    dismiss_as(weekend.league.rita, number)
    expect weekend.standing().availability is :may_play and weekend.clearance(12) is none
    for day in [6, 7] { expect weekend.clearance(day) is some(:awaited_ruling) }
  })
}

test "a withdrawal during a game leaves the player out until that game is marked" {
  play(() => {
    weekend = friday_night()
    number = weekend.report(5)
    wait_until(march(6, minute: 30))
    withdraw_as(weekend.ray, number)
    expect weekend.standing().availability is :sitting_out
    expect weekend.clearance(6) is some(:awaited_ruling) and weekend.clearance(7) is none
    weekend.league.mark(weekend.game(6), :played)
    expect weekend.standing().availability is :may_play
  })
}

test "a player with an open penalty has games left, so their name is kept to themselves" {
  play(() => {
    weekend = friday_night()
    (league, number) = (weekend.league, weekend.report(5))
    expect league
      .refusal(() => { _ = add_player(league.admin, league.snipes, "Sam Hill", 9) })
      .contains("has games left")
    expect league
      .refusal(() => league.edit_player(league.hank, weekend.sam, "Sam Hill", 10))
      .contains("has games left")
    dismiss_as(league.rita, number)
    _ = add_player(league.admin, league.snipes, "Sam Hill", 9)
  })
}
