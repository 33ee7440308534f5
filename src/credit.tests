// The games that a player sat out for a match penalty count toward the suspension that it becomes.
import calls { Seen }
import server/scenarios
import ./appeals { appeal_as, decide_as }
import ./fixture { march, wait_until }
import ./league { GameStatus }
import ./main { play }
import ./record { Flag, Progress }
import ./rulings { dismiss_as, hand_down, rule_as, slashing }
import ./scheduling
import ./weekend { Weekend, friday_night }

with scenarios

// Sam is reported, and the weekend's three games are played. It's then 10 AM on Monday.
fn monday_morning() -> Weekend {
  weekend = friday_night()
  _ = weekend.report(5)
  weekend.play([5, 6, 7])
  wait_until(march(8, hour: 10))
  weekend
}

test "a weekend on the bench counts toward Monday's suspension" {
  play(() => {
    weekend = monday_morning()
    expect weekend.sat_out(1) == [6, 7]
    (league, number) = (weekend.league, rule_as(weekend.league.rita, 1, 3))
    expect league.verdicts(number) == [(6, :counted(1)), (7, :counted(2)), (12, :will_count)]
    expect league.progress(number) == Progress { status: :serving, length: 3, served: 2, left: 1 }
    expect weekend.standing().back_for?.id == weekend.game(13)
    expect league.flag(weekend.sam, weekend.game(7))
      == Flag { clearance: :sits_out, number, place: 2, length: 3 }

    // As with any case, games that were served stay with it.
    appeal_as(league.cora, number)
    decide_as(league.noah, number, :reduce(1))
    expect league.progress(number) == Progress { status: :served, length: 1, served: 2, left: 0 }
  })
}

test "games beyond the length given, or of a dismissed penalty, are never credited to anything" {
  play(() => {
    weekend = monday_morning()
    league = weekend.league
    if each(true, false) {
      expect league.verdicts(rule_as(league.rita, 1, 1)) == [(6, :counted(1)), (7, :surplus)]
    } else {
      dismiss_as(league.rita, 1)
    }

    expect weekend.standing().availability is :may_play
      and weekend.clearance(7) is some(:awaited_ruling)
    wait_until(march(9, hour: 10))
    expect league.progress(hand_down(league.rita, weekend.sam, slashing(1))).left == 1
  })
}

test "a game before the report gets no credit, and one that's marked late does" {
  play(() => {
    weekend = friday_night()
    league = weekend.league
    weekend.play([5, 6])
    wait_until(march(6, hour: 23))
    _ = weekend.report(5)
    wait_until(march(8, hour: 10))
    number = rule_as(league.rita, 1, 2)
    expect league.progress(number).left == 2 and weekend.clearance(6) is none
    expect league.verdicts(number) == [(7, :will_count), (12, :will_count)]

    (status, left) = each((GameStatus.played, 1), (GameStatus.postponed, 2))
    league.mark(weekend.game(7), status)
    expect league.progress(number).left == left
  })
}

test "a game goes to a suspension that's in force, and otherwise to the penalty" {
  play(() => {
    weekend = friday_night()
    (league, penalty) = (weekend.league, weekend.report(5))
    weekend.play([5])
    wait_until(march(5, hour: 23))
    (first, is_appealed) = (hand_down(league.rita, weekend.sam, slashing(1)), each(false, true))
    wait_until(march(6, hour: 12))
    if is_appealed { appeal_as(league.cora, first) }
    expect weekend.standing().availability is :awaits_ruling and weekend.standing().back_for is none
    for day in [6, 7] { expect weekend.clearance(day) is some(:awaits_ruling) }
    weekend.play([6, 7])
    wait_until(march(8, hour: 10))

    second = rule_as(league.rita, penalty, 2)
    if is_appealed {
      expect weekend.sat_out(penalty) == [6, 7]
      expect league.verdicts(second) == [(6, :counted(1)), (7, :counted(2))]
      expect league.progress(second).status is :served and league.progress(first).left == 1
      expect weekend.standing().availability is :on_appeal
    } else {
      expect league.verdicts(first) == [(6, :counted(1))] and weekend.sat_out(penalty) == [7]
      expect league.verdicts(second) == [(7, :counted(1)), (12, :will_count)]
      expect league.progress(second).left == 1
    }
  })
}

test "of two open penalties, the older takes every game" {
  play(() => {
    weekend = friday_night()
    (league, first) = (weekend.league, weekend.report(5))
    weekend.play([5])
    wait_until(march(6, hour: 21))
    second = weekend.report(6)
    weekend.play([6, 7])
    wait_until(march(8, hour: 10))
    expect league.verdicts(rule_as(league.rita, first, 1)) == [(6, :counted(1)), (7, :surplus)]
    expect weekend.standing().availability is :awaits_ruling
    expect weekend.sat_out(first) == [6, 7] and weekend.sat_out(second).is_empty()

    weekend.play([12])
    expect weekend.sat_out(second) == [12]
    wait_until(march(13, hour: 10))
    expect league.verdicts(rule_as(league.rita, second, 1)) == [(12, :counted(1))]
    expect weekend.standing().availability is :may_play and weekend.clearance(13) is none
  })
}

test "a commissioner can't mark a game that would go to their own player's open penalty" {
  play(() => {
    weekend = friday_night()
    (league, number) = (weekend.league, weekend.report(5))
    league.mark_as(league.hank, weekend.game(5), :played)
    wait_until(march(6, hour: 22))
    expect league
      .refusal(() => league.mark_as(league.hank, weekend.game(6), :played))
      .contains("counted for Sam Hill")
    league.mark(weekend.game(6), :played)
    expect league
      .refusal(() => league.mark_as(league.hank, weekend.game(6), :scheduled))
      .contains("counted for Sam Hill")

    dismiss_as(league.rita, number)
    league.mark_as(league.hank, weekend.game(6), :scheduled)
  })
}

test "taking back a mark corrects the credit, and warns of a game that wasn't counted before" {
  play(() => {
    weekend = monday_morning()
    (league, saturday) = (weekend.league, weekend.game(6))
    expect league.rita.send(Server.scheduling.would_use_up(saturday)).is_empty()

    number = rule_as(league.rita, 1, 1)
    used_up = league.rita.send(Server.scheduling.would_use_up(saturday))
    warned = used_up.map(it => (copy it.player.id, copy it.game.id))
    expect warned == [(weekend.sam, weekend.game(7))]
    expect league.refusal(() => league.mark(saturday, :scheduled)).contains("in that game's place")
    seen = Seen.of(league.game(saturday).version)
    league.rita.send(Server.scheduling.mark(seen, :scheduled, warned))
    expect league.verdicts(number) == [(6, :will_count), (7, :counted(1))]
  })
}
