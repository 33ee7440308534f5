// Suspending a player for a match penalty, which makes a case of it.
import tasks
import server/scenarios
import ./appeals { appeal_as, decide_as }
import ./cases
import ./log { latest }
import ./main { play }
import ./people
import ./people { official_of }
import ./reporting
import ./reporting { withdraw_as }
import ./rulings { at_stage, dismiss_as, hand_down, rule_as, slashing, while_open }
import ./weekend { friday_night }

with scenarios

test "the case names the penalty's game, and takes its number and its turn from the ruling" {
  play(() => {
    weekend = friday_night()
    (league, number) = (weekend.league, weekend.report(5))
    _ = hand_down(league.noah, weekend.sam, slashing(1))
    expect rule_as(league.rita, number, 3) == 2
    expect latest(league.cora, 1)
      == ["rita suspended Sam Hill for 3 games (case 2, from penalty 1)"]
    expect league.cora.send(Server.cases.one(2)).incident?.id == weekend.game(5)
    expect league.progress(2).status is :waiting and weekend.standing().availability is :sitting_out

    // Rescinding it doesn't open the penalty again.
    league.rita.send(Server.rulings.rescind(at_stage(2, :unchallenged), "Wrong player."))
    expect league.refusal(() => { _ = rule_as(league.noah, number, 1) })
      == "This penalty has already ended."
  })
}

test "a separate ruling for the same player and game is refused while the penalty is open" {
  play(() => {
    weekend = friday_night()
    (league, number, details) =
      (weekend.league, weekend.report(5), slashing(2, game: weekend.game(5)))
    expect league.refusal(() => { _ = hand_down(league.rita, weekend.sam, details) })
      == "Sam Hill has an open match penalty from that game. Rule on penalty 1 instead."
    expect hand_down(league.rita, league.eli, details) == 1

    withdraw_as(weekend.ray, number)
    expect league.refusal(() => { _ = rule_as(league.rita, number, 1) })
      == "This penalty has already ended."
    expect hand_down(league.rita, weekend.sam, details) == 2
  })
}

test "neither club's commissioner rules on it, and whoever reported it doesn't hear the appeal" {
  play(() => {
    weekend = friday_night()
    (league, number) = (weekend.league, weekend.report(5))
    for commissioner in [copy league.hank, official_of(league.otters, "olive", :commissioner)] {
      expect league
        .refusal(() => { _ = rule_as(commissioner, number, 1) })
        .contains("your own club")
      expect league.refusal(() => dismiss_as(commissioner, number)).contains("your own club")
    }

    league.admin.send(Server.people.set_role(weekend.ray_id, :commissioner))
    expect league.refusal(() => { _ = rule_as(weekend.ray, number, 1) }).starts_with("You reported")

    case = rule_as(official_of(league.snipes, "sue", :commissioner), number, 5)
    appeal_as(league.cora, case)
    expect league.refusal(() => decide_as(weekend.ray, case, :uphold)).starts_with("You reported")
    expect league.cora.send(Server.appeals.panel(case)) == ["noah", "rita"]
    decide_as(league.noah, case, :uphold)
  })
}

test "of a ruling, a dismissal and a withdrawal that come at once, only one ends the penalty" {
  play(() => {
    weekend = friday_night()
    (league, seen) = (weekend.league, while_open(weekend.report(5)))
    simulate(only: [], () => {
      replies = tasks.map_index(3, i => match i {
        0 => league.rita.post_call(Server.rulings.suspend_for_penalty(seen, "Slashing", 2))
        1 => league.noah.post_call(Server.rulings.dismiss(seen, "He slipped."))
        else => weekend.ray.post_call(Server.reporting.withdraw(seen))
      })

      expect replies.count(reply => reply.status() == 200) == 1
      expect replies.count(reply => reply.contains("has already ended")) == 2
    })
  })
}
