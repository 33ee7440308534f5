import calls { Edit }
import tasks
import server/scenarios { TestClient }
import ./account { joined }
import ./fixture { march }
import ./log { latest }
import ./main { play }
import ./people { invited, official_of }
import ./players { add_player }
import ./rulings { at_stage, dismiss_as, hand_down, slashing, while_open }
import ./scheduling
import ./weekend { friday_night }

with scenarios

pub fn withdraw_as(referee: TestClient, number: Int) {
  referee.send(Server.reporting.withdraw(while_open(number)))
}

expect Account.of(" \n") is none and Account.of("é".repeat(5_001)) is none
expect Account.of("é".repeat(5_000)) is not none

test "only a referee reports a penalty, and never one that involves their own club" {
  play(() => {
    weekend = friday_night()
    league = weekend.league
    for person in [joined("fan"), copy league.cora, copy league.rita, copy league.admin] {
      expect league
        .refusal(() => { _ = weekend.report_as(person, 5) })
        .starts_with("Only a referee")
    }

    weekend.move_sam(league.snipes)
    for i, club in [copy league.herons, copy league.otters, copy league.snipes] {
      referee = official_of(club, "referee{i}", :referee)
      expect league.refusal(() => { _ = weekend.report_as(referee, 5) }).contains("your own club")
    }

    expect weekend.report(5) == 1
    expect latest(league.cora, 1) == ["ray reported a match penalty on Sam Hill (penalty 1)"]
  })
}

test "a penalty arises from a game of the player's that has begun, which then stays put" {
  play(() => {
    weekend = friday_night()
    (league, game) = (weekend.league, weekend.game(5))
    expect league.refusal(() => { _ = weekend.report(6) }) == "That game hasn't begun."
    kit = add_player(league.admin, league.snipes, "Kit", 4)
    expect weekend.ray.send(Server.reporting.report(kit, weekend.incident(5))) fails e
      and e.message == "Kit wasn't with either club for that game."

    _ = weekend.report(5)
    moving = Server.scheduling.move(game, Edit.of(march(5), march(8)))
    removing = Server.scheduling.remove(Seen.of(league.game(game).version))
    reason = "A match penalty arose from that game, so it can't be moved or removed."
    expect league.refusal(() => { _ = league.rita.send(moving) }) == reason
    expect league.refusal(() => league.rita.send(removing)) == reason
  })
}

test "nobody is reported for a game that they already have a penalty or a case from" {
  play(() => {
    weekend = friday_night()
    league = weekend.league
    number = hand_down(league.rita, league.eli, slashing(1, game: weekend.game(5)))
    league.rita.send(Server.rulings.rescind(at_stage(number, :unchallenged), "Wrong player."))
    reporting_eli = Server.reporting.report(league.eli, weekend.incident(5))
    expect league.refusal(() => { _ = weekend.ray.send(reporting_eli) })
      == "Eli already has case 1 from that game."

    _ = weekend.report(5)
    expect league.refusal(() => { _ = weekend.report(5) })
      == "Sam Hill already has penalty 1 from that game."
    joe = add_player(league.admin, league.otters, "Joe", 7)
    expect weekend.ray.send(Server.reporting.report(joe, weekend.incident(5))) == 2
  })
}

test "of two referees who report a player at once, one is told that it's been done" {
  play(() => {
    weekend = friday_night()
    both = [copy weekend.ray, invited("roy", :referee).0]
    call = Server.reporting.report(weekend.sam, weekend.incident(5))
    simulate(only: [], () => {
      replies = tasks.map_index(2, i => both[i].post_call(call))
      expect replies.count(reply => reply.status() == 200) == 1
      expect replies.count(reply => reply.contains("already has penalty 1")) == 1
    })
  })
}

test "only its own referee withdraws a penalty, which ends it for good" {
  play(() => {
    weekend = friday_night()
    (league, number) = (weekend.league, weekend.report(5))
    for person in [invited("roy", :referee).0, copy league.rita, copy league.cora] {
      expect league.refusal(() => withdraw_as(person, number)).starts_with("Only")
    }

    withdraw_as(weekend.ray, number)
    expect latest(league.cora, 1) == ["ray withdrew Sam Hill's match penalty (penalty 1)"]
    expect league.refusal(() => withdraw_as(weekend.ray, number))
      == "This penalty has already ended."
    expect league.refusal(() => dismiss_as(league.rita, number))
      == "This penalty has already ended."
    expect league.refusal(() => { _ = weekend.report(5) }).contains("already has penalty 1")
    removing = Server.scheduling.remove(Seen.of(league.game(weekend.game(5)).version))
    expect league.refusal(() => league.rita.send(removing)).starts_with("A match penalty arose")
  })
}

test "nobody ends a penalty that involves their own club, even one that the player has just joined" {
  play(() => {
    weekend = friday_night()
    league = weekend.league
    referee = official_of(league.snipes, "sid", :referee)
    number = weekend.report_as(referee, 5)
    weekend.move_sam(league.snipes)
    expect league.refusal(() => withdraw_as(referee, number)).contains("your own club, Snipes")
    for i, club in [copy league.herons, copy league.otters, copy league.snipes] {
      commissioner = official_of(club, "commissioner{i}", :commissioner)
      expect league.refusal(() => dismiss_as(commissioner, number)).contains("your own club")
    }

    dismiss_as(league.rita, number)
    expect latest(league.cora, 1) == ["rita dismissed Sam Hill's match penalty (penalty 1)"]
  })
}

test "a referee who has become a commissioner can't dismiss or withdraw their own report" {
  play(() => {
    weekend = friday_night()
    (league, number) = (weekend.league, weekend.report(5))
    league.admin.send(Server.people.set_role(weekend.ray_id, :commissioner))
    expect league.refusal(() => dismiss_as(weekend.ray, number)).starts_with("You reported this")
    expect league.refusal(() => withdraw_as(weekend.ray, number)).starts_with("Only a referee")
  })
}
