import calls { Edit }
import tasks
import server/scenarios { TestClient }
import ./fixture { march, new_league, wait_until }
import ./main { play }
import ./people { TiesDetails, invited }
import ./players { add_player, seen_player }
import ./scheduling

with scenarios

pub fn slashing(length: Int, game: Text? = none) -> RulingDetails {
  RulingDetails { game, offence: "Slashing", length, report: "The referee's report." }
}

// Has a commissioner suspend a player, and returns the case's number.
pub fn hand_down(commissioner: TestClient, player: Str, details: RulingDetails) -> Int {
  charge = commissioner.send(Server.rulings.prepare(player))
  commissioner.send(Server.rulings.suspend(Seen.of(charge.accused), details))
}

pub fn at_stage(number: Int, stage: discipline.Stage) -> Seen<CaseVersion> {
  Seen.of(CaseVersion { number, stage })
}

pub fn while_open(number: Int) -> Seen<PenaltyVersion> {
  Seen.of(PenaltyVersion { number, is_open: true })
}

// Suspends the player for a penalty, and returns the new case's number.
pub fn rule_as(commissioner: TestClient, number: Int, length: Int) -> Int {
  commissioner.send(
    Server.rulings.suspend_for_penalty(while_open(number), "Slashing", length, "It was deliberate.")
  )
}

pub fn dismiss_as(commissioner: TestClient, number: Int) {
  commissioner.send(Server.rulings.dismiss(while_open(number), "The video shows a slip."))
}

test "a commissioner can't suspend their own club's player, or its opponent in a game" {
  play(() => {
    league = new_league()
    sam = add_player(league.rita, league.otters, "Sam", 4)
    game = league.schedule(march(1, hour: 1))
    conflict = "This case involves your own club, Herons, so another commissioner has to decide it."
    expect hand_down(league.hank, league.eli, slashing(1)) fails e and e.message == conflict
    expect hand_down(league.hank, sam, slashing(1, game: game)) fails e and e.message == conflict
    expect hand_down(league.hank, sam, slashing(1)) == 1
  })
}

test "a club is a commissioner's own if they coach it, and even once it releases the player" {
  play(() => {
    league = new_league()
    (coach, _) = invited("tom", :commissioner, ties: TiesDetails { coaches: league.herons })
    coach.send(Server.players.release(seen_player(coach, league.eli)))
    expect hand_down(coach, league.eli, slashing(1)) fails e and e.message.contains("your own club")
  })
}

test "a commissioner can't get around a conflict by moving the player" {
  play(() => {
    league = new_league()
    lending = Server.players.move(seen_player(league.hank, league.eli), league.snipes, 9)
    expect league.hank.send(lending) fails e
      and e.message == "Someone else has to move a player to or from your own club."
  })
}

test "someone else has to bring a released player back to a commissioner's club" {
  play(() => {
    league = new_league()
    league.hank.send(Server.players.release(seen_player(league.hank, league.eli)))
    returning = Server.players.move(seen_player(league.hank, league.eli), league.herons, 9)
    expect league.hank.send(returning) fails e
      and e.message == "Someone else has to move a player to or from your own club."
    league.rita.send(returning)
    expect not seen_player(league.hank, league.eli).value.is_released
  })
}

test "neither a coach nor an admin can suspend anyone" {
  play(() => {
    league = new_league()
    seen = Seen.of(league.rita.send(Server.rulings.prepare(league.eli)).accused)
    for person in [copy league.cora, copy league.admin] {
      expect person.send(Server.rulings.suspend(seen, slashing(1))) fails e
        and e.message == "Only a commissioner can decide a case."
    }
  })
}

test "a case arises from a game of the player's that has begun, which then stays put" {
  play(() => {
    league = new_league()
    (game, kit) = (league.schedule(march(2)), add_player(league.rita, league.snipes, "Kit", 4))
    expect hand_down(league.rita, league.eli, slashing(1, game: game)) fails e
      and e.message == "That game hasn't begun."
    wait_until(march(2, hour: 21))
    expect hand_down(league.rita, kit, slashing(1, game: game)) fails e
      and e.message == "Kit wasn't with either club for that game."

    _ = hand_down(league.rita, league.eli, slashing(1, game: game))
    expect league.rita.send(Server.scheduling.move(game, Edit.of(march(2), march(3)))) fails e
      and e.message.starts_with("A case arose from that game")
    expect league.rita.send(Server.scheduling.remove(Seen.of(league.game(game).version))) fails e
      and e.message.starts_with("A case arose from that game")
  })
}

test "of two commissioners who suspend a player at once, one is told to look again" {
  play(() => {
    league = new_league()
    seen = Seen.of(league.rita.send(Server.rulings.prepare(league.eli)).accused)
    both = [copy league.rita, copy league.noah]
    simulate(only: [], () => {
      replies =
        tasks.map_index(2, i => both[i].post_call(Server.rulings.suspend(seen, slashing(2))))
      expect replies.count(reply => reply.status() == 200) == 1
      expect replies.count(reply => reply.contains("has just changed")) == 1
    })
  })
}

test "a ruling is saved once, even if the server crashes or its disk fails" {
  play(() => {
    league = new_league()
    seen = Seen.of(league.rita.send(Server.rulings.prepare(league.eli)).accused)
    same_call = league.rita.with_header("idempotency-key", "first-ruling")
    _ = simulate(() => same_call.post_call(Server.rulings.suspend(seen, slashing(2))))
    expect same_call.send(Server.rulings.suspend(seen, slashing(2))) == 1
    expect league.rita.send(Server.rulings.prepare(league.eli)).accused.case_count == 1
  })
}

test "only the commissioner who ruled can rescind, and only once" {
  play(() => {
    league = new_league()
    number = hand_down(league.rita, league.eli, slashing(2))
    rescinding = Server.rulings.rescind(at_stage(number, :unchallenged), "Wrong player.")
    expect league.noah.send(rescinding) fails e
      and e.message.starts_with("Only the commissioner who")
    league.rita.send(rescinding)
    expect league.rita.send(rescinding) fails e and e.message == "This suspension was rescinded."
  })
}
