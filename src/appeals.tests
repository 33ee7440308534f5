import calls { Edit }
import tasks
import server/scenarios { TestClient }
import ./fixture { League, march, new_league, wait_until }
import ./log { latest }
import ./main { play }
import ./people { Invitation, TiesDetails, id_of, invited }
import ./players { seen_player }
import ./record { Progress }
import ./rulings { at_stage, hand_down, slashing }

with scenarios

pub fn appeal_as(coach: TestClient, number: Int) {
  coach.send(Server.appeals.file(at_stage(number, :unchallenged), "He was playing the ball."))
}

pub fn decide_as(commissioner: TestClient, number: Int, decision: Decision) {
  commissioner.send(deciding(number, decision))
}

fn deciding(number: Int, decision: Decision) -> calls.ExportCall<()> {
  Server.appeals.decide(at_stage(number, :under_appeal), decision, "I watched the video.")
}

// Rita suspends Eli for three games, and Cora appeals.
fn open_appeal(league: League) -> Int {
  number = hand_down(league.rita, league.eli, slashing(3))
  appeal_as(league.cora, number)
  number
}

test "a game during an appeal doesn't count, and the decision says how many are left" {
  play(() => {
    league = new_league()
    number = hand_down(league.rita, league.eli, slashing(4))
    league.play_on(1)
    appeal_as(league.cora, number)
    league.play_on(2)
    expect league.progress(number).status is :under_appeal

    (decision, expected) = each(
      (Decision.uphold, Progress { status: :serving, length: 4, served: 2, left: 2 }),
      (Decision.reduce(2), Progress { status: :served, length: 2, served: 2, left: 0 }),
      (Decision.overturn, Progress { status: :overturned, length: 0, served: 1, left: 0 }),
    )
    decide_as(league.noah, number, decision)
    league.play_on(3)
    expect league.progress(number) == expected
    expect league.verdicts(number)[..2] == [(1, :counted(1)), (2, :during_appeal)]
  })
}

test "a game goes by when it began, however late it's marked" {
  play(() => {
    league = new_league()
    number = hand_down(league.rita, league.eli, slashing(3))
    (before_appeal, during_appeal) = (league.schedule(march(1)), league.schedule(march(2)))
    wait_until(march(2, hour: 12))
    appeal_as(league.cora, number)
    league.mark(before_appeal, :played)
    wait_until(march(3))
    decide_as(league.noah, number, :uphold)
    league.mark(during_appeal, :played)
    expect league.verdicts(number) == [(1, :counted(1)), (2, :during_appeal)]
  })
}

test "only the coach of the player's club can appeal or withdraw" {
  play(() => {
    league = new_league()
    number = hand_down(league.rita, league.eli, slashing(3))
    rival = invited("rival", ties: TiesDetails { coaches: league.otters }).0
    others = [rival, copy league.hank, copy league.rita, copy league.admin]
    for other in others {
      expect appeal_as(other, number) fails e and e.kind is :forbidden
    }

    appeal_as(league.cora, number)
    for other in others {
      expect other.send(Server.appeals.withdraw(at_stage(number, :under_appeal))) fails e
        and e.message == "Only a coach of the player's club can appeal, or withdraw an appeal."
    }
  })
}

test "a withdrawn appeal resumes the suspension, and can't be made again" {
  play(() => {
    league = new_league()
    number = open_appeal(league)
    league.cora.send(Server.appeals.withdraw(at_stage(number, :under_appeal)))
    expect league.progress(number).status is :serving
    expect appeal_as(league.cora, number) fails e and e.message.contains("already ended")
    expect decide_as(league.noah, number, :overturn) fails e and e.message.contains("already ended")
  })
}

test "a suspension that has been served can't be appealed" {
  play(() => {
    league = new_league()
    number = hand_down(league.rita, league.eli, slashing(1))
    league.play_on(1)
    expect appeal_as(league.cora, number) fails e and e.message.contains("has been served")
  })
}

test "nobody hears an appeal of their own ruling, or for their own club" {
  play(() => {
    league = new_league()
    number = open_appeal(league)
    expect decide_as(league.rita, number, :uphold) fails e and e.message.contains("your own ruling")
    expect league.rita.send(
      Server.rulings.rescind(at_stage(number, :under_appeal), "Oops.")
    ) fails e and e.message == "This suspension is under appeal."
    expect decide_as(league.hank, number, :overturn) fails e and e.message.contains("your own club")
    expect decide_as(league.cora, number, :overturn) fails e and e.kind is :forbidden
    expect decide_as(league.admin, number, :overturn) fails e and e.kind is :forbidden

    // Someone who hasn't accepted their invitation can't hear it yet.
    invitation = Invitation { name: "june", email: "june@example.com", role: :commissioner }
    league.admin.send(Server.people.invite(invitation))
    expect league.cora.send(Server.appeals.panel(number)) == ["noah"]
  })
}

test "a coach who steps down to be a commissioner doesn't hear the appeal that they made" {
  play(() => {
    league = new_league()
    (number, id) = (open_appeal(league), id_of(league.admin, "cora"))
    stepping_down = Edit.of(TiesDetails { coaches: league.herons }, TiesDetails {})
    _ = league.admin.send(Server.people.set_ties(id, stepping_down))
    league.admin.send(Server.people.set_role(id, :commissioner))
    expect decide_as(league.cora, number, :overturn) fails e
      and e.message == "You made this appeal, so another commissioner has to hear it."
    expect league.cora.send(Server.appeals.panel(number)) == ["noah"]
  })
}

test "a commissioner who comes to coach the player can't withdraw the appeal of their own ruling" {
  play(() => {
    league = new_league()
    tom = invited("tom", :commissioner, ties: TiesDetails { coaches: league.snipes }).0
    number = hand_down(tom, league.eli, slashing(3))
    appeal_as(league.cora, number)
    league.rita.send(Server.players.move(seen_player(league.rita, league.eli), league.snipes, 9))
    expect tom.send(Server.appeals.withdraw(at_stage(number, :under_appeal))) fails e
      and e.message == "This is your own ruling, so another commissioner has to hear the appeal."
    decide_as(league.noah, number, :overturn)
  })
}

test "after a move, neither the player's old club nor their new one hears the appeal" {
  play(() => {
    league = new_league()
    number = open_appeal(league)
    snipe = invited("snipe", :commissioner, ties: TiesDetails { belongs_to: [league.snipes] }).0
    expect league.cora.send(Server.appeals.panel(number)) == ["noah", "snipe"]
    league.rita.send(Server.players.move(seen_player(league.rita, league.eli), league.snipes, 9))
    for commissioner in [copy league.hank, snipe] {
      expect decide_as(commissioner, number, :overturn) fails e and e.message.contains("own club")
    }
  })
}

test "the club that appealed neither hears the appeal nor reads the file, once the player leaves" {
  play(() => {
    league = new_league()
    coach = invited("sue", ties: TiesDetails { coaches: league.snipes }).0
    snipe = invited("snipe", :commissioner, ties: TiesDetails { belongs_to: [league.snipes] }).0
    number = hand_down(league.rita, league.eli, slashing(3))
    league.rita.send(Server.players.move(seen_player(league.rita, league.eli), league.snipes, 9))
    appeal_as(coach, number)
    league.rita.send(Server.players.move(seen_player(league.rita, league.eli), league.otters, 9))

    details = snipe.send(Server.cases.one(number))
    expect details.clubs_involved.sorted() == ["Herons", "Otters", "Snipes"]
    expect details.events.map(event => event.writing is none) == [true, true]
    expect decide_as(snipe, number, :overturn) fails e and e.message.contains("own club, Snipes")
    expect coach.send(Server.appeals.panel(number)) == ["noah"]
  })
}

test "the log says who appealed, and who decided what" {
  play(() => {
    league = new_league()
    (decision, verb) = each(
      (Decision.uphold, "upheld"),
      (Decision.reduce(1), "reduced"),
      (Decision.overturn, "overturned"),
    )
    decide_as(league.noah, open_appeal(league), decision)
    expect latest(league.cora, 3) == [
      "noah {verb} Eli's suspension (case 1)",
      "cora appealed Eli's suspension (case 1)",
      "rita suspended Eli for 3 games (case 1)",
    ]
  })
}

test "a decision can't lengthen a suspension" {
  play(() => {
    league = new_league()
    expect decide_as(league.noah, open_appeal(league), :reduce(each(3, 4))) fails e
      and e.message == "A reduced suspension has to be shorter than the 3 given."
  })
}

test "if two commissioners decide while the coach withdraws, just one of them ends the appeal" {
  play(() => {
    league = new_league()
    number = open_appeal(league)
    people = [copy league.noah, invited("june", :commissioner).0, copy league.cora]
    acts = [
      deciding(number, :overturn),
      deciding(number, :reduce(1)),
      Server.appeals.withdraw(at_stage(number, :under_appeal)),
    ]
    simulate(only: [], () => {
      replies = tasks.map_index(3, i => people[i].post_call(acts[i]))
      expect replies.count(reply => reply.contains("already ended")) == 2
      winner = replies.find_where(reply => reply.status() == 200) else panic("nobody ended it")
      expect league.progress(number).length == [0, 1, 3][winner]
    })
  })
}
