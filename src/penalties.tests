import calls { Edit }
import server/scenarios
import ./fixture { march, wait_until }
import ./main { play }
import ./people { TiesDetails, id_of }
import ./reporting
import ./scheduling
import ./weekend { friday_night, rule_as }

with scenarios

test "every penalty is listed with its outcome and its games, and an open one is offered" {
  play(() => {
    weekend = friday_night()
    (league, first) = (weekend.league, weekend.report(5))
    weekend.play([5, 6])
    second = weekend.ray.send(Server.reporting.report(league.eli, weekend.incident(6)))
    weekend.play([7])
    expect league.rita.send(Server.penalties.mine_to_decide()) == [first, second]
    for person in [copy league.hank, copy weekend.ray, copy league.admin] {
      expect person.send(Server.penalties.mine_to_decide()).is_empty()
    }

    case = rule_as(league.rita, first, 1)
    [eli, sam] = league.cora.send(Server.penalties.list()) else panic("there are two")
    expect eli.status is :open and eli.games_sat_out == 1 and eli.case_number is none
    expect sam.status is :suspended and sam.games_sat_out == 2 and sam.case_number == case
    expect league.cora.send(Server.penalties.open()) == [eli]
    expect weekend.standing().penalty_ledgers.map(it => copy it.penalty) == [sam]
    expect league.rita.send(Server.penalties.mine_to_decide()) == [second]
  })
}

test "after a move, the new club's games go to the penalty, and its commissioners can't rule" {
  play(() => {
    weekend = friday_night()
    (league, number) = (weekend.league, weekend.report(5))
    weekend.play([5])
    wait_until(march(6, hour: 10))
    weekend.move_sam(league.snipes)
    game = league.rita.send(Server.scheduling.add(league.otters, league.snipes, march(6, hour: 14)))
    weekend.play([6, 7])
    league.mark(game, :played)
    wait_until(march(8, hour: 10))
    expect league.cora.send(Server.penalties.one(number)).ledger.sat_out.map(it => copy it.id)
      == [game]

    expect league.cora.send(Server.penalties.panel(number)) == ["noah", "rita"]
    for (name, club) in [("rita", copy league.otters), ("noah", copy league.snipes)] {
      ties = Edit.of(TiesDetails {}, TiesDetails { belongs_to: [club] })
      _ = league.admin.send(Server.people.set_ties(id_of(league.admin, name), ties))
    }

    expect league.cora.send(Server.penalties.panel(number)).is_empty()
    expect weekend.standing().availability is :awaits_ruling
  })
}
