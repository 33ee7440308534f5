import calls { Edit }
import server/scenarios { TestClient }
import ./account { joined }
import ./cases
import ./fixture { march, wait_until }
import ./log { latest }
import ./main { play }
import ./people { TiesDetails, id_of, invited, official_of }
import ./reporting
import ./rulings { dismiss_as, rule_as }
import ./scheduling
import ./weekend { friday_night, rays_account }

with scenarios

test "every penalty is listed with its outcome and its games, and an open one is offered" {
  play(() => {
    weekend = friday_night()
    (league, first) = (weekend.league, weekend.report(5))
    weekend.play([5, 6])
    second = weekend.ray.send(Server.reporting.report(league.eli, weekend.incident(6)))
    weekend.play([7])
    expect league.rita.send(Server.penalties.mine_to_decide()) == [first, second]
    for person in [copy league.hank, copy weekend.ray, copy league.admin] {
      expect person.send(Server.penalties.mine_to_decide()).is_empty()
    }

    case = rule_as(league.rita, first, 1)
    [eli, sam] = league.cora.send(Server.penalties.list()) else panic("there are two")
    expect eli.status is :open and eli.games_sat_out == 1 and eli.case_number is none
    expect sam.status is :suspended and sam.games_sat_out == 2 and sam.case_number == case
    expect league.cora.send(Server.penalties.open()) == [eli]
    expect weekend.standing().penalty_ledgers.map(it => copy it.penalty) == [sam]
    expect league.rita.send(Server.penalties.mine_to_decide()) == [second]
  })
}

test "after a move, the new club's games go to the penalty, and its commissioners can't rule" {
  play(() => {
    weekend = friday_night()
    (league, number) = (weekend.league, weekend.report(5))
    weekend.play([5])
    wait_until(march(6, hour: 10))
    weekend.move_sam(league.snipes)
    game = league.rita.send(Server.scheduling.add(league.otters, league.snipes, march(6, hour: 14)))
    weekend.play([6, 7])
    league.mark(game, :played)
    wait_until(march(8, hour: 10))
    expect league.cora.send(Server.penalties.one(number)).ledger.sat_out.map(it => copy it.id)
      == [game]

    expect league.cora.send(Server.penalties.panel(number)) == ["noah", "rita"]
    for (name, club) in [("rita", copy league.otters), ("noah", copy league.snipes)] {
      ties = Edit.of(TiesDetails {}, TiesDetails { belongs_to: [club] })
      _ = league.admin.send(Server.people.set_ties(id_of(league.admin, name), ties))
    }

    expect league.cora.send(Server.penalties.panel(number)).is_empty()
    expect weekend.standing().availability is :awaits_ruling
  })
}

fn account_for(reader: TestClient) -> Text? {
  copy reader.send(Server.penalties.one(1)).reported.writing
}

test "the account is for its referee, the player's coach and commissioners with no conflict" {
  play(() => {
    weekend = friday_night()
    (league, _) = (weekend.league, weekend.report(5))
    sue = invited("sue", ties: TiesDetails { coaches: league.snipes }).0
    olive = official_of(league.otters, "olive", :commissioner)
    for reader in [copy weekend.ray, copy league.cora, copy league.rita] {
      expect account_for(reader) == rays_account
    }

    for reader in [invited("roy", :referee).0, joined("fan"), copy league.admin, olive, copy sue] {
      expect account_for(reader) is none
    }

    expect not latest(league.admin, 20).join(" ").contains("goalie")
    weekend.move_sam(league.snipes)
    expect account_for(sue) == rays_account and account_for(league.cora) is none
  })
}

test "its referee can't read why it was dismissed" {
  play(() => {
    weekend = friday_night()
    dismiss_as(weekend.league.rita, weekend.report(5))
    expect weekend.league.cora.send(Server.penalties.one(1)).closed?.writing
      == "The video shows a slip."
    expect weekend.ray.send(Server.penalties.one(1)).closed?.writing is none
    expect account_for(weekend.ray) == rays_account
  })
}

test "the account joins its case's file, where its referee can read nothing else" {
  play(() => {
    weekend = friday_night()
    (league, number) = (weekend.league, weekend.report(5))
    weekend.move_sam(league.snipes)
    reading = Server.cases.one(rule_as(league.rita, number, 2))
    weekend.move_sam(league.herons)
    (coras, rays) = (league.cora.send(reading), weekend.ray.send(reading))
    expect coras.origin?.reported.writing == rays_account
      and coras.events[0].writing == "It was deliberate."
    expect rays.origin?.reported.writing == rays_account and rays.events[0].writing is none

    // Sam was with the Snipes at the ruling, so the case involves them.
    sue = official_of(league.snipes, "sue", :commissioner)
    expect sue.send(reading).origin?.reported.writing is none and account_for(sue) is none
  })
}
