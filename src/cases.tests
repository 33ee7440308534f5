import server/scenarios { kill, start }
import ./fixture { march, new_league, wait_until }
import ./main { play }
import ./people { TiesDetails, invited }
import ./players { seen_player }
import ./rulings { at_stage, hand_down, slashing }
import ./scheduling

with scenarios

test "a postponed game doesn't count, its make-up does, and the count outlasts a restart" {
  play(() => {
    league = new_league()
    number = hand_down(league.rita, league.eli, slashing(3))
    league.play_on(1)
    postponed = league.schedule(march(2))
    league.mark(postponed, :postponed)
    make_up = league.rita.send(Server.scheduling.add_make_up(postponed, march(3)))
    for day in [5, 6] { _ = league.schedule(march(day)) }
    wait_until(march(3, hour: 22))
    league.mark(make_up, :played)
    kill()
    start([])
    expect league.verdicts(number)
      == [(1, :counted(1)), (2, :postponed), (3, :counted(2)), (5, :will_count)]
    expect league.progress(number) == Progress { status: :serving, length: 3, served: 2, left: 1 }
  })
}

test "a game from before the ruling doesn't count, even if it's marked afterward" {
  play(() => {
    league = new_league()
    game = league.schedule(march(1, hour: 1))
    number = hand_down(league.rita, league.eli, slashing(1, game: game))
    league.mark(game, :played)
    expect league.verdicts(number).is_empty() and league.progress(number).left == 1
  })
}

test "two suspensions are served in turn, and the counts follow a mark that's taken back" {
  play(() => {
    league = new_league()
    first = hand_down(league.rita, league.eli, slashing(1))
    second = hand_down(league.noah, league.eli, slashing(2))
    expect league.progress(second).status is :waiting
    for day in [1, 2] { league.play_on(day) }
    expect league.verdicts(first) == [(1, :counted(1))] and league.progress(first).status is :served
    expect league.verdicts(second) == [(1, :other_case(first)), (2, :counted(1))]

    league.mark(league.cora.send(Server.cases.one(first)).ledger.lines[0].game.id, :postponed)
    expect league.verdicts(first) == [(1, :postponed), (2, :counted(1))]
    expect league.progress(second) == Progress { status: :serving, length: 2, served: 0, left: 2 }
  })
}

test "a suspension follows a player, and only the games of the club that they're with count" {
  play(() => {
    league = new_league()
    number = hand_down(league.rita, league.eli, slashing(5))
    snipes_games = [2, 4, 6].map(day => {
      league.rita.send(Server.scheduling.add(league.snipes, league.otters, march(day)))
    })

    league.play_on(1)
    wait_until(march(3, hour: 12))
    league.rita.send(Server.players.move(seen_player(league.rita, league.eli), league.snipes, 9))
    league.play_on(3)
    wait_until(march(5))
    league.rita.send(Server.players.release(seen_player(league.rita, league.eli)))
    wait_until(march(7))
    for game in snipes_games { league.mark(game, :played) }
    expect league.verdicts(number) == [(1, :counted(1)), (4, :counted(2))]
  })
}

test "a rescinded suspension keeps the games that were served, and takes no more" {
  play(() => {
    league = new_league()
    number = hand_down(league.rita, league.eli, slashing(3))
    league.play_on(1)
    league.rita.send(Server.rulings.rescind(at_stage(number, :unchallenged), "Wrong player."))
    league.play_on(2)
    expect league.verdicts(number) == [(1, :counted(1))]
    expect league.progress(number) == Progress { status: :rescinded, length: 0, served: 1, left: 0 }
  })
}

test "a case's file is for the player's coach and the commissioners who have no conflict" {
  play(() => {
    league = new_league()
    number = hand_down(league.rita, league.eli, slashing(1))
    rival = invited("rival", ties: TiesDetails { coaches: league.otters }).0
    teammate = invited("teammate", ties: TiesDetails { belongs_to: [league.herons] }).0
    for reader in [copy league.cora, copy league.noah] {
      expect reader.send(Server.cases.one(number)).events[0].writing == "The referee's report."
    }

    for reader in [copy league.hank, copy league.admin, rival, teammate] {
      expect reader.send(Server.cases.one(number)).events[0].writing is none
    }
  })
}
