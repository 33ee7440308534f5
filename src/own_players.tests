// A commissioner keeps the whole schedule, apart from what would count for their own club's player.
import calls { Edit }
import server/scenarios
import ./appeals { appeal_as, decide_as }
import ./fixture { march, new_league, wait_until }
import ./main { play }
import ./people { official_of }
import ./players { add_player, seen_player }
import ./rulings { hand_down, slashing }
import ./scheduling

with scenarios

fn left_to_another(player: Str) -> Text {
  "That would change which games have counted for {player}, of your own club, so another commissioner has to do it."
}

test "a commissioner can enter their own player's games, and not make them count or stop counting" {
  play(() => {
    league = new_league()
    (hank, olive) = (copy league.hank, official_of(league.otters, "olive", :commissioner))
    number = hand_down(league.rita, league.add_sam(), slashing(2))
    wait_until(march(4, hour: 12))
    [second, third] = [2, 3].map(
      day => hank.send(Server.scheduling.add(league.herons, league.otters, march(day)))
    ) else never
    for game in [copy second, copy third] {
      expect league.refusal(() => league.mark_as(hank, game, :played))
        == left_to_another("Sam Hill")
    }

    expect league.progress(number).left == 2
    league.mark_as(olive, second, :played)
    expect league.progress(number).left == 1
    expect league.refusal(() => league.mark_as(hank, second, :scheduled))
      == left_to_another("Sam Hill")
    league.mark_as(hank, third, :postponed)

    // The page never goes straight from one mark to the other, but a caller can.
    expect league.refusal(() => league.mark_as(hank, second, :postponed))
      == left_to_another("Sam Hill")
    expect league.refusal(() => league.mark_as(hank, third, :played)) == left_to_another("Sam Hill")
  })
}

test "a commissioner can't make a game count by moving it out of their own player's appeal" {
  play(() => {
    league = new_league()
    number = hand_down(league.rita, league.add_sam(), slashing(1))
    game = league.schedule(march(2))
    wait_until(march(2, hour: 12))
    appeal_as(league.cora, number)
    wait_until(march(2, hour: 22))
    league.mark_as(league.hank, game, :played)
    expect league.verdicts(number) == [(2, :during_appeal)]
    wait_until(march(3, hour: 12))
    decide_as(league.noah, number, :uphold)

    wait_until(march(4, hour: 12))
    league.mark_as(league.hank, game, :scheduled)
    _ = league.hank.send(Server.scheduling.move(game, Edit.of(march(2), march(3))))
    expect league.refusal(() => league.mark_as(league.hank, game, :played))
      == left_to_another("Sam Hill")
    expect league.progress(number).left == 1
  })
}

test "nor can they mark a former club's game for a player who has joined them, or since left" {
  play(() => {
    league = new_league()
    joe = add_player(league.admin, league.otters, "Joe", 7)
    wait_until(march(1, hour: 10))
    number = hand_down(league.rita, joe, slashing(1))
    game = league.rita.send(Server.scheduling.add(league.otters, league.snipes, march(2)))
    wait_until(march(4, hour: 12))
    league.admin.send(Server.players.move(seen_player(league.admin, joe), league.herons, 7))
    expect league.refusal(() => league.mark_as(league.hank, game, :played))
      == left_to_another("Joe")
    league.hank.send(Server.players.release(seen_player(league.hank, joe)))
    expect league.refusal(() => league.mark_as(league.hank, game, :played))
      == left_to_another("Joe")

    league.mark_as(official_of(league.snipes, "olive", :commissioner), game, :played)
    expect league.verdicts(number) == [(2, :counted(1))]
  })
}
