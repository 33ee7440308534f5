import tasks
import server/scenarios
import ./fixture { march, new_league, wait_until }
import ./log { latest }
import ./main { play }

with scenarios

test "a game can't be marked as played until it begins, by the league's clock" {
  play(() => {
    league = new_league()
    game = league.schedule(march(2))
    wait_until(march(2, hour: 18))
    expect league.mark(game, :played) fails e and e.message.contains("hasn't begun")
    wait_until(march(2))
    league.mark(game, :played)
    expect latest(league.cora, 1)
      == ["rita marked Otters at Herons (Mar 2, 2027 at 7:00 PM) as played"]
  })
}

test "a game needs two real clubs, both free, and a time that exists" {
  play(() => {
    league = new_league()
    _ = league.schedule(march(2))
    (away, slot, message) = each(
      (league.snipes, march(3), "A club can't play itself."),
      ("eels", march(3), "There's no such club."),
      (
        league.otters,
        march(2),
        "Otters already have a game on Mar 2, 2027 at 7:00 PM. A club's games have to begin at least an hour apart.",
      ),
      (league.otters, march(14, hour: 2), "The clocks go forward then, and skip that time."),
    )
    expect league.rita.send(Server.scheduling.add(league.snipes, away, slot)) fails e
      and e.message == message
  })
}

test "a postponed game gets one make-up, and stays postponed while it has it" {
  play(() => {
    league = new_league()
    game = league.schedule(march(2))
    make_up = Server.scheduling.add_make_up(game, march(9))
    expect league.rita.send(make_up) fails e and e.message.contains("no longer postponed")
    league.mark(game, :postponed)
    later = league.rita.send(make_up)
    expect league.noah.send(Server.scheduling.add_make_up(game, march(10))) fails e
      and e.message.contains("already been scheduled")
    expect league.mark(game, :scheduled) fails e and e.message.contains("has a make-up")

    league.rita.send(Server.scheduling.remove(Seen.of(league.game(later).version)))
    league.mark(game, :scheduled)
  })
}

test "a make-up that's moved and played is still its game's make-up" {
  play(() => {
    league = new_league()
    game = league.schedule(march(2))
    league.mark(game, :postponed)
    later = league.rita.send(Server.scheduling.add_make_up(game, march(9)))
    _ = league.rita.send(Server.scheduling.move(later, Edit.of(march(9), march(3))))
    wait_until(march(3, hour: 22))
    league.mark(later, :played)
    expect league.game(game).make_up_id == later
    expect league.mark(game, :played) fails e and e.message.contains("has a make-up")
  })
}

test "a postponement isn't taken back once another game has its time" {
  play(() => {
    league = new_league()
    game = league.schedule(march(2))
    league.mark(game, :postponed)
    _ = league.schedule(march(2))
    expect league.mark(game, :scheduled) fails e and e.message.contains("already have a game")
  })
}

test "a played game can't be moved or removed" {
  play(() => {
    league = new_league()
    game = league.schedule(march(1, hour: 1))
    league.mark(game, :played)
    expect league.rita.send(
      Server.scheduling.move(game, Edit.of(march(1, hour: 1), march(3)))
    ) fails e and e.message.contains("Take back the mark first")
    expect league.rita.send(Server.scheduling.remove(Seen.of(league.game(game).version))) fails e
      and e.message.contains("Take back the mark first")
  })
}

test "a game isn't marked from a screen that still shows its old time" {
  play(() => {
    league = new_league()
    game = league.schedule(march(1, hour: 1))
    seen = Seen.of(league.game(game).version)
    _ = league.noah.send(
      Server.scheduling.move(game, Edit.of(march(1, hour: 1), march(1, hour: 3)))
    )
    expect league.rita.send(Server.scheduling.mark(seen, :played)) fails e
      and e.code == "changed_elsewhere"
  })
}

test "of two commissioners who mark a game differently at once, one is told" {
  play(() => {
    league = new_league()
    seen = Seen.of(league.game(league.schedule(march(1, hour: 1))).version)
    simulate(only: [], () => {
      replies = tasks.map_index(2, i => if i == 0 {
        league.rita.post_call(Server.scheduling.mark(seen, :played))
      } else {
        league.noah.post_call(Server.scheduling.mark(seen, :postponed))
      })

      expect replies.count(reply => reply.contains("Someone has just changed that game")) == 1
      expect (league.game(seen.value.id).status is :played) == (replies[0].status() == 200)
    })
  })
}

test "neither a coach nor an admin can change the schedule" {
  play(() => {
    league = new_league()
    seen = Seen.of(league.game(league.schedule(march(1, hour: 1))).version)
    for person in [copy league.cora, copy league.admin] {
      expect person.send(Server.scheduling.mark(seen, :played)) fails e
        and e.message == "Only a commissioner can change the schedule."
    }
  })
}
