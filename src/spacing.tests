// A club's games begin at least an hour apart, so one that's entered twice doesn't count twice.
import calls { Edit }
import tasks
import server/scenarios
import ./fixture { march, new_league }
import ./main { play }
import ./scheduling
import ./games

with scenarios

fn too_close(club: Str, time: Str) -> Text {
  "{club} already have a game on Mar 5, 2027 at {time}. A club's games have to begin at least an hour apart."
}

test "a new game, a new time and a postponement that's taken back all leave an hour" {
  play(() => {
    league = new_league()
    (rita, herons, snipes) = (copy league.rita, copy league.herons, copy league.snipes)
    game = league.schedule(march(5))
    other = rita.send(Server.scheduling.add(snipes, league.otters, march(9)))
    expect league.refusal(() => { _ = league.schedule(march(5, minute: 30)) })
      == too_close("Herons", "7:00 PM")
    early = Server.scheduling.add(snipes, herons, march(5, hour: 18, minute: 1))
    expect league.refusal(() => { _ = rita.send(early) }) == too_close("Herons", "7:00 PM")
    late = Server.scheduling.move(other, Edit.of(march(9), march(5, minute: 59)))
    expect league.refusal(() => { _ = rita.send(late) }) == too_close("Otters", "7:00 PM")
    _ = rita.send(Server.scheduling.add(snipes, herons, march(5, hour: 20)))

    league.mark(game, :postponed)
    _ = league.schedule(march(5, hour: 18, minute: 30))
    expect league.refusal(() => league.mark(game, :scheduled)) == too_close("Herons", "6:30 PM")
  })
}

test "a make-up leaves an hour too, and a game isn't in its own way" {
  play(() => {
    league = new_league()
    (postponed, game) = (league.schedule(march(2)), league.schedule(march(5)))
    league.mark(postponed, :postponed)
    _ = league.rita.send(Server.scheduling.move(game, Edit.of(march(5), march(5, minute: 15))))
    make_up = Server.scheduling.add_make_up(postponed, march(5, hour: 20))
    expect league.refusal(() => { _ = league.rita.send(make_up) }) == too_close("Herons", "7:15 PM")
    _ = league.rita.send(Server.scheduling.add_make_up(postponed, march(5, hour: 18, minute: 15)))
  })
}

test "of two commissioners who enter the same game at once, half an hour apart, one is told" {
  play(() => {
    league = new_league()
    simulate(only: [], () => {
      replies = tasks.map_index(2, i => {
        entry = Server.scheduling.add(league.herons, league.otters, march(5, minute: i * 30))
        if i == 0 { league.rita.post_call(entry) } else { league.noah.post_call(entry) }
      })

      expect replies.count(reply => reply.contains("at least an hour apart")) == 1
      expect league.rita.send(Server.games.list(:upcoming)).size == 1
    })
  })
}
