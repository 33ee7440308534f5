// A club's games begin at least an hour apart, so one that's entered twice doesn't count twice.
import calls { Edit, Seen }
import tasks
import server/backend { Tx }
import server/scenarios
import ./fixture { march, new_league, try_change }
import ./main { play }
import ./scheduling
import ./state { State }
import ./games
import ./games { GameVersion, Slot }
import ./league { Club, Game, GameStatus }
import ./league_clock

with scenarios

fn too_close(club: Str, time: Str) -> Text {
  "{club} already have a game on Mar 5, 2027 at {time}. A club's games have to begin at least an hour apart."
}

test "a new game, a new time and a postponement that's taken back all leave an hour" {
  play(() => {
    league = new_league()
    (rita, herons, snipes) = (copy league.rita, copy league.herons, copy league.snipes)
    game = league.schedule(march(5))
    other = rita.send(Server.scheduling.add(snipes, league.otters, march(9)))
    expect league.refusal(() => { _ = league.schedule(march(5, minute: 30)) })
      == too_close("Herons", "7:00 PM")
    early = Server.scheduling.add(snipes, herons, march(5, hour: 18, minute: 1))
    expect league.refusal(() => { _ = rita.send(early) }) == too_close("Herons", "7:00 PM")
    late = Server.scheduling.move(other, Edit.of(march(9), march(5, minute: 59)))
    expect league.refusal(() => { _ = rita.send(late) }) == too_close("Otters", "7:00 PM")
    _ = rita.send(Server.scheduling.add(snipes, herons, march(5, hour: 20)))

    league.mark(game, :postponed)
    _ = league.schedule(march(5, hour: 18, minute: 30))
    expect league.refusal(() => league.mark(game, :scheduled)) == too_close("Herons", "6:30 PM")
  })
}

test "a make-up leaves an hour too, and a game isn't in its own way" {
  play(() => {
    league = new_league()
    (postponed, game) = (league.schedule(march(2)), league.schedule(march(5)))
    league.mark(postponed, :postponed)
    _ = league.rita.send(Server.scheduling.move(game, Edit.of(march(5), march(5, minute: 15))))
    make_up = Server.scheduling.add_make_up(postponed, march(5, hour: 20))
    expect league.refusal(() => { _ = league.rita.send(make_up) }) == too_close("Herons", "7:15 PM")
    _ = league.rita.send(Server.scheduling.add_make_up(postponed, march(5, hour: 18, minute: 15)))
  })
}

test "of two commissioners who enter the same game at once, half an hour apart, one is told" {
  play(() => {
    league = new_league()
    simulate(only: [], () => {
      replies = tasks.map_index(2, i => {
        entry = Server.scheduling.add(league.herons, league.otters, march(5, minute: i * 30))
        if i == 0 { league.rita.post_call(entry) } else { league.noah.post_call(entry) }
      })

      expect replies.count(reply => reply.contains("at least an hour apart")) == 1
      expect league.rita.send(Server.games.list(:upcoming)).size == 1
    })
  })
}

// ## A book from before this rule, with games at 7:00 and 7:30

const half_past = march(5, minute: 30)

fn older_book() -> State {
  var db = State {}
  for id in ["herons", "otters"] {
    db.clubs.put(id, Club { name: id, arena: "Riverside", color: :purple })
  }

  for (id, slot) in [("earlier", march(5)), ("later", half_past)] {
    starts = league_clock.moment(slot.date, slot.time)
    db.games.put(id, Game { home: "herons", away: "otters", starts, arena: slot.arena })
  }

  db
}

fn accepts<E>(edit db: State, change: fn(edit State, edit Tx) fails E) -> Bool {
  // A fake Tx makes its ids from the time, so each change comes a little later.
  now = league_clock.day_of(march(6).date).0 + 1s * db.log.size()
  try_change(edit db, "rita", :commissioner, now, change)
}

fn seen_game(db: State, id: Str) -> Seen<GameVersion> {
  Seen.of(GameVersion { id, revision: games.saved(db, id).revision })
}

fn accepts_mark(edit book: State, id: Str, status: GameStatus) -> Bool {
  accepts(edit book, (db, tx) => scheduling.mark(edit db, edit tx, seen_game(db, id), status))
}

test "closer games that are already saved can still be marked, and removed" {
  var book = older_book()
  expect accepts_mark(edit book, "earlier", :played) and accepts_mark(edit book, "later", :played)
  expect accepts_mark(edit book, "later", :scheduled)
  expect accepts(edit book, (db, tx) => scheduling.remove(edit db, edit tx, seen_game(db, "later")))
  expect book.games.size() == 1
}

test "they can be moved apart or to another arena, and not to another time that's too close" {
  var book = older_book()
  (slot, is_accepted) = each(
    (march(5, hour: 20), true),
    (Slot { ..half_past, arena: "The Fieldhouse" }, true),
    (march(5, minute: 45), false),
  )
  expect is_accepted == accepts(edit book, (db, tx) => {
    _ = scheduling.move(edit db, edit tx, "later", Edit.of(half_past, slot))
  })
}
