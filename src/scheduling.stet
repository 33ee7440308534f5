// What commissioners do to the schedule. No count is saved, so each one follows from these changes.
import calls { Edit, Seen }
import server/backend { Tx }
import ./access
import ./clubs
import ./games
import ./games { GameVersion, Slot }
import ./league { Game, GameStatus }
import ./league_clock
import ./log
import ./state { State }

export mutation add(edit db: State, edit tx: Tx, home: Text, away: Text, slot: Slot) -> Text {
  access.permit(tx.role, :keep_schedule)
  if home == away {
    fail calls.invalid("A club can't play itself.", field: "away")
  }

  insert(edit db, edit tx, Game { home, away, starts: start_of(slot), arena: slot.arena })
}

// The postponed game stays as it is, so the book shows why that night didn't count.
export mutation add_make_up(edit db: State, edit tx: Tx, id: Text, slot: Slot) -> Text {
  access.permit(tx.role, :keep_schedule)
  Game { home, away, status, .. } = games.saved(db, id)
  if status is not :postponed { fail calls.invalid("That game is no longer postponed.") }
  if games.make_up_of(db, id) is not none {
    fail calls.invalid("That game's make-up has already been scheduled.")
  }

  make_up = Game { home, away, starts: start_of(slot), arena: slot.arena, makes_up: id }
  insert(edit db, edit tx, make_up)
}

fn insert(edit db: State, edit tx: Tx, game: Game) -> Text {
  id = tx.new_id()
  check_clubs_are_free(db, id, game)
  db.games.insert(id, game)
  log.record(edit db, edit tx, "scheduled {describe(db, game)}")
  id
}

export mutation move(edit db: State, edit tx: Tx, id: Text, change: Edit<Slot>) -> Slot {
  access.permit(tx.role, :keep_schedule)
  game = games.saved(db, id)
  slot = change.over(games.slot_of(game))
  check_can_alter(db, id, game)
  moved = Game { ..game, starts: start_of(slot), arena: slot.arena, revision: game.revision + 1 }
  if moved.starts != game.starts { check_clubs_are_free(db, id, moved) }
  db.games.put(id, moved)
  place = "{league_clock.in_words(moved.starts)}, at {moved.arena}"
  log.record(edit db, edit tx, "moved {describe(db, game)} to {place}")
  slot
}

// Marking a game as scheduled takes back an earlier mark.
export mutation mark(edit db: State, edit tx: Tx, seen: Seen<GameVersion>, status: GameStatus) {
  claim if succeeds { db.games.row(seen.value.id)?.status == status }

  access.permit(tx.role, :keep_schedule)
  (id, game) = (seen.value.id, unchanged(db, seen))
  if status == game.status { return }
  if status is :played and tx.now < game.starts {
    fail calls.invalid("That game hasn't begun, so it can't be marked as played.")
  }

  if games.make_up_of(db, id) is not none {
    fail calls.invalid("That game has a make-up. Remove the make-up first.")
  }

  if game.status is :postponed { check_clubs_are_free(db, id, game) }
  before = copy db
  db.games.put(id, Game { ..game, status, revision: game.revision + 1 })
  log.record(edit db, edit tx, match status {
    :played => "marked {describe(db, game)} as played"
    :postponed => "postponed {describe(db, game)}"
    :scheduled => "took back the mark on {describe(db, game)}"
  })

  if status is :played or game.status is :played {
    access.permit_recount(before, db, access.author(tx))
  }
}

export mutation remove(edit db: State, edit tx: Tx, seen: Seen<GameVersion>) {
  access.permit(tx.role, :keep_schedule)
  game = unchanged(db, seen)
  check_can_alter(db, seen.value.id, game)
  db.games.remove(seen.value.id)
  log.record(edit db, edit tx, "removed {describe(db, game)}")
}

fn unchanged(db: State, seen: Seen<GameVersion>) -> Game {
  game = games.saved(db, seen.value.id)
  seen.check_unchanged(
    GameVersion { id: seen.value.id, revision: game.revision },
    message: "Someone has just changed that game. Look at it again.",
  )

  game
}

fn check_can_alter(db: State, id: Str, game: Game) {
  if game.status is not :scheduled {
    fail calls.invalid("That game is marked as {game.status.name}. Take back the mark first.")
  }

  if db.cases.count_by(it => it.game, id) > 0 {
    fail calls.invalid("A case arose from that game, so it can't be moved or removed.")
  }
}

// Games that are any closer are taken to be one that was entered twice, which would count twice.
const shortest_gap = 1h

fn check_clubs_are_free(db: State, id: Str, game: Game) {
  nearby = games.between(db, game.starts - shortest_gap, game.starts + shortest_gap)
  for (other_id, other) in nearby {
    if other_id == id or other.status is :postponed { continue }
    for club in [copy game.home, copy game.away] {
      if club == other.home or club == other.away {
        fail calls.invalid(
          "{clubs.name_of(db, club)} already have a game on {league_clock.in_words(other.starts)}. A club's games have to begin at least an hour apart."
        )
      }
    }
  }
}

fn start_of(slot: Slot) -> Moment { league_clock.moment(slot.date, slot.time) }

// This fails if either club doesn't exist.
fn describe(db: State, game: Game) -> Text {
  (away, home) = (clubs.name_of(db, game.away), clubs.name_of(db, game.home))
  "{away} at {home} ({league_clock.in_words(game.starts)})"
}
