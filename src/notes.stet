// Notes that a player took the floor in a game that they were out for, which then doesn't count for
// them. A note is part of marking the game.
import calls { Seen }
import server/backend { Tx }
import ./access
import ./games
import ./games { GameVersion }
import ./league { Game, Stamp }
import ./log
import ./players
import ./record
import ./scheduling
import ./state { State }

// A note leaves the game's revision alone, so two commissioners can each note a player at once.
export mutation add(edit db: State, edit tx: Tx, seen: Seen<GameVersion>, player_id: Text) {
  access.permit(tx.role, :keep_schedule)
  (game_id, game) = (seen.value.id, scheduling.unchanged(db, seen))
  check_can_note(db, game_id, player_id)
  before = copy db
  db.notes.insert((game_id, player_id), Stamp.of(tx))
  log.record(edit db, edit tx, "noted that {describe(db, game, player_id)}")
  access.permit_recount(before, db, access.author(tx))
}

fn check_can_note(db: State, game_id: Text, player_id: Text) {
  name = players.saved(db, player_id).name
  if games.saved(db, game_id).status is not :played {
    fail calls.invalid("That game isn't marked as played.")
  }

  if db.notes.has((game_id, player_id)) {
    fail calls.invalid("{name} is already noted for that game.")
  }

  if record.of(db, player_id).flag_for(game_id)?.clearance is none | some(:plays_on_appeal) {
    fail calls.invalid("That game's sheet doesn't show {name} as out.")
  }
}

export mutation take_back(edit db: State, edit tx: Tx, seen: Seen<GameVersion>, player_id: Text) {
  access.permit(tx.role, :keep_schedule)
  (game_id, game) = (seen.value.id, scheduling.unchanged(db, seen))
  if not db.notes.has((game_id, player_id)) {
    fail calls.invalid("{players.saved(db, player_id).name} has no note for that game.")
  }

  before = copy db
  db.notes.remove((game_id, player_id))
  log.record(edit db, edit tx, "took back the note that {describe(db, game, player_id)}")
  access.permit_recount(before, db, access.author(tx))
}

fn describe(db: State, game: Game, player_id: Str) -> Text {
  "{players.saved(db, player_id).name} took the floor in {scheduling.describe(db, game)}"
}
