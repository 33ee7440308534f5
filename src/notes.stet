// Notes that a player took the floor in a game that they were out for, which then doesn't count for
// them. A note is part of marking the game.
import calls { Seen }
import server/backend { Now, Tx, User }
import ./access
import ./games
import ./games { GameVersion, ShownGame }
import ./league { Game, Stamp }
import ./log
import ./players
import ./record
import ./scheduling
import ./state { State }
import ./used_up
import ./used_up { is_used_up }

// A note leaves the game's revision alone, so two commissioners can each note a player at once.
// `warned` has the ids of the games that the commissioner was told it would use up.
export mutation add(
  edit db: State,
  edit tx: Tx,
  seen: Seen<GameVersion>,
  player_id: Text,
  warned: List<Text> = [],
) {
  claim if succeeds { db.notes.row((seen.value.id, player_id)) is not none }
  claim if succeeds { leaves_others(old db, db, player_id) }

  // It never uses up another of the player's games unless the commissioner was told.
  claim if succeeds {
    every id: Text {
      if is_used_up(old db, db, player_id, id, tx.now) { warned.has(id) }
    }
  }

  access.permit(tx.role, :keep_schedule)
  (game_id, game) = (seen.value.id, scheduling.unchanged(db, seen))
  check_can_note(db, game_id, player_id)
  before = copy db
  db.notes.insert((game_id, player_id), Stamp.of(tx))
  log.record(edit db, edit tx, "noted that {describe(db, game, player_id)}")
  access.permit_recount(before, db, access.author(tx))
  proof keeps_other_records(before, db, game_id, player_id)
  used_up.check_note(warned, before, db, player_id, tx.now)
}

// The games that this note would use up. It's refused whenever the note would be, so that nobody is
// asked a question for nothing.
export query would_use_up(
  user: User,
  db: State,
  now: Now,
  game_id: Text,
  player_id: Text,
) -> List<ShownGame> {
  access.permit(user.role, :keep_schedule)
  check_can_note(db, game_id, player_id)
  var after = copy db

  // allow(lost-edit): this is only to see what would count.
  after.notes.insert((game_id, player_id), Stamp { by: user.id, at: now })
  access.permit_recount(db, after, access.reader(user))
  used_up.games_of(db, after, player_id, now).map(id => games.shown(db, id, now))
}

fn check_can_note(db: State, game_id: Text, player_id: Text) {
  name = players.saved(db, player_id).name
  if games.saved(db, game_id).status is not :played {
    fail calls.invalid("That game isn't marked as played.")
  }

  if db.notes.has((game_id, player_id)) {
    fail calls.invalid("{name} is already noted for that game.")
  }

  if not record.of(db, player_id).is_out_for(game_id) {
    fail calls.invalid("That game's sheet doesn't show {name} as out.")
  }
}

export mutation take_back(edit db: State, edit tx: Tx, seen: Seen<GameVersion>, player_id: Text) {
  claim if succeeds { db.notes.row((seen.value.id, player_id)) is none }
  claim if succeeds { leaves_others(old db, db, player_id) }

  access.permit(tx.role, :keep_schedule)
  (game_id, game) = (seen.value.id, scheduling.unchanged(db, seen))
  if not db.notes.has((game_id, player_id)) {
    fail calls.invalid("{players.saved(db, player_id).name} has no note for that game.")
  }

  before = copy db
  db.notes.remove((game_id, player_id))
  log.record(edit db, edit tx, "took back the note that {describe(db, game, player_id)}")
  access.permit_recount(before, db, access.author(tx))
  proof keeps_other_records(before, db, game_id, player_id)
}

fn describe(db: State, game: Game, player_id: Str) -> Text {
  "{players.saved(db, player_id).name} took the floor in {scheduling.describe(db, game)}"
}

// Everyone else's whole record is as it was, and so is each of their counts.
spec fn leaves_others(before: State, after: State, player_id: Text) -> Bool {
  opaque

  every other: Text { other == player_id or has_same_record(before, after, other) }
}

spec fn has_same_record(before: State, after: State, player_id: Text) -> Bool {
  if record.of(before, player_id) returns was {
    if record.of(after, player_id) returns history { identical(history, was) }
  }
}

proof fn keeps_other_records(before: State, after: State, game_id: Text, player_id: Text) {
  require identical(before.cases, after.cases) and identical(before.penalties, after.penalties)
  require identical(before.games, after.games) and identical(before.players, after.players)
  require every key: (Text, Text) {
    key == (game_id, player_id) or before.notes.row(key) == after.notes.row(key)
  }

  claim leaves_others(before, after, player_id)

  prove every other: Text { other == player_id or has_same_record(before, after, other) } by {
    if other != player_id { record.ignores_others_notes(before, after, other) }
  }
}
