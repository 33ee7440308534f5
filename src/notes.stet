// Notes that a player took the floor in a game that they were out for, which then doesn't count for
// them. A note is part of marking the game.
import calls { Seen }
import server/backend { Now, Tx, User }
import ./access
import ./games
import ./games { GameVersion, ShownGame }
import ./league { Game, Stamp }
import ./log
import ./players
import ./record
import ./scheduling
import ./state { State }

// A note leaves the game's revision alone, so two commissioners can each note a player at once.
// `warned` has the ids of the games that the commissioner was told would then count.
export mutation add(
  edit db: State,
  edit tx: Tx,
  seen: Seen<GameVersion>,
  player_id: Text,
  warned: List<Text> = [],
) {
  access.permit(tx.role, :keep_schedule)
  (game_id, game) = (seen.value.id, scheduling.unchanged(db, seen))
  check_can_note(db, game_id, player_id)
  before = copy db
  db.notes.insert((game_id, player_id), Stamp.of(tx))
  log.record(edit db, edit tx, "noted that {describe(db, game, player_id)}")
  access.permit_recount(before, db, access.author(tx))
  if not newly_counted(before, db, player_id).all(id => warned.has(id)) {
    fail calls.invalid(
      "Someone has just changed what would count in that game's place. Make the note again to see."
    )
  }
}

// The played games that count toward nothing for this player, and would count in this one's place.
// It's refused whenever the note would be, so that nobody is asked a question for nothing.
export query would_use_up(
  user: User,
  db: State,
  now: Now,
  game_id: Text,
  player_id: Text,
) -> List<ShownGame> {
  access.permit(user.role, :keep_schedule)
  check_can_note(db, game_id, player_id)
  var after = copy db

  // allow(lost-edit): this is only to see what would count.
  after.notes.insert((game_id, player_id), Stamp { by: user.id, at: now })
  access.permit_recount(db, after, access.reader(user))
  newly_counted(db, after, player_id).map(id => games.shown(db, id, now))
}

fn newly_counted(before: State, after: State, player_id: Str) -> List<Text> {
  counted = record.of(before, player_id).counted_games()
  record.of(after, player_id).counted_games().filter(id => not counted.has(id))
}

fn check_can_note(db: State, game_id: Text, player_id: Text) {
  name = players.saved(db, player_id).name
  if games.saved(db, game_id).status is not :played {
    fail calls.invalid("That game isn't marked as played.")
  }

  if db.notes.has((game_id, player_id)) {
    fail calls.invalid("{name} is already noted for that game.")
  }

  if record.of(db, player_id).flag_for(game_id)?.clearance is none | some(:plays_on_appeal) {
    fail calls.invalid("That game's sheet doesn't show {name} as out.")
  }
}

export mutation take_back(edit db: State, edit tx: Tx, seen: Seen<GameVersion>, player_id: Text) {
  access.permit(tx.role, :keep_schedule)
  (game_id, game) = (seen.value.id, scheduling.unchanged(db, seen))
  if not db.notes.has((game_id, player_id)) {
    fail calls.invalid("{players.saved(db, player_id).name} has no note for that game.")
  }

  before = copy db
  db.notes.remove((game_id, player_id))
  log.record(edit db, edit tx, "took back the note that {describe(db, game, player_id)}")
  access.permit_recount(before, db, access.author(tx))
}

fn describe(db: State, game: Game, player_id: Str) -> Text {
  "{players.saved(db, player_id).name} took the floor in {scheduling.describe(db, game)}"
}
