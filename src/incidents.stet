// The game that a case or a penalty arises from.
import calls
import ./games
import ./league { Player }
import ./players
import ./state { State }

// The games that a form offers, by id, newest first.
pub fn games_before(db: State, player: Player, now: Moment) -> List<Text> {
  claim every id: Text {
    result.has(id)
      == (db.games.row(id) is some(game) and game.starts < now and player.had_game(game))
  }

  begun = db.games.all_by(it => it.starts).before(now).reversed().keys()
  begun.filter(id => db.games.get(id) is some(game) and player.is_due_at(game))
}

// Returns the two clubs that played, or fails if this game can't be named. It has to be under way
// or over, so that it never counts toward its own case or penalty.
pub fn clubs_in(db: State, game_id: Str, player_id: Str, now: Moment) -> List<Text> {
  (game, player) = (games.saved(db, game_id), players.saved(db, player_id))
  if game.starts >= now { fail calls.invalid("That game hasn't begun.", field: "game") }
  if not player.is_due_at(game) {
    fail calls.invalid("{player.name} wasn't with either club for that game.", field: "game")
  }

  [game.home, game.away]
}
