// A note, or taking back a mark, gives a player a game back to serve. That can use up a later game
// that they were cleared for and may well have played, so the commissioner has to be told first.
//
// The page asks `would_use_up`, in notes.stet or scheduling.stet, and puts the question. The change
// then comes with the games that were named, as `warned`, and is refused if it uses up any other.
import calls
import ./games
import ./league { Game }
import ./record
import ./state { State }

fn check_was_warned<T: Equal>(warned: [T], used_up: [T], what_to_redo: Str) {
  if not used_up.all(it => warned.has(it)) {
    fail calls.invalid(
      "Someone has just changed what would count in that game's place, or a game has just begun. {what_to_redo} again to see."
    )
  }
}

// ## One player's games, which is all that a note can use up

// This takes the book as it was and as the note would leave it.
pub fn check_note(warned: [Text], before: State, after: State, player_id: Text, now: Moment) {
  claim if succeeds {
    every id: Text {
      if is_used_up(before, after, player_id, id, now) { warned.has(id) }
    }
  }

  check_was_warned(warned, games_of(before, after, player_id, now), "Make the note")
}

// The ids of this player's games that a change uses up, in order.
pub fn games_of(before: State, after: State, player_id: Text, now: Moment) -> List<Text> {
  claim every id: Text {
    result.has(id) == is_used_up(before, after, player_id, id, now)
  }

  (was, history) = (record.of(before, player_id), record.of(after, player_id))
  (counted, recounted) = (was.counted_games(), history.counted_games())
  prove every id: Text {
    if is_used_up(before, after, player_id, id, now) { history.game_ids.has(id) }
  }

  history.game_ids.filter(id => {
    (recounted.has(id) and not counted.has(id))
      or (awaits_mark(after, id, now) and history.is_out_for(id) and not was.is_out_for(id))
  })
}

fn awaits_mark(db: State, game_id: Text, now: Moment) -> Bool {
  db.games.get(game_id) is some(game) and game.status is :scheduled and game.starts <= now
}

// The game counts for this player and didn't before. Or else it has begun and isn't marked yet, and
// its sheet let them play and now keeps them out.
pub spec fn is_used_up(
  before: State,
  after: State,
  player_id: Text,
  game_id: Text,
  now: Moment,
) -> Bool {
  opaque

  (was, history) = (record.of(before, player_id), record.of(after, player_id))
  is_unmarked =
    after.games.row(game_id) is some(game) and game.status is :scheduled and game.starts <= now

  (history.counted_games().has(game_id) and not was.counted_games().has(game_id))
    or (is_unmarked
      and (if was.flag_for(game_id) is some(flag) { flag.clearance is :plays_on_appeal })
      and history.flag_for(game_id) is some(new_flag)
      and new_flag.clearance is not :plays_on_appeal)
}

// ## Everyone's games, for a mark of "played" that's taken back
// Each is a pair of ids, with the player's first.

// `changed` is the game that was marked as played.
pub fn check_taking_back(
  warned: [(Text, Text)],
  before: State,
  after: State,
  changed: Game,
  now: Moment,
) {
  claim if succeeds { names_all(warned, before, after, changed, now) }

  check_was_warned(warned, everyones_games(before, after, changed, now), "Take back the mark")
}

// What taking back this game's mark would use up.
pub fn by_taking_back(db: State, id: Str, now: Moment) -> List<(Text, Text)> {
  game = games.saved(db, id)
  if game.status is not :played { return [] }
  var after = copy db

  // allow(lost-edit): this is only to see what would count.
  after.games.put(id, Game { ..game, status: :scheduled })
  everyones_games(db, after, game, now)
}

fn everyones_games(before: State, after: State, changed: Game, now: Moment) -> List<(Text, Text)> {
  claim names_all(result, before, after, changed, now)

  var found = List<(Text, Text)>()
  everyone = before.players.all().to_list()
  for done, (player_id, player) in everyone {
    invariant every (other_id, other) in everyone[..done] {
      every id: Text {
        if other.had_game(changed) and is_used_up(before, after, other_id, id, now) {
          found.has((other_id, id))
        }
      }
    }

    if not player.is_due_at(changed) { continue }
    for id in games_of(before, after, player_id, now) { found.push((player_id, id)) }
  }

  found
}

// The list has every game that's used up, for everyone who was with either club in the changed one.
pub spec fn names_all(
  named: [(Text, Text)],
  before: State,
  after: State,
  changed: Game,
  now: Moment,
) -> Bool {
  every (player_id, player) in before.players.entries() {
    if player.had_game(changed) {
      every id: Text {
        if is_used_up(before, after, player_id, id, now) { named.has((player_id, id)) }
      }
    }
  }
}
