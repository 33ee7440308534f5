// A note, or taking back a mark, gives a player a game back to serve. That can use up a later game
// that they were cleared for and may well have played, so the commissioner has to be told first.
import ./record
import ./record { Record }
import ./state { State }

// The ids of this player's games that a change uses up, in order.
pub fn games_of(before: State, after: State, player_id: Text, now: Moment) -> List<Text> {
  claim every id: Text {
    result.has(id) == is_used_up(before, after, player_id, id, now)
  }

  (was, history) = (record.of(before, player_id), record.of(after, player_id))
  (counted, recounted) = (was.counted_games(), history.counted_games())
  prove every id: Text {
    if is_used_up(before, after, player_id, id, now) { history.game_ids.has(id) }
  }

  history.game_ids.filter(id => {
    (recounted.has(id) and not counted.has(id))
      or (awaits_mark(after, id, now) and is_out(history, id) and not is_out(was, id))
  })
}

fn awaits_mark(db: State, game_id: Text, now: Moment) -> Bool {
  db.games.get(game_id) is some(game) and game.status is :scheduled and game.starts <= now
}

fn is_out(history: Record, game_id: Text) -> Bool {
  history.flag_for(game_id) is some(flag) and flag.clearance is not :plays_on_appeal
}

// The game counts for this player and didn't before. Or else it has begun and isn't marked yet, and
// its sheet let them play and now keeps them out.
pub spec fn is_used_up(
  before: State,
  after: State,
  player_id: Text,
  game_id: Text,
  now: Moment,
) -> Bool {
  opaque

  (was, history) = (record.of(before, player_id), record.of(after, player_id))
  is_unmarked =
    after.games.row(game_id) is some(game) and game.status is :scheduled and game.starts <= now

  (history.counted_games().has(game_id) and not was.counted_games().has(game_id))
    or (is_unmarked
      and (if was.flag_for(game_id) is some(flag) { flag.clearance is :plays_on_appeal })
      and history.flag_for(game_id) is some(new_flag)
      and new_flag.clearance is not :plays_on_appeal)
}
