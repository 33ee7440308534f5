// Proves what a note can't do to a record. None of this runs.
part of record

// Nobody gains by playing while they're out. A game with a note for them serves no suspension, goes
// to no penalty, and is never listed as counted or as sat out.
pub proof fn noted_games_earn_nothing(history: Record, db: State, player_id: Text, game_id: Text) {
  require history.is_of(db, player_id) and db.notes.row((game_id, player_id)) is not none
  claim every i, id in history.game_ids {
    if id == game_id {
      history.counted[i] is none
        and (every p in 0..history.penalties.size { not history.went_to(i, p) })
        and every c in 0..history.cases.size { not history.has_verdict(c, i, :surplus) }
    }
  }

  claim not history.counted_games().has(game_id)
}

// A record depends on no notes but its player's.
pub proof fn ignores_others_notes(before: State, after: State, player_id: Text) {
  require identical(before.cases, after.cases) and identical(before.penalties, after.penalties)
  require identical(before.games, after.games) and identical(before.players, after.players)
  require every game_id: Text {
    before.notes.row((game_id, player_id)) == after.notes.row((game_id, player_id))
  }

  claim if of(before, player_id) returns was {
    if of(after, player_id) returns history { identical(history, was) }
  }

  prove if of(before, player_id) returns was {
    if of(after, player_id) returns history { identical(was.noted, history.noted) }
  }
}
