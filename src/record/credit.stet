// Which games have counted, and which went to each penalty.
part of record

// The games that have counted toward any of their suspensions or an open penalty, by id, in order.
pub fn Record.counted_games(self) -> List<Text> {
  claim every id: Text { result.has(id) == @has_counted(id) }

  var ids = List<Text>()
  for i, id in @game_ids {
    if @counted[i] is not none or (@penalty_of(i) is some(p) and @penalties[p].is_open()) {
      ids.push(id)
    }
  }

  ids
}

spec fn Record.has_counted(self, game_id: Text) -> Bool {
  any i, id in @game_ids {
    id == game_id
      and (@counted[i] is not none
        or any p, penalty in @penalties { penalty.closing is none and @went_to(i, p) })
  }
}

// The games that went to this penalty, by id, in order. They stay with it, however it ends.
pub fn Record.games_sat_out(self, penalty_number: Int) -> List<Text> {
  claim @has_sat_out(penalty_number, result)

  @games_of_penalty(penalty_number, are_noted: false)
}

// These are just the games that went to the penalty, in order.
pub spec fn Record.has_sat_out(self, penalty_number: Int, ids: [Text]) -> Bool {
  opaque

  @penalty_numbers.find(penalty_number) is some(p)
    and ids == range_list(0, @games.size).filter(i => @went_to(i, p)).map(i => @game_ids[i])
}

// The games that would have gone to this penalty but for their notes, by id, in order.
pub fn Record.games_noted(self, penalty_number: Int) -> List<Text> {
  claim @has_noted(penalty_number, result)

  @games_of_penalty(penalty_number, are_noted: true)
}

// These are just the noted games that would have gone to the penalty, in order.
pub spec fn Record.has_noted(self, penalty_number: Int, ids: [Text]) -> Bool {
  opaque

  @penalty_numbers.find(penalty_number) is some(p)
    and ids
      == range_list(0, @games.size).filter(i => @would_have_gone_to(i, p)).map(i => @game_ids[i])
}

fn Record.games_of_penalty(self, penalty_number: Int, are_noted: Bool) -> List<Text> {
  p = @penalty_numbers.find(penalty_number) else panic("that's another player's penalty")
  var ids = List<Text>()
  for i, id in @game_ids {
    penalty = if are_noted { @penalty_but_for_note(i) } else { @penalty_of(i) }
    if penalty == p { ids.push(id) }
  }

  ids
}

// The penalty that this game went to.
fn Record.penalty_of(self, i: Size) -> Size? {
  proved require i < @games.size
  claim if result is some(p) { p < @penalties.size }
  claim every p in 0..@penalties.size { (result == p) == @went_to(i, p) }

  // A penalty's game isn't credited to any suspension but the one that the penalty became.
  claim if result is some(p) and @counted[i] is some(c) {
    @penalties[p].closing?.disposal is some(:suspended(number)) and @numbers.get(c) == number
  }

  if @games[i].status is not :played or @noted[i] { return none }
  counting.receiving(@cases, @penalties, @counted[..i], @games[i].starts)
}

spec fn Record.went_to(self, i: Int, p: Int) -> Bool {
  0 <= i < @games.size
    and @games[i].status is :played
    and not @noted[i]
    and counting.goes_to(@cases, @penalties, @counted[..i], @games[i].starts, p)
}

// The penalty that this game would have gone to but for its note.
fn Record.penalty_but_for_note(self, i: Size) -> Size? {
  proved require i < @games.size
  claim every p in 0..@penalties.size { (result == p) == @would_have_gone_to(i, p) }

  if not @noted[i] { return none }
  counting.receiving(@cases, @penalties, @counted[..i], @games[i].starts)
}

spec fn Record.would_have_gone_to(self, i: Int, p: Int) -> Bool {
  0 <= i < @games.size
    and @noted[i]
    and counting.goes_to(@cases, @penalties, @counted[..i], @games[i].starts, p)
}
