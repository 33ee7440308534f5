// What a game's sheet says about the player.
part of record

// With `played_anyway`, a note keeps the game from counting toward a case. With `awaits_marks`,
// they may play as soon as the earlier games are marked as played. The last two are for a penalty
// that's still open, and one that ended after the game began.
pub table Clearance | keeps_out: Bool {
  sits_out          | true
  played_anyway     | true
  awaits_marks      | true
  plays_on_appeal   | false
  awaits_ruling     | true
  awaited_ruling    | true
}

// Why a player stands out on a game's sheet, with the number of the case or the penalty. With
// `sits_out`, it's game `place` of `length`, which `is_forecast` if it relies on earlier games that
// aren't marked yet.
pub data Flag {
  clearance: Clearance,
  number: Int,
  place: Int = 0,
  length: Int = 0,
  is_forecast: Bool = false,
}

// Whether this game's sheet shows the player as out.
pub fn Record.is_out_for(self, game_id: Text) -> Bool {
  @flag_for(game_id) is some(flag) and flag.clearance.keeps_out
}

// Returns none if nothing is in their way.
pub fn Record.flag_for(self, game_id: Text) -> Flag? {
  // A player is kept off the floor just when a penalty is open or a suspension is in force, going
  // only by games that were really played.
  claim if @game_ids.find(game_id) is some(i) {
    (result is some(flag) and flag.clearance is not :plays_on_appeal)
      == (counting.barring(@cases, @counted[..i], @games[i].starts) is not none
        or counting.holding(@penalties, @games[i].starts) is not none)
  }

  // Nobody is credited with a game that wasn't played, or whose sheet clears them.
  claim if @game_ids.find(game_id) is some(i)
      and (@counted[i] is not none or any p in 0..@penalties.size { @went_to(i, p) }) {
    @games[i].status is :played and result is some(flag) and flag.clearance is not :plays_on_appeal
  }

  // The sheet names a case or a penalty that's really behind the flag, and the game's place in it.
  claim if result is some(flag) { @has_flag(game_id, flag) }

  i = try @game_ids.find(game_id)
  (earlier, starts) = (@counted[..i], @games[i].starts)

  // This comes first, since "game 1 of 1" would say that they're back for the next.
  for p, penalty in @penalties {
    if penalty.is_open() and penalty.report.made.at <= starts {
      return Flag { clearance: :awaits_ruling, number: @penalty_numbers[p] }
    }
  }

  if @case_but_for_note(i) is some(c) { return @flag(:played_anyway, c, i) }
  if counting.holding(@penalties, starts) is some(p) {
    if @tally_for(i)[i] is some(served) { return @flag(:sits_out, served, i) }
    return Flag { clearance: :awaited_ruling, number: @penalty_numbers[p] }
  }

  if counting.barring(@cases, earlier, starts) is some(c) {
    if @tally_for(i)[i] is some(served) { return @flag(:sits_out, served, i) }
    return @flag(:awaits_marks, c, i)
  }

  // No case bars them, so any that has games left is paused.
  for c, case in @cases {
    if counting.served(earlier, c) < counting.length_at(case, starts) {
      return @flag(:plays_on_appeal, c, i)
    }
  }

  none
}

fn Record.flag(self, clearance: Clearance, c: Size, i: Size) -> Flag {
  served_before = counting.served(@tally_for(i)[..i], c)
  Flag {
    clearance,
    number: @numbers[c],
    place: served_before + 1,
    is_forecast: served_before != counting.served(@counted[..i], c),
    length: @length_for(c, i),
  }
}

// Whether a sheet may show this for a game. It keeps the player out just when a penalty is open or
// a suspension is in force. If the record lacks the game, nothing counts as served, so that can't
// clear a player.
pub spec fn Record.bears_out(self, game_id: Text, starts: Moment, flag: Flag?) -> Bool {
  earlier = @counted[..(@game_ids.find(game_id) else 0)]
  is_suspended = any c, case in @cases {
    counting.is_in_force(case, earlier.count(it => it == c), starts)
  }

  is_kept_out = flag is some(shown) and shown.clearance is not :plays_on_appeal
  is_kept_out == (is_suspended or @had_open_penalty(starts))
    and if flag is some(shown) { @has_flag(game_id, shown) }
}

spec fn Record.has_flag(self, game_id: Text, flag: Flag) -> Bool {
  @has_penalty_flag(game_id, flag) or @has_case_flag(game_id, flag)
}

spec fn Record.has_penalty_flag(self, game_id: Text, flag: Flag) -> Bool {
  i = @game_ids.find(game_id) else return false
  any p, penalty in @penalties {
    @penalty_numbers[p] == flag.number
      and counting.was_open(penalty, @games[i].starts)
      and if penalty.closing is none {
        flag.clearance is :awaits_ruling
      } else {
        flag.clearance is :awaited_ruling
      }
  }
}

spec fn Record.has_case_flag(self, game_id: Text, flag: Flag) -> Bool {
  (some(i), some(c)) = (@game_ids.find(game_id), @numbers.find(flag.number)) else return false
  (case, game) = (@cases[c], @games[i])
  is_whole_length = if @is_owed_to(c, i) {
    flag.length == case.ruling.length
  } else {
    counting.is_in_force(case, flag.length - 1, game.starts)
      and not counting.is_in_force(case, flag.length, game.starts)
  }

  match flag.clearance {
    :sits_out if not is_whole_length => false
    :sits_out if game.status is :played => @has_verdict(c, i, :counted(flag.place))
    :sits_out => @forecast[i] == c and flag.place == @forecast[..i].count(it => it == c) + 1
    :played_anyway => is_whole_length
      and @has_verdict(c, i, :took_floor)
      and flag.place == @counted[..i].count(it => it == c) + 1
    :awaits_marks => game.status is not :played and @forecast[i] is none
    :plays_on_appeal => counting.is_during_appeal(case, game.starts)
    :awaits_ruling | :awaited_ruling => false
  }
}
