// Whether the player may play now, and if not, when they're back.
part of record

// A player who `awaits_ruling` is out too, for as long as a penalty is open.
pub type Availability = awaits_ruling | sitting_out | on_appeal | may_play

pub fn Record.availability(self, now: Moment) -> Availability {
  claim @has_availability(now, result)

  // Nobody is told that they may play while a game whose sheet keeps them out is under way.
  claim every i, game in @games {
    if is_under_way(game, now)
        and (counting.barring(@cases, @counted[..i], game.starts) is not none
          or counting.holding(@penalties, game.starts) is not none) {
      result is :sitting_out | :awaits_ruling
    }
  }

  if @awaits_ruling() { return :awaits_ruling }
  if counting.barring(@cases, @counted, present) is not none { return :sitting_out }
  if @is_on_the_bench(now) { return :sitting_out }
  if @has_games_left() { :on_appeal } else { :may_play }
}

pub spec fn Record.has_availability(self, now: Moment, availability: Availability) -> Bool {
  if @has_open_penalty() { return availability is :awaits_ruling }
  is_on_the_bench = any i, game in @games {
    is_under_way(game, now)
      and (@had_open_penalty(game.starts) or any c, case in @cases {
        counting.is_in_force(case, @counted[..i].count(it => it == c), game.starts)
      })
  }

  is_out = is_on_the_bench or any c in 0..@cases.size { @keeps_out(c) }
  availability is not :awaits_ruling
    and (availability is :sitting_out) == is_out
    and (availability is :may_play)
      == (not is_out and every c in 0..@cases.size { @games_left(c) == 0 })
}

pub spec fn is_under_way(game: Game, now: Moment) -> Bool {
  game.status is :scheduled and game.starts <= now and now < game.starts + 3h
}

// A game goes by its face-off, so an appeal or a decision during it doesn't let them back on.
fn Record.is_on_the_bench(self, now: Moment) -> Bool {
  for i, game in @games {
    is_on = game.is_under_way(now)
    if is_on and counting.barring(@cases, @counted[..i], game.starts) is not none { return true }
    if is_on and counting.holding(@penalties, game.starts) is not none { return true }
  }

  false
}

fn Record.awaits_ruling(self) -> Bool { @penalties.any(penalty => penalty.is_open()) }

// Whether a penalty is open, or any suspension has games left, even one that's under appeal.
pub fn Record.has_games_left(self) -> Bool {
  claim result == (@has_open_penalty() or any c in 0..@cases.size { @games_left(c) > 0 })

  @awaits_ruling() or @numbers.any(number => @progress(number).left > 0)
}

spec fn Record.has_open_penalty(self) -> Bool {
  any penalty in @penalties { penalty.closing is none }
}

spec fn Record.had_open_penalty(self, at: Moment) -> Bool {
  any penalty in @penalties { counting.was_open(penalty, at) }
}

pub fn Record.games_to_sit(self) -> Int {
  claim result == @games_owed()

  @numbers
    .map(number => @progress(number))
    .filter(it => it.status is not :under_appeal)
    .sum(it => it.left)
}

pub spec fn Record.games_owed(self) -> Int {
  range_list(0, @cases.size).sum(c => if @keeps_out(c) { @games_left(c) } else { 0 })
}

// The next game that they'll be free for, if every scheduled game before it is played. Nobody can
// say while a penalty is open.
pub fn Record.first_game_back(self, now: Moment) -> Text? {
  claim result == @first_free_game(now)

  if @awaits_ruling() { return none }
  for i, game in @games {
    is_free = @forecast[i] is none and counting.holding(@penalties, game.starts) is none
    if game.status is :scheduled and game.starts > now and is_free { return @game_ids[i] }
  }

  none
}

pub spec fn Record.first_free_game(self, now: Moment) -> Text? {
  range_list(0, @games.size).first_where(i => @is_free_for(i, now)).map(i => @game_ids[i])
}

// Whether this game is still to come, no penalty is open, and no suspension will be in force for it
// if the schedule holds.
spec fn Record.is_free_for(self, i: Int, now: Moment) -> Bool {
  0 <= i < @games.size
    and @games[i].status is :scheduled
    and now < @games[i].starts
    and not (@has_open_penalty() or @had_open_penalty(@games[i].starts))
    and every c, case in @cases {
      not counting.is_in_force(case, @forecast[..i].count(it => it == c), @games[i].starts)
    }
}
