// Why each game did or didn't count toward a case, for its ledger.
part of record

// Why a game did or didn't count toward a case. `counted` holds its place, as in game 2 of 3. A
// `surplus` game was sat out for the case's penalty, and is beyond the length given. The last two
// are for a noted game, which would have gone to this case or its penalty, or else to another case.
pub type Verdict =
  | counted(Int)
  | will_count
  | postponed
  | during_appeal
  | other_case(Int)
  | surplus
  | took_floor
  | noted_on(Int)

// Each game that went to this case's penalty or fell while it had games left, by id, and those that
// it's expected to take.
pub fn Record.verdicts(self, number: Int, now: Moment) -> List<(Text, Verdict)> {
  claim @has_verdicts(number, now, result)

  c = @place_of(number)
  var verdicts = List<(Text, Verdict)>()
  for i, id in @game_ids {
    if @verdict(c, i, now) is some(verdict) { verdicts.push((id, verdict)) }
  }

  verdicts
}

// As many games are shown as counted as were served, each game that needs a verdict has one, and
// every verdict is true.
pub spec fn Record.has_verdicts(self, number: Int, now: Moment, lines: [(Text, Verdict)]) -> Bool {
  opaque

  c = @numbers.find(number) else return false
  lines.count(line => line.1 is :counted(_)) == @games_served(c)
    and (every i, id in @game_ids {
      if @counted[i] == c {
        any line in lines { line.0 == id and line.1 is :counted(_) }
      }
    })
    and (every i, id in @game_ids {
      if @needs_verdict(c, i, now) {
        any line in lines { line.0 == id }
      }
    })
    and every (id, verdict) in lines {
      any i in 0..@games.size { @game_ids[i] == id and @has_verdict(c, i, verdict) }
    }
}

fn Record.verdict(self, c: Size, i: Size, now: Moment) -> Verdict? {
  proved require c < @cases.size and i < @games.size
  claim (result is some(:counted(_))) == (@counted[i] == c)
  claim (result is not none) == @needs_verdict(c, i, now)
  claim if result is some(verdict) { @has_verdict(c, i, verdict) }

  (case, game) = (@cases[c], @games[i])
  tally = @tally_for(i)
  served_before = counting.served(tally[..i], c)
  if served_before >= @length_for(c, i) {
    if game.status is not :played or not @is_from_penalty(c, i) { return none }
    return if @noted[i] { Verdict.took_floor } else { Verdict.surplus }
  }

  is_paused = counting.is_paused(case, game.starts)

  // Nobody knows yet whether the appeal will still be open then.
  if is_paused and game.starts > now { return none }
  if game.status is :postponed { return Verdict.postponed }
  if is_paused { return Verdict.during_appeal }
  if @case_but_for_note(i) is some(noted_case) {
    return if noted_case == c { Verdict.took_floor } else { Verdict.noted_on(@numbers[noted_case]) }
  }

  served = tally[i] else panic("a case is in force")
  if served != c { return Verdict.other_case(@numbers[served]) }
  if game.status is :played { Verdict.counted(served_before + 1) } else { Verdict.will_count }
}

// Whether the case was in force for this game, or would have been but for its appeal, or has it
// from its penalty.
spec fn Record.needs_verdict(self, c: Int, i: Int, now: Moment) -> Bool {
  require 0 <= c < @cases.size and 0 <= i < @games.size

  (case, game) = (@cases[c], @games[i])
  tally = if game.status is :played { @counted[..i] } else { @forecast[..i] }
  served = tally.count(it => it == c)
  if counting.is_during_appeal(case, game.starts) {
    return case.ruling.made.at <= game.starts <= now and served < case.ruling.length
  }

  if @is_owed_to(c, i) { return game.status is :played or served < case.ruling.length }
  counting.is_in_force(case, served, game.starts)
}

spec fn Record.has_verdict(self, c: Int, i: Int, verdict: Verdict) -> Bool {
  require 0 <= c < @cases.size and 0 <= i < @games.size

  game = @games[i]
  match verdict {
    :counted(place) => @counted[i] == c and place == @counted[..i].count(it => it == c) + 1
    :will_count => game.status is :scheduled and @forecast[i] == c
    :postponed => game.status is :postponed
    :during_appeal => counting.is_during_appeal(@cases[c], game.starts)
    :other_case(number) => (if game.status is :played { @counted[i] } else { @forecast[i] })
        is some(other)
      and other != c
      and @numbers.get(other) == number
    :surplus => game.status is :played
      and not @noted[i]
      and @is_owed_to(c, i)
      and @counted[i] is none
      and @counted[..i].count(it => it == c) >= @cases[c].ruling.length
    :took_floor => @noted[i] and (@is_first_in_line(c, i) or @is_owed_to(c, i))
    :noted_on(number) => @noted[i] and any other in 0..@cases.size {
      other != c
        and @numbers[other] == number
        and (@is_first_in_line(other, i) or @is_owed_to(other, i))
    }
  }
}

// Whether this game went to the penalty that became this case, or would if it were played.
spec fn Record.is_owed_to(self, c: Int, i: Int) -> Bool {
  require 0 <= c < @cases.size and 0 <= i < @games.size

  tally = if @games[i].status is :played { @counted[..i] } else { @forecast[..i] }
  counting.crediting(@cases, @numbers, @penalties, tally, @games[i].starts) == c
}

// Whether this is the oldest case that was in force for this game.
spec fn Record.is_first_in_line(self, c: Int, i: Int) -> Bool {
  require 0 <= c < @cases.size and 0 <= i < @games.size

  (earlier, starts) = (@counted[..i], @games[i].starts)
  every older in 0..=c {
    counting.is_in_force(@cases[older], earlier.count(it => it == older), starts) == (older == c)
  }
}
