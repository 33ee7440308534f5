// Which games serve which suspensions, for one player. Everything here is a pure function of their
// cases and penalties, oldest first, and their club's games, in order. A case or a penalty is known
// by its place in its list. `numbers` are the cases', by which a penalty names the one it became.
// `noted` says, for each game, whether there's a note that the player took the floor.
import ./discipline { Case, Penalty }
import ./league { Game }

// For each game, the one case that it served, if any. So no game can serve two.
pub type Tally = List<Size?>

pub fn tally(
  cases: [Case],
  numbers: [Int],
  penalties: [Penalty],
  games: [Game],
  noted: [Bool],
) -> Tally {
  require numbers.size == cases.size and noted.size == games.size
  claim result.size == games.size

  // A game only counts if it was played without them, outside that case's appeal, and either after
  // the ruling or while the penalty that it's for was open.
  claim every i in 0..games.size {
    if result[i] is some(served) {
      served < cases.size
        and games[i].status is :played
        and not noted[i]
        and (cases[served].ruling.made.at <= games[i].starts
          or was_awaited(penalties, numbers[served], games[i].starts))
        and not is_during_appeal(cases[served], games[i].starts)
    }
  }

  // Every played game that has no note counts as `serving` says.
  claim every i in 0..games.size {
    if games[i].status is :played and not noted[i] {
      result[i] == serving(cases, numbers, penalties, result[..i], games[i].starts)
    }
  }

  // Nobody sits out more games than they were given.
  claim every c in 0..cases.size { served(result, c) <= cases[c].ruling.length }

  var counted = Tally()
  for i, game in games {
    counted.push(
      if game.status is :played and not noted[i] {
        serving(cases, numbers, penalties, counted, game.starts)
      } else {
        none
      }
    )
  }

  counted
}

pub fn served(counted: [Size?], case: Int) -> Size { counted.count(it => it == case) }

// The case that a game counts toward if it's sat out, given the tally of those before it.
pub fn serving(
  cases: [Case],
  numbers: [Int],
  penalties: [Penalty],
  earlier: [Size?],
  starts: Moment,
) -> Size? {
  require numbers.size == cases.size

  // A suspension that's in force comes first.
  claim if barring(cases, earlier, starts) is some(c) { result == c }

  // A penalty's games count toward its case until they've made up the length given.
  claim if barring(cases, earlier, starts) is none {
    every c in 0..cases.size {
      (result == c)
        == (crediting(cases, numbers, penalties, earlier, starts) == c
          and served(earlier, c) < cases[c].ruling.length)
    }
  }

  if barring(cases, earlier, starts) is some(c) { return c }
  c = try crediting(cases, numbers, penalties, earlier, starts)
  if served(earlier, c) < cases[c].ruling.length { c } else { none }
}

// The penalty that a game goes to, given the tally of those before it.
pub fn receiving(cases: [Case], penalties: [Penalty], earlier: [Size?], starts: Moment) -> Size? {
  claim if result is some(p) { p < penalties.size }
  claim every p in 0..penalties.size {
    (result == p) == goes_to(cases, penalties, earlier, starts, p)
  }

  p = try holding(penalties, starts)
  if barring(cases, earlier, starts) is none { p } else { none }
}

// The case that that penalty has since become.
pub fn crediting(
  cases: [Case],
  numbers: [Int],
  penalties: [Penalty],
  earlier: [Size?],
  starts: Moment,
) -> Size? {
  require numbers.size == cases.size
  claim if result is some(c) {
    c < cases.size and was_awaited(penalties, numbers[c], starts)
  }

  claim every c in 0..cases.size {
    (result == c)
      == (receiving(cases, penalties, earlier, starts) is some(p)
        and penalties[p].closing?.disposal is some(:suspended(number))
        and numbers.find(number) == c
        and not is_during_appeal(cases[c], starts))
  }

  p = try receiving(cases, penalties, earlier, starts)
  some(:suspended(number)) = penalties[p].closing?.disposal else return none
  c = try numbers.find(number)

  // An appeal can only come this early if the clock was set back.
  if is_paused(cases[c], starts) { none } else { c }
}

// The case that keeps the player out of a game, given the tally of those before it.
pub fn barring(cases: [Case], earlier: [Size?], starts: Moment) -> Size? {
  claim if result is some(c) {
    c < cases.size and is_in_force(cases[c], served(earlier, c), starts)
  }

  // No case in force is overlooked, and the oldest is served first.
  claim every c in 0..cases.size {
    if is_in_force(cases[c], served(earlier, c), starts) { result is some(first) and first <= c }
  }

  for c, case in cases {
    if not is_paused(case, starts) and served(earlier, c) < length_at(case, starts) { return c }
  }

  none
}

// The oldest penalty that was open when a game began. The player is out if there is one.
pub fn holding(penalties: [Penalty], starts: Moment) -> Size? {
  claim if result is some(p) { p < penalties.size and was_open(penalties[p], starts) }
  claim every p in 0..penalties.size {
    if was_open(penalties[p], starts) { result is some(first) and first <= p }
  }

  for p, penalty in penalties {
    has_ended = penalty.closing is some(closing) and closing.made.at <= starts
    if penalty.report.made.at <= starts and not has_ended { return p }
  }

  none
}

pub fn is_paused(case: Case, at: Moment) -> Bool {
  :appealed(appeal) = case.review else return false
  has_ended = appeal.ending is some(ending) and ending.made.at <= at
  appeal.filed.at <= at and not has_ended
}

// How long the suspension was, as things stood then. A decision doesn't reach back, so it never
// changes which games have already counted.
pub fn length_at(case: Case, at: Moment) -> Int {
  claim 0 <= result <= case.ruling.length

  if at < case.ruling.made.at { return 0 }
  match case.review {
    :rescinded(stamp) if stamp.at <= at => 0
    :appealed(appeal)
      if appeal.ending is some(ending) and ending.made.at <= at => match ending.outcome {
        :withdrawn | :upheld => case.ruling.length
        :reduced(shorter) => shorter
        :overturned => 0
      }
    else => case.ruling.length
  }
}

// ## The rules in the league's words
// The claims above are stated with these, which share nothing with the code that they judge.

pub spec fn was_open(penalty: Penalty, at: Moment) -> Bool {
  penalty.report.made.at <= at and (if penalty.closing is some(closing) { at < closing.made.at })
}

// Whether the penalty that became this case was open then.
pub spec fn was_awaited(penalties: [Penalty], case_number: Int, at: Moment) -> Bool {
  any penalty in penalties {
    was_open(penalty, at)
      and penalty.closing?.disposal is some(:suspended(number))
      and number == case_number
  }
}

// No suspension was in force, and this is the oldest penalty that was open.
pub spec fn goes_to(
  cases: [Case],
  penalties: [Penalty],
  earlier: [Size?],
  at: Moment,
  p: Int,
) -> Bool {
  0 <= p < penalties.size
    and was_open(penalties[p], at)
    and (every older in 0..p { not was_open(penalties[older], at) })
    and every c, case in cases { not is_in_force(case, earlier.count(it => it == c), at) }
}

pub spec fn is_during_appeal(case: Case, at: Moment) -> Bool {
  case.review is :appealed(appeal)
    and appeal.filed.at <= at
    and (if appeal.ending is some(ending) { at < ending.made.at })
}

pub spec fn is_in_force(case: Case, games_served: Int, at: Moment) -> Bool {
  is_rescinded = case.review is :rescinded(stamp) and stamp.at <= at
  is_lifted = case.review is :appealed(appeal)
    and appeal.ending is some(ending)
    and ending.made.at <= at
    and (ending.outcome is :overturned
      or (ending.outcome is :reduced(shorter) and games_served >= shorter))

  case.ruling.made.at <= at
    and games_served < case.ruling.length
    and not (is_rescinded or is_lifted or is_during_appeal(case, at))
}
