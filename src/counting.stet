// Which games serve which suspensions, for one player. Everything here is a pure function of their
// cases, oldest first, and their club's games, in order. A case is known by its place in that list.
import ./discipline { Case, Penalty }
import ./league { Game }

// For each game, the one case that it served, if any. So no game can serve two.
pub type Tally = List<Size?>

pub fn tally(cases: [Case], games: [Game]) -> Tally {
  claim result.size == games.size

  // A game only counts if it was played, after the ruling, and outside that case's appeal.
  claim every i in 0..games.size {
    if result[i] is some(served) {
      served < cases.size
        and games[i].status is :played
        and cases[served].ruling.made.at <= games[i].starts
        and not is_during_appeal(cases[served], games[i].starts)
    }
  }

  // A played game counts just when the player had to sit it out, and toward the case that made
  // them.
  claim every i in 0..games.size {
    if games[i].status is :played { result[i] == barring(cases, result[..i], games[i].starts) }
  }

  // Nobody sits out more games than they were given.
  claim every c in 0..cases.size { served(result, c) <= cases[c].ruling.length }

  var counted = Tally()
  for game in games {
    counted.push(if game.status is :played { barring(cases, counted, game.starts) } else { none })
  }

  counted
}

pub fn served(counted: [Size?], case: Int) -> Size { counted.count(it => it == case) }

// The case that keeps the player out of a game, given the tally of those before it. If there's
// none, they may play.
pub fn barring(cases: [Case], earlier: [Size?], starts: Moment) -> Size? {
  claim if result is some(c) {
    c < cases.size and is_in_force(cases[c], served(earlier, c), starts)
  }

  // No case in force is overlooked, and the oldest is served first.
  claim every c in 0..cases.size {
    if is_in_force(cases[c], served(earlier, c), starts) { result is some(first) and first <= c }
  }

  for c, case in cases {
    if not is_paused(case, starts) and served(earlier, c) < length_at(case, starts) { return c }
  }

  none
}

// The oldest penalty that was open when a game began. The player is out if there is one.
pub fn holding(penalties: [Penalty], starts: Moment) -> Size? {
  claim if result is some(p) { p < penalties.size and was_open(penalties[p], starts) }
  claim every p in 0..penalties.size {
    if was_open(penalties[p], starts) { result is some(first) and first <= p }
  }

  for p, penalty in penalties {
    has_ended = penalty.closing is some(closing) and closing.made.at <= starts
    if penalty.report.made.at <= starts and not has_ended { return p }
  }

  none
}

pub fn is_paused(case: Case, at: Moment) -> Bool {
  :appealed(appeal) = case.review else return false
  has_ended = appeal.ending is some(ending) and ending.made.at <= at
  appeal.filed.at <= at and not has_ended
}

// How long the suspension was, as things stood then. A decision doesn't reach back, so it never
// changes which games have already counted.
pub fn length_at(case: Case, at: Moment) -> Int {
  claim 0 <= result <= case.ruling.length

  if at < case.ruling.made.at { return 0 }
  match case.review {
    :rescinded(stamp) if stamp.at <= at => 0
    :appealed(appeal)
      if appeal.ending is some(ending) and ending.made.at <= at => match ending.outcome {
        :withdrawn | :upheld => case.ruling.length
        :reduced(shorter) => shorter
        :overturned => 0
      }
    else => case.ruling.length
  }
}

// ## The rules in the league's words
// The claims above are stated with these, which share nothing with the code that they judge.

pub spec fn was_open(penalty: Penalty, at: Moment) -> Bool {
  penalty.report.made.at <= at and (if penalty.closing is some(closing) { at < closing.made.at })
}

pub spec fn is_during_appeal(case: Case, at: Moment) -> Bool {
  case.review is :appealed(appeal)
    and appeal.filed.at <= at
    and (if appeal.ending is some(ending) { at < ending.made.at })
}

pub spec fn is_in_force(case: Case, games_served: Int, at: Moment) -> Bool {
  is_rescinded = case.review is :rescinded(stamp) and stamp.at <= at
  is_lifted = case.review is :appealed(appeal)
    and appeal.ending is some(ending)
    and ending.made.at <= at
    and (ending.outcome is :overturned
      or (ending.outcome is :reduced(shorter) and games_served >= shorter))

  case.ruling.made.at <= at
    and games_served < case.ruling.length
    and not (is_rescinded or is_lifted or is_during_appeal(case, at))
}
