// How far along each suspension is, as things stand.
part of record

// This is the last moment that there is, so asking about it takes in everything that's saved, even
// if the clock has been set back.
const present = Moment.checked_from_micros(1 << 59) else never

// A suspension is `waiting` while an older one is being served.
pub type Status = serving | waiting | under_appeal | served | overturned | rescinded

// `length` is what's left of the ruling after any appeal, so `served` may be more.
pub data Progress { status: Status, length: Int, served: Int, left: Int }

pub fn Record.progress(self, number: Int) -> Progress {
  claim @has_progress(number, result)

  // Nobody is credited with more games than were really played while the suspension ran, or its
  // penalty was open.
  claim @numbers.find(number) is some(c)
    and result.served <= @games.count(game => could_serve(game, @cases[c], @numbers[c], @penalties))

  c = @place_of(number)
  (length, served) = (counting.length_at(@cases[c], present), counting.served(@counted, c))
  left = max(0, length - served)
  status: Status = match @cases[c].stage() {
    :rescinded => :rescinded
    :under_appeal => :under_appeal
    _ if length == 0 => :overturned
    _ if left == 0 => :served
    else => if counting.barring(@cases, @counted, present) == c { :serving } else { :waiting }
  }

  Progress { status, length, served, left }
}

pub spec fn Record.has_progress(self, number: Int, progress: Progress) -> Bool {
  opaque

  @numbers.find(number) is some(c)
    and progress.length == standing_length(@cases[c])
    and progress.served == @games_served(c)
    and progress.left == @games_left(c)
    and @has_status(c, progress.status)
}

spec fn Record.has_status(self, c: Int, status: Status) -> Bool {
  require 0 <= c < @cases.size

  (case, is_behind) = (@cases[c], any older in 0..c { @keeps_out(older) })
  match status {
    :serving => @keeps_out(c) and not is_behind
    :waiting => @keeps_out(c) and is_behind
    :under_appeal => has_open_appeal(case)
    :served => 0 < standing_length(case) <= @games_served(c) and not has_open_appeal(case)
    :overturned => case.review is :appealed(appeal) and appeal.ending?.outcome is some(:overturned)
    :rescinded => case.review is :rescinded(_)
  }
}

spec fn could_serve(game: Game, case: Case, number: Int, penalties: [Penalty]) -> Bool {
  game.status is :played
    and (case.ruling.made.at <= game.starts or counting.was_awaited(penalties, number, game.starts))
    and not counting.is_during_appeal(case, game.starts)
}

// How many games a suspension is for, after all that has been decided.
spec fn standing_length(case: Case) -> Int {
  if case.review is :rescinded(_) { return 0 }
  :appealed(appeal) = case.review else return case.ruling.length
  match appeal.ending?.outcome {
    some(:overturned) => 0
    some(:reduced(shorter)) => shorter
    else => case.ruling.length
  }
}

spec fn has_open_appeal(case: Case) -> Bool {
  case.review is :appealed(appeal) and appeal.ending is none
}

spec fn Record.games_served(self, c: Int) -> Int { @counted.count(it => it == c) }

spec fn Record.games_left(self, c: Int) -> Int {
  require 0 <= c < @cases.size

  max(0, standing_length(@cases[c]) - @games_served(c))
}

spec fn Record.keeps_out(self, c: Int) -> Bool {
  0 <= c < @cases.size and @games_left(c) > 0 and not has_open_appeal(@cases[c])
}
