// One player's cases beside their games, and what those add up to. Every screen that says who may
// play, or how many games are left, gets its answer here.
import ./counting
import ./counting { Tally }
import ./discipline { Case }
import ./league { Game }
import ./state { State }

// `games` are their club's, from their first ruling on. `counted` is what has really been served,
// and `forecast` is what will have been if every scheduled game is played.
pub type Record {
  pub readonly numbers: List<Int>,
  cases: List<Case>,
  game_ids: List<Text>,
  games: List<Game>,
  counted: Tally,
  forecast: Tally,
}
  claim @counted == counting.tally(@cases, @games)

pub fn of(db: State, player_id: Str) -> Record {
  numbers = db.cases.all_with_key(it => it.player, player_id).keys()
  cases = db.cases.all_with_key(it => it.player, player_id).values()
  listed = games_since(db, player_id, cases.map(case => case.ruling.made.at).min())
  games = listed.map(((_, game)) => copy game)
  Record {
    counted: counting.tally(cases, games),
    forecast: counting.tally(cases, games.map(as_if_played)),
    game_ids: listed.map(((id, _)) => copy id),
    numbers,
    cases,
    games,
  }
}

fn games_since(db: State, player_id: Str, first_ruling: Moment?) -> List<(Text, Game)> {
  since = first_ruling else return []
  player = db.players.get(player_id) else panic("a player is never erased")
  db.games
    .all_by(it => it.starts)
    .from(since)
    .to_list()
    .filter(((_, game)) => player.is_due_at(game))
}

fn as_if_played(game: Game) -> Game {
  if game.status is :scheduled { Game { ..game, status: :played } } else { game }
}

fn Record.place_of(self, number: Int) -> Size {
  @numbers.find(number) else panic("that's another player's case")
}

// ## As things stand

// Asking about this moment takes in everything that's saved, even if the clock has been set back.
const present = Moment.from_seconds(500_000_000_000)

// A suspension is `waiting` while an older one is being served.
pub type Status = serving | waiting | under_appeal | served | overturned | rescinded

// `length` is what's left of the ruling after any appeal, so `served` may be more.
pub data Progress { status: Status, length: Int, served: Int, left: Int }

pub fn Record.progress(self, number: Int) -> Progress {
  c = @place_of(number)
  (length, served) = (counting.length_at(@cases[c], present), counting.served(@counted, c))
  left = max(0, length - served)
  status: Status = match @cases[c].stage() {
    :rescinded => :rescinded
    :under_appeal => :under_appeal
    _ if length == 0 => :overturned
    _ if left == 0 => :served
    else => if counting.barring(@cases, @counted, present) == c { :serving } else { :waiting }
  }

  Progress { status, length, served, left }
}

pub type Availability = sitting_out | on_appeal | may_play

pub fn Record.availability(self) -> Availability {
  if counting.barring(@cases, @counted, present) is not none { return :sitting_out }
  if @numbers.any(number => @progress(number).left > 0) { :on_appeal } else { :may_play }
}

pub fn Record.games_to_sit(self) -> Int {
  @numbers
    .map(number => @progress(number))
    .filter(it => it.status is not :under_appeal)
    .sum(it => it.left)
}

// The next game that they'll be free for, if every scheduled game before it is played.
pub fn Record.first_game_back(self, now: Moment) -> Text? {
  for i, game in @games {
    if game.status is :scheduled and game.starts > now and @forecast[i] is none {
      return @game_ids[i]
    }
  }

  none
}

// ## Game by game

// Why a game did or didn't count toward a case. `counted` holds its place, as in game 2 of 3.
pub type Verdict = counted(Int) | will_count | postponed | during_appeal | other_case(Int)

// Each game that fell while this case had games left, by id, and those that it's expected to take.
pub fn Record.verdicts(self, number: Int, now: Moment) -> List<(Text, Verdict)> {
  c = @place_of(number)
  var verdicts = List<(Text, Verdict)>()
  for i, id in @game_ids {
    if @verdict(c, i, now) is some(verdict) { verdicts.push((id, verdict)) }
  }

  verdicts
}

fn Record.verdict(self, c: Size, i: Size, now: Moment) -> Verdict? {
  (case, game) = (@cases[c], @games[i])
  tally = @tally_for(i)
  served_before = counting.served(tally[..i], c)
  if served_before >= counting.length_at(case, game.starts) { return none }
  is_paused = counting.is_paused(case, game.starts)

  // Nobody knows yet whether the appeal will still be open then.
  if is_paused and game.starts > now { return none }
  if game.status is :postponed { return Verdict.postponed }
  if is_paused { return Verdict.during_appeal }
  served = tally[i] else panic("a case is in force")
  if served != c { return Verdict.other_case(@numbers[served]) }
  if game.status is :played { Verdict.counted(served_before + 1) } else { Verdict.will_count }
}

// What's said of a played game rests only on other played games.
fn Record.tally_for(self, i: Size) -> [Size?] {
  if @games[i].status is :played { @counted } else { @forecast }
}

// ## Who may play a game

// With `awaits_marks`, they may play as soon as the earlier games are marked as played.
pub type Clearance = sits_out | awaits_marks | plays_on_appeal

// Why a player stands out on a game's sheet. If they sit out, it's game `place` of `length`,
// which `is_forecast` if it relies on earlier games that aren't marked yet.
pub data Flag {
  clearance: Clearance,
  number: Int,
  place: Int,
  length: Int,
  is_forecast: Bool = false,
}

// Returns none if nothing is in their way.
pub fn Record.flag_for(self, game_id: Text) -> Flag? {
  // A player is kept off the floor just when a suspension is in force, going only by games that
  // were really played.
  claim if @game_ids.find(game_id) is some(i) {
    (result is some(flag) and flag.clearance is not :plays_on_appeal)
      == (counting.barring(@cases, @counted[..i], @games[i].starts) is not none)
  }

  i = try @game_ids.find(game_id)
  (earlier, starts) = (@counted[..i], @games[i].starts)
  if counting.barring(@cases, earlier, starts) is some(c) {
    if @tally_for(i)[i] is some(served) { return @flag(:sits_out, served, i) }
    return @flag(:awaits_marks, c, i)
  }

  // No case bars them, so any that has games left is paused.
  for c, case in @cases {
    if counting.served(earlier, c) < counting.length_at(case, starts) {
      return @flag(:plays_on_appeal, c, i)
    }
  }

  none
}

fn Record.flag(self, clearance: Clearance, c: Size, i: Size) -> Flag {
  served_before = counting.served(@tally_for(i)[..i], c)
  Flag {
    clearance,
    number: @numbers[c],
    place: served_before + 1,
    is_forecast: served_before != counting.served(@counted[..i], c),
    length: counting.length_at(@cases[c], @games[i].starts),
  }
}
