// One player's cases and penalties beside their games, and what those add up to. Every screen that
// says who may play, or how many games are left, gets its answer here.
import ./counting
import ./counting { Tally }
import ./discipline { Case, Penalty }
import ./league { Game }
import ./state { State }

// `games` are their club's, from their first ruling or penalty on, and `noted` says in which of
// them they took the floor. `counted` is what has really been served, and `forecast` is what will
// have been if every scheduled game is played.
pub type Record {
  pub readonly numbers: List<Int>,
  cases: List<Case>,
  pub readonly penalty_numbers: List<Int>,
  penalties: List<Penalty>,
  pub readonly game_ids: List<Text>,
  games: List<Game>,
  noted: List<Bool>,
  counted: Tally,
  forecast: Tally,
}
  claim @numbers.size == @cases.size and @game_ids.size == @games.size
  claim @penalty_numbers.size == @penalties.size
  claim @noted.size == @games.size and every i, game in @games {
    if @noted[i] { game.status is :played }
  }
  claim @counted == counting.tally(@cases, @numbers, @penalties, @games, @noted)
  claim @forecast == counting.tally(@cases, @numbers, @penalties, @games.map(as_if_played), @noted)
  claim every c in 0..@numbers.size {
    every earlier in 0..c { @numbers[earlier] < @numbers[c] }
  }

pub fn of(db: State, player_id: Str) -> Record {
  claim result.is_of(db, player_id)

  (numbers, cases) = cases_of(db, player_id)
  (penalty_numbers, penalties) = penalties_of(db, player_id)
  (game_ids, games) = games_since(db, player_id, first_entry(cases, penalties))
  noted = notes_on(db, player_id, game_ids, games)
  Record {
    counted: counting.tally(cases, numbers, penalties, games, noted),
    forecast: counting.tally(cases, numbers, penalties, games.map(as_if_played), noted),
    numbers,
    cases,
    penalty_numbers,
    penalties,
    game_ids,
    games,
    noted,
  }
}

fn cases_of(db: State, player_id: Str) -> (List<Int>, List<Case>) {
  claim are_cases_of(db, player_id, result.0, result.1)

  listed = db.cases.all_with_key(it => it.player, player_id).to_list()
  (listed.map(it => it.0), listed.map(it => copy it.1))
}

fn penalties_of(db: State, player_id: Str) -> (List<Int>, List<Penalty>) {
  claim are_penalties_of(db, player_id, result.0, result.1)

  listed = db.penalties.all_with_key(it => it.player, player_id).to_list()
  (listed.map(it => it.0), listed.map(it => copy it.1))
}

fn first_entry(cases: [Case], penalties: [Penalty]) -> Moment? {
  claim every case in cases { result is some(first) and first <= case.ruling.made.at }
  claim every penalty in penalties { result is some(first) and first <= penalty.report.made.at }
  claim if result is some(first) {
    (any case in cases { case.ruling.made.at == first })
      or any penalty in penalties { penalty.report.made.at == first }
  }

  (cases.map(it => it.ruling.made.at) + penalties.map(it => it.report.made.at)).min()
}

fn games_since(db: State, player_id: Str, first: Moment?) -> (List<Text>, List<Game>) {
  claim are_games_of(db, player_id, first, result.0, result.1)

  since = first else return ([], [])
  player = db.players.get(player_id) else panic("a player is never erased")
  listed = schedule_from(db, since)
  theirs = listed.filter(((_, game)) => player.is_due_at(game))
  (ids, games) = (theirs.map(it => copy it.0), theirs.map(it => copy it.1))

  // The store doesn't promise a proof that an index gives each row only once.
  if Set.of(ids).size < ids.size { panic("a game has only one start") }

  prove every i in 0..ids.size {
    every j in 0..i { games[j].starts <= games[i].starts }
  }

  (ids, games)
}

fn schedule_from(db: State, since: Moment) -> List<(Text, Game)> {
  claim every (id, game) in result { db.games.row(id) == game and since <= game.starts }
  claim every i in 0..result.size {
    every j in 0..i { result[j].1.starts <= result[i].1.starts }
  }

  claim every id: Text {
    if db.games.row(id) is some(game) and since <= game.starts {
      any row in result { row.0 == id }
    }
  }

  db.games.all_by(it => it.starts).from(since).to_list()
}

fn notes_on(db: State, player_id: Str, ids: [Text], games: [Game]) -> List<Bool> {
  proved require ids.size == games.size
  claim are_notes_of(db, player_id, ids, games, result)

  List.filled_by(ids.size, i => games[i].status is :played and db.notes.has((ids[i], player_id)))
}

fn as_if_played(game: Game) -> Game {
  claim result.starts == game.starts
  claim (result.status is :played) == (game.status is not :postponed)

  if game.status is :scheduled { Game { ..game, status: :played } } else { game }
}

fn Record.place_of(self, number: Int) -> Size {
  @numbers.find(number) else panic("that's another player's case")
}

// ## As things stand

// This is the last moment that there is, so asking about it takes in everything that's saved, even
// if the clock has been set back.
const present = Moment.checked_from_micros(1 << 59) else never

// A suspension is `waiting` while an older one is being served.
pub type Status = serving | waiting | under_appeal | served | overturned | rescinded

// `length` is what's left of the ruling after any appeal, so `served` may be more.
pub data Progress { status: Status, length: Int, served: Int, left: Int }

pub fn Record.progress(self, number: Int) -> Progress {
  claim @has_progress(number, result)

  // Nobody is credited with more games than were really played while the suspension ran, or its
  // penalty was open.
  claim @numbers.find(number) is some(c)
    and result.served <= @games.count(game => could_serve(game, @cases[c], @numbers[c], @penalties))

  c = @place_of(number)
  (length, served) = (counting.length_at(@cases[c], present), counting.served(@counted, c))
  left = max(0, length - served)
  status: Status = match @cases[c].stage() {
    :rescinded => :rescinded
    :under_appeal => :under_appeal
    _ if length == 0 => :overturned
    _ if left == 0 => :served
    else => if counting.barring(@cases, @counted, present) == c { :serving } else { :waiting }
  }

  Progress { status, length, served, left }
}

// A player who `awaits_ruling` is out too, for as long as a penalty is open.
pub type Availability = awaits_ruling | sitting_out | on_appeal | may_play

pub fn Record.availability(self, now: Moment) -> Availability {
  claim @has_availability(now, result)

  // Nobody is told that they may play while a game whose sheet keeps them out is under way.
  claim every i, game in @games {
    if is_under_way(game, now)
        and (counting.barring(@cases, @counted[..i], game.starts) is not none
          or counting.holding(@penalties, game.starts) is not none) {
      result is :sitting_out | :awaits_ruling
    }
  }

  if @awaits_ruling() { return :awaits_ruling }
  if counting.barring(@cases, @counted, present) is not none { return :sitting_out }
  if @is_on_the_bench(now) { return :sitting_out }
  if @has_games_left() { :on_appeal } else { :may_play }
}

fn Record.awaits_ruling(self) -> Bool { @penalties.any(penalty => penalty.is_open()) }

// Whether a penalty is open, or any suspension has games left, even one that's under appeal.
pub fn Record.has_games_left(self) -> Bool {
  claim result == (@has_open_penalty() or any c in 0..@cases.size { @games_left(c) > 0 })

  @awaits_ruling() or @numbers.any(number => @progress(number).left > 0)
}

// A game goes by its face-off, so an appeal or a decision during it doesn't let them back on.
fn Record.is_on_the_bench(self, now: Moment) -> Bool {
  for i, game in @games {
    is_on = game.is_under_way(now)
    if is_on and counting.barring(@cases, @counted[..i], game.starts) is not none { return true }
    if is_on and counting.holding(@penalties, game.starts) is not none { return true }
  }

  false
}

pub fn Record.games_to_sit(self) -> Int {
  claim result == @games_owed()

  @numbers
    .map(number => @progress(number))
    .filter(it => it.status is not :under_appeal)
    .sum(it => it.left)
}

// The games that have counted toward any of their suspensions or an open penalty, by id, in order.
pub fn Record.counted_games(self) -> List<Text> {
  claim every id: Text { result.has(id) == @has_counted(id) }

  var ids = List<Text>()
  for i, id in @game_ids {
    if @counted[i] is not none or (@penalty_of(i) is some(p) and @penalties[p].is_open()) {
      ids.push(id)
    }
  }

  ids
}

// The games that went to this penalty, by id, in order. They stay with it, however it ends.
pub fn Record.games_sat_out(self, penalty_number: Int) -> List<Text> {
  claim @has_sat_out(penalty_number, result)

  @games_of_penalty(penalty_number, are_noted: false)
}

// The games that would have gone to this penalty but for their notes, by id, in order.
pub fn Record.games_noted(self, penalty_number: Int) -> List<Text> {
  claim @has_noted(penalty_number, result)

  @games_of_penalty(penalty_number, are_noted: true)
}

fn Record.games_of_penalty(self, penalty_number: Int, are_noted: Bool) -> List<Text> {
  p = @penalty_numbers.find(penalty_number) else panic("that's another player's penalty")
  var ids = List<Text>()
  for i, id in @game_ids {
    penalty = if are_noted { @penalty_but_for_note(i) } else { @penalty_of(i) }
    if penalty == p { ids.push(id) }
  }

  ids
}

// The penalty that this game would have gone to but for its note.
fn Record.penalty_but_for_note(self, i: Size) -> Size? {
  proved require i < @games.size
  claim every p in 0..@penalties.size { (result == p) == @would_have_gone_to(i, p) }

  if not @noted[i] { return none }
  counting.receiving(@cases, @penalties, @counted[..i], @games[i].starts)
}

// The penalty that this game went to.
fn Record.penalty_of(self, i: Size) -> Size? {
  proved require i < @games.size
  claim if result is some(p) { p < @penalties.size }
  claim every p in 0..@penalties.size { (result == p) == @went_to(i, p) }

  // A penalty's game isn't credited to any suspension but the one that the penalty became.
  claim if result is some(p) and @counted[i] is some(c) {
    @penalties[p].closing?.disposal is some(:suspended(number)) and @numbers.get(c) == number
  }

  if @games[i].status is not :played or @noted[i] { return none }
  counting.receiving(@cases, @penalties, @counted[..i], @games[i].starts)
}

// The next game that they'll be free for, if every scheduled game before it is played. Nobody can
// say while a penalty is open.
pub fn Record.first_game_back(self, now: Moment) -> Text? {
  claim result == @first_free_game(now)

  if @awaits_ruling() { return none }
  for i, game in @games {
    is_free = @forecast[i] is none and counting.holding(@penalties, game.starts) is none
    if game.status is :scheduled and game.starts > now and is_free { return @game_ids[i] }
  }

  none
}

// ## Game by game

// Why a game did or didn't count toward a case. `counted` holds its place, as in game 2 of 3. A
// `surplus` game was sat out for the case's penalty, and is beyond the length given. The last two
// are for a noted game, which would have gone to this case or its penalty, or else to another case.
pub type Verdict =
  | counted(Int)
  | will_count
  | postponed
  | during_appeal
  | other_case(Int)
  | surplus
  | took_floor
  | noted_on(Int)

// Each game that went to this case's penalty or fell while it had games left, by id, and those that
// it's expected to take.
pub fn Record.verdicts(self, number: Int, now: Moment) -> List<(Text, Verdict)> {
  claim @has_verdicts(number, now, result)

  c = @place_of(number)
  var verdicts = List<(Text, Verdict)>()
  for i, id in @game_ids {
    if @verdict(c, i, now) is some(verdict) { verdicts.push((id, verdict)) }
  }

  verdicts
}

fn Record.verdict(self, c: Size, i: Size, now: Moment) -> Verdict? {
  proved require c < @cases.size and i < @games.size
  claim (result is some(:counted(_))) == (@counted[i] == c)
  claim (result is not none) == @needs_verdict(c, i, now)
  claim if result is some(verdict) { @has_verdict(c, i, verdict) }

  (case, game) = (@cases[c], @games[i])
  tally = @tally_for(i)
  served_before = counting.served(tally[..i], c)
  if served_before >= @length_for(c, i) {
    if game.status is not :played or not @is_from_penalty(c, i) { return none }
    return if @noted[i] { Verdict.took_floor } else { Verdict.surplus }
  }

  is_paused = counting.is_paused(case, game.starts)

  // Nobody knows yet whether the appeal will still be open then.
  if is_paused and game.starts > now { return none }
  if game.status is :postponed { return Verdict.postponed }
  if is_paused { return Verdict.during_appeal }
  if @case_but_for_note(i) is some(noted_case) {
    return if noted_case == c { Verdict.took_floor } else { Verdict.noted_on(@numbers[noted_case]) }
  }

  served = tally[i] else panic("a case is in force")
  if served != c { return Verdict.other_case(@numbers[served]) }
  if game.status is :played { Verdict.counted(served_before + 1) } else { Verdict.will_count }
}

// The case that this game would have served but for its note.
fn Record.case_but_for_note(self, i: Size) -> Size? {
  if not @noted[i] { return none }
  counting.serving(@cases, @numbers, @penalties, @counted[..i], @games[i].starts)
}

// Whether this game goes to the penalty that became this case.
fn Record.is_from_penalty(self, c: Size, i: Size) -> Bool {
  counting.crediting(@cases, @numbers, @penalties, @tally_for(i)[..i], @games[i].starts) == c
}

// How many games this case can take, as of this one.
fn Record.length_for(self, c: Size, i: Size) -> Int {
  if @is_from_penalty(c, i) { return @cases[c].ruling.length }
  counting.length_at(@cases[c], @games[i].starts)
}

// What's said of a played game rests only on other played games.
fn Record.tally_for(self, i: Size) -> [Size?] {
  if @games[i].status is :played { @counted } else { @forecast }
}

// ## Who may play a game

// With `played_anyway`, a note keeps the game from counting toward a case. With `awaits_marks`,
// they may play as soon as the earlier games are marked as played. The last two are for a penalty
// that's still open, and one that ended after the game began.
pub table Clearance | keeps_out: Bool {
  sits_out          | true
  played_anyway     | true
  awaits_marks      | true
  plays_on_appeal   | false
  awaits_ruling     | true
  awaited_ruling    | true
}

// Why a player stands out on a game's sheet, with the number of the case or the penalty. With
// `sits_out`, it's game `place` of `length`, which `is_forecast` if it relies on earlier games that
// aren't marked yet.
pub data Flag {
  clearance: Clearance,
  number: Int,
  place: Int = 0,
  length: Int = 0,
  is_forecast: Bool = false,
}

// Whether this game's sheet shows the player as out.
pub fn Record.is_out_for(self, game_id: Text) -> Bool {
  @flag_for(game_id) is some(flag) and flag.clearance.keeps_out
}

// Returns none if nothing is in their way.
pub fn Record.flag_for(self, game_id: Text) -> Flag? {
  // A player is kept off the floor just when a penalty is open or a suspension is in force, going
  // only by games that were really played.
  claim if @game_ids.find(game_id) is some(i) {
    (result is some(flag) and flag.clearance is not :plays_on_appeal)
      == (counting.barring(@cases, @counted[..i], @games[i].starts) is not none
        or counting.holding(@penalties, @games[i].starts) is not none)
  }

  // Nobody is credited with a game that wasn't played, or whose sheet clears them.
  claim if @game_ids.find(game_id) is some(i)
      and (@counted[i] is not none or any p in 0..@penalties.size { @went_to(i, p) }) {
    @games[i].status is :played and result is some(flag) and flag.clearance is not :plays_on_appeal
  }

  // The sheet names a case or a penalty that's really behind the flag, and the game's place in it.
  claim if result is some(flag) { @has_flag(game_id, flag) }

  i = try @game_ids.find(game_id)
  (earlier, starts) = (@counted[..i], @games[i].starts)

  // This comes first, since "game 1 of 1" would say that they're back for the next.
  for p, penalty in @penalties {
    if penalty.is_open() and penalty.report.made.at <= starts {
      return Flag { clearance: :awaits_ruling, number: @penalty_numbers[p] }
    }
  }

  if @case_but_for_note(i) is some(c) { return @flag(:played_anyway, c, i) }
  if counting.holding(@penalties, starts) is some(p) {
    if @tally_for(i)[i] is some(served) { return @flag(:sits_out, served, i) }
    return Flag { clearance: :awaited_ruling, number: @penalty_numbers[p] }
  }

  if counting.barring(@cases, earlier, starts) is some(c) {
    if @tally_for(i)[i] is some(served) { return @flag(:sits_out, served, i) }
    return @flag(:awaits_marks, c, i)
  }

  // No case bars them, so any that has games left is paused.
  for c, case in @cases {
    if counting.served(earlier, c) < counting.length_at(case, starts) {
      return @flag(:plays_on_appeal, c, i)
    }
  }

  none
}

fn Record.flag(self, clearance: Clearance, c: Size, i: Size) -> Flag {
  served_before = counting.served(@tally_for(i)[..i], c)
  Flag {
    clearance,
    number: @numbers[c],
    place: served_before + 1,
    is_forecast: served_before != counting.served(@counted[..i], c),
    length: @length_for(c, i),
  }
}

// ## Notes

// Nobody gains by playing while they're out. A game with a note for them serves no suspension, goes
// to no penalty, and is never listed as counted or as sat out.
pub proof fn noted_games_earn_nothing(history: Record, db: State, player_id: Text, game_id: Text) {
  require history.is_of(db, player_id) and db.notes.row((game_id, player_id)) is not none
  claim every i, id in history.game_ids {
    if id == game_id {
      history.counted[i] is none
        and (every p in 0..history.penalties.size { not history.went_to(i, p) })
        and every c in 0..history.cases.size { not history.has_verdict(c, i, :surplus) }
    }
  }

  claim not history.counted_games().has(game_id)
}

// A record depends on no notes but its player's.
pub proof fn ignores_others_notes(before: State, after: State, player_id: Text) {
  require identical(before.cases, after.cases) and identical(before.penalties, after.penalties)
  require identical(before.games, after.games) and identical(before.players, after.players)
  require every game_id: Text {
    before.notes.row((game_id, player_id)) == after.notes.row((game_id, player_id))
  }

  claim if of(before, player_id) returns was {
    if of(after, player_id) returns history { identical(history, was) }
  }

  prove if of(before, player_id) returns was {
    if of(after, player_id) returns history { identical(was.noted, history.noted) }
  }
}

// ## The record in the league's words
// The claims above are stated with these, and so are those of the queries that send a record on.

// Whether this is the player's whole record, as it's saved.
pub spec fn Record.is_of(self, db: State, player_id: Str) -> Bool {
  are_cases_of(db, player_id, @numbers, @cases)
    and are_penalties_of(db, player_id, @penalty_numbers, @penalties)
    and are_games_of(db, player_id, first_entry(@cases, @penalties), @game_ids, @games)
    and are_notes_of(db, player_id, @game_ids, @games, @noted)
}

// Every case of this player's and no other, once each, in the order of their numbers.
spec fn are_cases_of(db: State, player_id: Str, numbers: [Int], cases: [Case]) -> Bool {
  numbers.size == cases.size
    and (every c, number in numbers { db.cases.row(number) == cases[c] })
    and (every c in 0..numbers.size {
      every earlier in 0..c { numbers[earlier] < numbers[c] }
    })
    and every number: Int {
      numbers.has(number)
        == (db.cases.row(number) is some(case) and case.ruling.player == player_id)
    }
}

// The same for their penalties.
spec fn are_penalties_of(db: State, player_id: Str, numbers: [Int], penalties: [Penalty]) -> Bool {
  numbers.size == penalties.size
    and (every p, number in numbers { db.penalties.row(number) == penalties[p] })
    and (every p in 0..numbers.size {
      every earlier in 0..p { numbers[earlier] < numbers[p] }
    })
    and every number: Int {
      numbers.has(number)
        == (db.penalties.row(number) is some(penalty) and penalty.report.player == player_id)
    }
}

// Every game that the player had from that moment on, whichever club they were with by then, and
// no other. Each comes once, in the order that they began.
spec fn are_games_of(
  db: State,
  player_id: Str,
  since: Moment?,
  ids: [Text],
  games: [Game],
) -> Bool {
  ids.size == games.size
    and (every i, id in ids { db.games.row(id) == games[i] })
    and (every i in 0..ids.size {
      every earlier in 0..i {
        games[earlier].starts <= games[i].starts and ids[earlier] != ids[i]
      }
    })
    and every id: Text {
      ids.has(id)
        == (db.games.row(id) is some(game)
          and db.players.row(player_id) is some(player)
          and player.had_game(game)
          and since is some(first)
          and first <= game.starts)
    }
}

// Just the played games that have a note for this player.
spec fn are_notes_of(db: State, player_id: Str, ids: [Text], games: [Game], noted: [Bool]) -> Bool {
  ids.size == games.size and noted.size == ids.size and every i, id in ids {
    noted[i] == (games[i].status is :played and db.notes.row((id, player_id)) is not none)
  }
}

// How many games a suspension is for, after all that has been decided.
spec fn standing_length(case: Case) -> Int {
  if case.review is :rescinded(_) { return 0 }
  :appealed(appeal) = case.review else return case.ruling.length
  match appeal.ending?.outcome {
    some(:overturned) => 0
    some(:reduced(shorter)) => shorter
    else => case.ruling.length
  }
}

spec fn has_open_appeal(case: Case) -> Bool {
  case.review is :appealed(appeal) and appeal.ending is none
}

spec fn could_serve(game: Game, case: Case, number: Int, penalties: [Penalty]) -> Bool {
  game.status is :played
    and (case.ruling.made.at <= game.starts or counting.was_awaited(penalties, number, game.starts))
    and not counting.is_during_appeal(case, game.starts)
}

spec fn Record.has_counted(self, game_id: Text) -> Bool {
  any i, id in @game_ids {
    id == game_id
      and (@counted[i] is not none
        or any p, penalty in @penalties { penalty.closing is none and @went_to(i, p) })
  }
}

spec fn Record.went_to(self, i: Int, p: Int) -> Bool {
  0 <= i < @games.size
    and @games[i].status is :played
    and not @noted[i]
    and counting.goes_to(@cases, @penalties, @counted[..i], @games[i].starts, p)
}

// These are just the games that went to the penalty, in order.
pub spec fn Record.has_sat_out(self, penalty_number: Int, ids: [Text]) -> Bool {
  opaque

  @penalty_numbers.find(penalty_number) is some(p)
    and ids == range_list(0, @games.size).filter(i => @went_to(i, p)).map(i => @game_ids[i])
}

spec fn Record.would_have_gone_to(self, i: Int, p: Int) -> Bool {
  0 <= i < @games.size
    and @noted[i]
    and counting.goes_to(@cases, @penalties, @counted[..i], @games[i].starts, p)
}

// These are just the noted games that would have gone to the penalty, in order.
pub spec fn Record.has_noted(self, penalty_number: Int, ids: [Text]) -> Bool {
  opaque

  @penalty_numbers.find(penalty_number) is some(p)
    and ids
      == range_list(0, @games.size).filter(i => @would_have_gone_to(i, p)).map(i => @game_ids[i])
}

spec fn Record.games_served(self, c: Int) -> Int { @counted.count(it => it == c) }

spec fn Record.games_left(self, c: Int) -> Int {
  require 0 <= c < @cases.size

  max(0, standing_length(@cases[c]) - @games_served(c))
}

spec fn Record.keeps_out(self, c: Int) -> Bool {
  0 <= c < @cases.size and @games_left(c) > 0 and not has_open_appeal(@cases[c])
}

spec fn Record.has_open_penalty(self) -> Bool {
  any penalty in @penalties { penalty.closing is none }
}

spec fn Record.had_open_penalty(self, at: Moment) -> Bool {
  any penalty in @penalties { counting.was_open(penalty, at) }
}

pub spec fn is_under_way(game: Game, now: Moment) -> Bool {
  game.status is :scheduled and game.starts <= now and now < game.starts + 3h
}

pub spec fn Record.has_availability(self, now: Moment, availability: Availability) -> Bool {
  if @has_open_penalty() { return availability is :awaits_ruling }
  is_on_the_bench = any i, game in @games {
    is_under_way(game, now)
      and (@had_open_penalty(game.starts) or any c, case in @cases {
        counting.is_in_force(case, @counted[..i].count(it => it == c), game.starts)
      })
  }

  is_out = is_on_the_bench or any c in 0..@cases.size { @keeps_out(c) }
  availability is not :awaits_ruling
    and (availability is :sitting_out) == is_out
    and (availability is :may_play)
      == (not is_out and every c in 0..@cases.size { @games_left(c) == 0 })
}

pub spec fn Record.games_owed(self) -> Int {
  range_list(0, @cases.size).sum(c => if @keeps_out(c) { @games_left(c) } else { 0 })
}

pub spec fn Record.has_progress(self, number: Int, progress: Progress) -> Bool {
  opaque

  @numbers.find(number) is some(c)
    and progress.length == standing_length(@cases[c])
    and progress.served == @games_served(c)
    and progress.left == @games_left(c)
    and @has_status(c, progress.status)
}

spec fn Record.has_status(self, c: Int, status: Status) -> Bool {
  require 0 <= c < @cases.size

  (case, is_behind) = (@cases[c], any older in 0..c { @keeps_out(older) })
  match status {
    :serving => @keeps_out(c) and not is_behind
    :waiting => @keeps_out(c) and is_behind
    :under_appeal => has_open_appeal(case)
    :served => 0 < standing_length(case) <= @games_served(c) and not has_open_appeal(case)
    :overturned => case.review is :appealed(appeal) and appeal.ending?.outcome is some(:overturned)
    :rescinded => case.review is :rescinded(_)
  }
}

// As many games are shown as counted as were served, each game that needs a verdict has one, and
// every verdict is true.
pub spec fn Record.has_verdicts(self, number: Int, now: Moment, lines: [(Text, Verdict)]) -> Bool {
  opaque

  c = @numbers.find(number) else return false
  lines.count(line => line.1 is :counted(_)) == @games_served(c)
    and (every i, id in @game_ids {
      if @counted[i] == c {
        any line in lines { line.0 == id and line.1 is :counted(_) }
      }
    })
    and (every i, id in @game_ids {
      if @needs_verdict(c, i, now) {
        any line in lines { line.0 == id }
      }
    })
    and every (id, verdict) in lines {
      any i in 0..@games.size { @game_ids[i] == id and @has_verdict(c, i, verdict) }
    }
}

// Whether this game went to the penalty that became this case, or would if it were played.
spec fn Record.is_owed_to(self, c: Int, i: Int) -> Bool {
  require 0 <= c < @cases.size and 0 <= i < @games.size

  tally = if @games[i].status is :played { @counted[..i] } else { @forecast[..i] }
  counting.crediting(@cases, @numbers, @penalties, tally, @games[i].starts) == c
}

// Whether the case was in force for this game, or would have been but for its appeal, or has it
// from its penalty.
spec fn Record.needs_verdict(self, c: Int, i: Int, now: Moment) -> Bool {
  require 0 <= c < @cases.size and 0 <= i < @games.size

  (case, game) = (@cases[c], @games[i])
  tally = if game.status is :played { @counted[..i] } else { @forecast[..i] }
  served = tally.count(it => it == c)
  if counting.is_during_appeal(case, game.starts) {
    return case.ruling.made.at <= game.starts <= now and served < case.ruling.length
  }

  if @is_owed_to(c, i) { return game.status is :played or served < case.ruling.length }
  counting.is_in_force(case, served, game.starts)
}

spec fn Record.has_verdict(self, c: Int, i: Int, verdict: Verdict) -> Bool {
  require 0 <= c < @cases.size and 0 <= i < @games.size

  game = @games[i]
  match verdict {
    :counted(place) => @counted[i] == c and place == @counted[..i].count(it => it == c) + 1
    :will_count => game.status is :scheduled and @forecast[i] == c
    :postponed => game.status is :postponed
    :during_appeal => counting.is_during_appeal(@cases[c], game.starts)
    :other_case(number) => (if game.status is :played { @counted[i] } else { @forecast[i] })
        is some(other)
      and other != c
      and @numbers.get(other) == number
    :surplus => game.status is :played
      and not @noted[i]
      and @is_owed_to(c, i)
      and @counted[i] is none
      and @counted[..i].count(it => it == c) >= @cases[c].ruling.length
    :took_floor => @noted[i] and (@is_first_in_line(c, i) or @is_owed_to(c, i))
    :noted_on(number) => @noted[i] and any other in 0..@cases.size {
      other != c
        and @numbers[other] == number
        and (@is_first_in_line(other, i) or @is_owed_to(other, i))
    }
  }
}

// Whether this is the oldest case that was in force for this game.
spec fn Record.is_first_in_line(self, c: Int, i: Int) -> Bool {
  require 0 <= c < @cases.size and 0 <= i < @games.size

  (earlier, starts) = (@counted[..i], @games[i].starts)
  every older in 0..=c {
    counting.is_in_force(@cases[older], earlier.count(it => it == older), starts) == (older == c)
  }
}

pub spec fn Record.first_free_game(self, now: Moment) -> Text? {
  range_list(0, @games.size).first_where(i => @is_free_for(i, now)).map(i => @game_ids[i])
}

// Whether this game is still to come, no penalty is open, and no suspension will be in force for it
// if the schedule holds.
spec fn Record.is_free_for(self, i: Int, now: Moment) -> Bool {
  0 <= i < @games.size
    and @games[i].status is :scheduled
    and now < @games[i].starts
    and not (@has_open_penalty() or @had_open_penalty(@games[i].starts))
    and every c, case in @cases {
      not counting.is_in_force(case, @forecast[..i].count(it => it == c), @games[i].starts)
    }
}

spec fn Record.has_flag(self, game_id: Text, flag: Flag) -> Bool {
  @has_penalty_flag(game_id, flag) or @has_case_flag(game_id, flag)
}

spec fn Record.has_penalty_flag(self, game_id: Text, flag: Flag) -> Bool {
  i = @game_ids.find(game_id) else return false
  any p, penalty in @penalties {
    @penalty_numbers[p] == flag.number
      and counting.was_open(penalty, @games[i].starts)
      and if penalty.closing is none {
        flag.clearance is :awaits_ruling
      } else {
        flag.clearance is :awaited_ruling
      }
  }
}

spec fn Record.has_case_flag(self, game_id: Text, flag: Flag) -> Bool {
  (some(i), some(c)) = (@game_ids.find(game_id), @numbers.find(flag.number)) else return false
  (case, game) = (@cases[c], @games[i])
  is_whole_length = if @is_owed_to(c, i) {
    flag.length == case.ruling.length
  } else {
    counting.is_in_force(case, flag.length - 1, game.starts)
      and not counting.is_in_force(case, flag.length, game.starts)
  }

  match flag.clearance {
    :sits_out if not is_whole_length => false
    :sits_out if game.status is :played => @has_verdict(c, i, :counted(flag.place))
    :sits_out => @forecast[i] == c and flag.place == @forecast[..i].count(it => it == c) + 1
    :played_anyway => is_whole_length
      and @has_verdict(c, i, :took_floor)
      and flag.place == @counted[..i].count(it => it == c) + 1
    :awaits_marks => game.status is not :played and @forecast[i] is none
    :plays_on_appeal => counting.is_during_appeal(case, game.starts)
    :awaits_ruling | :awaited_ruling => false
  }
}

// Whether a sheet may show this for a game. It keeps the player out just when a penalty is open or
// a suspension is in force. If the record lacks the game, nothing counts as served, so that can't
// clear a player.
pub spec fn Record.bears_out(self, game_id: Text, starts: Moment, flag: Flag?) -> Bool {
  earlier = @counted[..(@game_ids.find(game_id) else 0)]
  is_suspended = any c, case in @cases {
    counting.is_in_force(case, earlier.count(it => it == c), starts)
  }

  is_kept_out = flag is some(shown) and shown.clearance is not :plays_on_appeal
  is_kept_out == (is_suspended or @had_open_penalty(starts))
    and if flag is some(shown) { @has_flag(game_id, shown) }
}
