// One player's cases and penalties beside their games, and what those add up to. Every screen that
// says who may play, or how many games are left, gets its answer here.
//
// This file loads a record, and each part in record/ answers one kind of question about it. A claim
// is stated with the spec functions that follow it, which put the rule in the league's words.
import ./counting
import ./counting { Tally }
import ./discipline { Case, Penalty }
import ./league { Game }
import ./state { State }

part record/availability
part record/credit
part record/flags
part record/note_proofs
part record/progress
part record/verdicts

// `games` are their club's, from their first ruling or penalty on, and `noted` says in which of
// them they took the floor. `counted` is what has really been served, and `forecast` is what will
// have been if every scheduled game is played.
pub type Record {
  pub readonly numbers: List<Int>,
  cases: List<Case>,
  pub readonly penalty_numbers: List<Int>,
  penalties: List<Penalty>,
  pub readonly game_ids: List<Text>,
  games: List<Game>,
  noted: List<Bool>,
  counted: Tally,
  forecast: Tally,
}
  claim @numbers.size == @cases.size and @game_ids.size == @games.size
  claim @penalty_numbers.size == @penalties.size
  claim @noted.size == @games.size and every i, game in @games {
    if @noted[i] { game.status is :played }
  }
  claim @counted == counting.tally(@cases, @numbers, @penalties, @games, @noted)
  claim @forecast == counting.tally(@cases, @numbers, @penalties, @games.map(as_if_played), @noted)
  claim every c in 0..@numbers.size {
    every earlier in 0..c { @numbers[earlier] < @numbers[c] }
  }

// ## Loading a record

pub fn of(db: State, player_id: Str) -> Record {
  claim result.is_of(db, player_id)

  (numbers, cases) = cases_of(db, player_id)
  (penalty_numbers, penalties) = penalties_of(db, player_id)
  (game_ids, games) = games_since(db, player_id, first_entry(cases, penalties))
  noted = notes_on(db, player_id, game_ids, games)
  Record {
    counted: counting.tally(cases, numbers, penalties, games, noted),
    forecast: counting.tally(cases, numbers, penalties, games.map(as_if_played), noted),
    numbers,
    cases,
    penalty_numbers,
    penalties,
    game_ids,
    games,
    noted,
  }
}

// Whether this is the player's whole record, as it's saved.
pub spec fn Record.is_of(self, db: State, player_id: Str) -> Bool {
  are_cases_of(db, player_id, @numbers, @cases)
    and are_penalties_of(db, player_id, @penalty_numbers, @penalties)
    and are_games_of(db, player_id, first_entry(@cases, @penalties), @game_ids, @games)
    and are_notes_of(db, player_id, @game_ids, @games, @noted)
}

fn cases_of(db: State, player_id: Str) -> (List<Int>, List<Case>) {
  claim are_cases_of(db, player_id, result.0, result.1)

  listed = db.cases.all_with_key(it => it.player, player_id).to_list()
  (listed.map(it => it.0), listed.map(it => copy it.1))
}

// Every case of this player's and no other, once each, in the order of their numbers.
spec fn are_cases_of(db: State, player_id: Str, numbers: [Int], cases: [Case]) -> Bool {
  numbers.size == cases.size
    and (every c, number in numbers { db.cases.row(number) == cases[c] })
    and (every c in 0..numbers.size {
      every earlier in 0..c { numbers[earlier] < numbers[c] }
    })
    and every number: Int {
      numbers.has(number)
        == (db.cases.row(number) is some(case) and case.ruling.player == player_id)
    }
}

fn penalties_of(db: State, player_id: Str) -> (List<Int>, List<Penalty>) {
  claim are_penalties_of(db, player_id, result.0, result.1)

  listed = db.penalties.all_with_key(it => it.player, player_id).to_list()
  (listed.map(it => it.0), listed.map(it => copy it.1))
}

// The same for their penalties.
spec fn are_penalties_of(db: State, player_id: Str, numbers: [Int], penalties: [Penalty]) -> Bool {
  numbers.size == penalties.size
    and (every p, number in numbers { db.penalties.row(number) == penalties[p] })
    and (every p in 0..numbers.size {
      every earlier in 0..p { numbers[earlier] < numbers[p] }
    })
    and every number: Int {
      numbers.has(number)
        == (db.penalties.row(number) is some(penalty) and penalty.report.player == player_id)
    }
}

fn first_entry(cases: [Case], penalties: [Penalty]) -> Moment? {
  claim every case in cases { result is some(first) and first <= case.ruling.made.at }
  claim every penalty in penalties { result is some(first) and first <= penalty.report.made.at }
  claim if result is some(first) {
    (any case in cases { case.ruling.made.at == first })
      or any penalty in penalties { penalty.report.made.at == first }
  }

  (cases.map(it => it.ruling.made.at) + penalties.map(it => it.report.made.at)).min()
}

fn games_since(db: State, player_id: Str, first: Moment?) -> (List<Text>, List<Game>) {
  claim are_games_of(db, player_id, first, result.0, result.1)

  since = first else return ([], [])
  player = db.players.get(player_id) else panic("a player is never erased")
  listed = schedule_from(db, since)
  theirs = listed.filter(((_, game)) => player.is_due_at(game))
  (ids, games) = (theirs.map(it => copy it.0), theirs.map(it => copy it.1))

  // The store doesn't promise a proof that an index gives each row only once.
  if Set.of(ids).size < ids.size { panic("a game has only one start") }

  prove every i in 0..ids.size {
    every j in 0..i { games[j].starts <= games[i].starts }
  }

  (ids, games)
}

// Every game that the player had from that moment on, whichever club they were with by then, and
// no other. Each comes once, in the order that they began.
spec fn are_games_of(
  db: State,
  player_id: Str,
  since: Moment?,
  ids: [Text],
  games: [Game],
) -> Bool {
  ids.size == games.size
    and (every i, id in ids { db.games.row(id) == games[i] })
    and (every i in 0..ids.size {
      every earlier in 0..i {
        games[earlier].starts <= games[i].starts and ids[earlier] != ids[i]
      }
    })
    and every id: Text {
      ids.has(id)
        == (db.games.row(id) is some(game)
          and db.players.row(player_id) is some(player)
          and player.had_game(game)
          and since is some(first)
          and first <= game.starts)
    }
}

fn schedule_from(db: State, since: Moment) -> List<(Text, Game)> {
  claim every (id, game) in result { db.games.row(id) == game and since <= game.starts }
  claim every i in 0..result.size {
    every j in 0..i { result[j].1.starts <= result[i].1.starts }
  }

  claim every id: Text {
    if db.games.row(id) is some(game) and since <= game.starts {
      any row in result { row.0 == id }
    }
  }

  db.games.all_by(it => it.starts).from(since).to_list()
}

fn notes_on(db: State, player_id: Str, ids: [Text], games: [Game]) -> List<Bool> {
  proved require ids.size == games.size
  claim are_notes_of(db, player_id, ids, games, result)

  List.filled_by(ids.size, i => games[i].status is :played and db.notes.has((ids[i], player_id)))
}

// Just the played games that have a note for this player.
spec fn are_notes_of(db: State, player_id: Str, ids: [Text], games: [Game], noted: [Bool]) -> Bool {
  ids.size == games.size and noted.size == ids.size and every i, id in ids {
    noted[i] == (games[i].status is :played and db.notes.row((id, player_id)) is not none)
  }
}

fn as_if_played(game: Game) -> Game {
  claim result.starts == game.starts
  claim (result.status is :played) == (game.status is not :postponed)

  if game.status is :scheduled { Game { ..game, status: :played } } else { game }
}

// ## What the parts share

fn Record.place_of(self, number: Int) -> Size {
  @numbers.find(number) else panic("that's another player's case")
}

// What's said of a played game rests only on other played games.
fn Record.tally_for(self, i: Size) -> [Size?] {
  if @games[i].status is :played { @counted } else { @forecast }
}

// Whether this game goes to the penalty that became this case.
fn Record.is_from_penalty(self, c: Size, i: Size) -> Bool {
  counting.crediting(@cases, @numbers, @penalties, @tally_for(i)[..i], @games[i].starts) == c
}

// How many games this case can take, as of this one.
fn Record.length_for(self, c: Size, i: Size) -> Int {
  if @is_from_penalty(c, i) { return @cases[c].ruling.length }
  counting.length_at(@cases[c], @games[i].starts)
}

// The case that this game would have served but for its note.
fn Record.case_but_for_note(self, i: Size) -> Size? {
  if not @noted[i] { return none }
  counting.serving(@cases, @numbers, @penalties, @counted[..i], @games[i].starts)
}
