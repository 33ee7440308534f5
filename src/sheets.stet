// Who may take the floor, for one game or for a whole night.
import time
import server/backend { Now, User }
import ./cases
import ./clubs
import ./clubs { ShownClub }
import ./games
import ./games { ShownGame }
import ./league_clock
import ./penalties
import ./players
import ./players { ShownPlayer }
import ./record
import ./record { Flag, Record }
import ./state { State }

pub data Flagged { player: ShownPlayer, flag: Flag, offence: Text }

// One club's players for a game, by number. Each is either `flagged` or `cleared`.
pub data Side { club: ShownClub, flagged: List<Flagged> = [], cleared: List<ShownPlayer> = [] }

// A postponed game has no sides, since nobody plays it or sits it out. `noted` has the ids of those
// who are noted as having taken the floor, whether they're flagged or have since been cleared.
pub data Sheet { game: ShownGame, sides: List<Side>, noted: List<Text> }

export query one(_user: User, db: State, now: Now, id: Text) -> Sheet {
  claim if succeeds { result.game.id == id and is_true_sheet(db, result) }

  sheet(db, id, now)
}

fn sheet(db: State, id: Text, now: Moment) -> Sheet {
  claim if succeeds { result.game.id == id and is_true_sheet(db, result) }

  game = games.saved(db, id)
  (shown, noted) = (games.shown(db, id, now), games.noted_players(db, id))
  if game.status is :postponed { return Sheet { game: shown, sides: [], noted } }
  (away, home) = (side(db, game.away, id, game.starts), side(db, game.home, id, game.starts))
  Sheet { game: shown, sides: [away, home], noted }
}

fn side(db: State, club_id: Text, game_id: Text, starts: Moment) -> Side {
  proved require db.games.row(game_id) is some(game)
    and game.starts == starts
    and (club_id == game.home or club_id == game.away)
  claim if succeeds {
    result.club.id == club_id and is_true_side(db, result, game_id, starts)
  }

  var found = Side { club: clubs.shown(db, club_id) }
  roster = players.roster_at(db, club_id, starts)
  for done, id in roster {
    invariant every player in found.cleared { is_true_flag(db, player.id, game_id, starts, none) }

    // Those who are flagged are as rightly placed as those who are cleared.
    invariant every it in found.flagged { is_true_flag(db, it.player.id, game_id, starts, it.flag) }
    invariant has_true_numbers(db, found, starts)
    invariant every other: Text { names(found, other) == roster[..done].has(other) }

    // They wore this club's colors and that number, wherever they've gone since.
    number = players.saved(db, id).number_at(starts)
    player = ShownPlayer { ..players.shown(db, id), club: found.club, number }
    if flag_of(db, id, game_id, starts) is some(flag) {
      found.flagged.push(Flagged { player, flag, offence: offence_behind(db, flag) })
    } else {
      found.cleared.push(player)
    }
  }

  found
}

fn offence_behind(db: State, flag: Flag) -> Text {
  match flag.clearance {
    :awaits_ruling | :awaited_ruling => penalties.saved(db, flag.number).report.offence
    :sits_out | :played_anyway | :awaits_marks | :plays_on_appeal =>
      cases.saved(db, flag.number).ruling.offence
  }
}

fn flag_of(db: State, player_id: Text, game_id: Text, starts: Moment) -> Flag? {
  proved require db.games.row(game_id) is some(game)
    and game.starts == starts
    and db.players.row(player_id) is some(player)
    and player.had_game(game)
  claim is_true_flag(db, player_id, game_id, starts, result)

  history = record.of(db, player_id)
  flag = history.flag_for(game_id)
  prove history.is_of(db, player_id) and history.bears_out(game_id, starts, flag)
  flag
}

// ## The board for a night

// - `tonight` has today's games, and every other that's under way. With only a game from the day
//   before, it goes on to those of the next game night.
// - `next_up` has the next game night's, since there's nothing tonight.
// - `game_night` has a chosen date's. Even today's is one, if it lacks a game that's under way.
pub type BoardKind = tonight | next_up | game_night

table kind_of(is_chosen: Bool, is_today: Bool, is_another_under_way: Bool) -> BoardKind {
  _     | true  | false => :tonight
  false | _     | true  => :tonight
  false | false | false => :next_up
  true  | _     | _     => :game_night
}

pub data Night {
  kind: BoardKind,

  // The day whose games are listed. Tonight is headed with `today`, which can be earlier.
  date: time.Date,
  today: time.Date,
  sheets: List<Sheet>,

  // The ids of the games from the day before that are still under way, whose sheets come first.
  carried_over: List<Text>,

  // How many games from before today are over, and aren't marked yet.
  overdue: Int,

  // The nearest other days that have games.
  earlier: time.Date?,
  later: time.Date?,
}

// With no date, this gives the first day from today on that has games, or else today.
export query night(_user: User, db: State, now: Now, date: time.Date?) -> Night {
  claim if succeeds {
    every shown in result.sheets { is_true_sheet(db, shown) }
  }

  claim if succeeds {
    (start, end) = league_clock.day_of(result.date)
    has_every_game(db, result.sheets, start, end)
  }

  // Tonight shows every game that's under way, whatever its date.
  claim if succeeds and (date is none or result.kind is :tonight) {
    every id: Text {
      if db.games.row(id) is some(game) and record.is_under_way(game, now) {
        any shown in result.sheets { shown.game.id == id }
      }
    }
  }

  // No board has any other game.
  claim if succeeds {
    (start, end) = league_clock.day_of(result.date)
    every shown in result.sheets {
      db.games.row(shown.game.id) is some(game)
        and (start <= game.starts < end or (date is none and record.is_under_way(game, now)))
    }
  }

  today = league_clock.local(now).date
  midnight = league_clock.day_of(today).0
  day = date else game_day_from(db, midnight) else today
  (start, end) = league_clock.day_of(day)
  ids = games_from(db, start, end)
  others_under_way = games.under_way(db, now).filter(id => not ids.has(id))
  carried_over = if date is none { copy others_under_way } else { List<Text>() }
  previous = db.games.all_by(it => it.starts).before(start).reversed().limit(1).values()
  Night {
    kind: kind_of(
      is_chosen: date is not none,
      is_today: day == today,
      is_another_under_way: not others_under_way.is_empty(),
    ),
    date: day,
    today,
    sheets: (carried_over + ids).map(id => sheet(db, id, now)),
    carried_over,
    overdue: games.count_overdue(db, midnight, now),
    earlier: previous.first().map(game => games.slot_of(game).date),
    later: game_day_from(db, end),
  }
}

fn games_from(db: State, start: Moment, end: Moment) -> List<Text> {
  claim every id: Text {
    result.has(id) == (db.games.row(id) is some(game) and start <= game.starts < end)
  }

  db.games.all_by(it => it.starts).from(start).before(end).keys()
}

fn game_day_from(db: State, start: Moment) -> time.Date? {
  next = db.games.all_by(it => it.starts).from(start).limit(1).values()
  next.first().map(game => games.slot_of(game).date)
}

// ## What a sheet promises

spec fn has_every_game(db: State, sheets: [Sheet], start: Moment, end: Moment) -> Bool {
  every id: Text {
    if db.games.row(id) is some(game) and start <= game.starts < end {
      any shown in sheets { shown.game.id == id }
    }
  }
}

spec fn is_true_sheet(db: State, shown: Sheet) -> Bool {
  opaque

  game = db.games.row(shown.game.id) else return false
  has_its_notes = every id: Text {
    shown.noted.has(id) == (db.notes.row((shown.game.id, id)) is not none)
  }

  if game.status is :postponed { return has_its_notes and shown.sides.is_empty() }
  has_its_notes
    and shown.sides.size == 2
    and shown.sides[0].club.id == game.away
    and shown.sides[1].club.id == game.home
    and every listed in shown.sides { is_true_side(db, listed, shown.game.id, game.starts) }
}

// It lists just those who were with the club then, each with their number, and the right flag or
// none.
spec fn is_true_side(db: State, listed: Side, game_id: Text, starts: Moment) -> Bool {
  opaque

  (every player in listed.cleared { is_true_flag(db, player.id, game_id, starts, none) })
    and (every it in listed.flagged { is_true_flag(db, it.player.id, game_id, starts, it.flag) })
    and has_true_numbers(db, listed, starts)
    and every id: Text {
      names(listed, id)
        == (db.players.row(id) is some(player) and player.was_with(listed.club.id, starts))
    }
}

spec fn has_true_numbers(db: State, listed: Side, starts: Moment) -> Bool {
  (every player in listed.cleared { is_numbered_as_of(db, player, starts) })
    and every it in listed.flagged { is_numbered_as_of(db, it.player, starts) }
}

spec fn is_numbered_as_of(db: State, shown: ShownPlayer, starts: Moment) -> Bool {
  db.players.row(shown.id) is some(player) and shown.number == player.number_at(starts)
}

spec fn names(listed: Side, id: Text) -> Bool {
  (any player in listed.cleared { player.id == id })
    or any it in listed.flagged { it.player.id == id }
}

spec fn is_true_flag(
  db: State,
  player_id: Text,
  game_id: Text,
  starts: Moment,
  flag: Flag?,
) -> Bool {
  opaque

  any history: Record {
    history.is_of(db, player_id) and history.bears_out(game_id, starts, flag)
  }
}
