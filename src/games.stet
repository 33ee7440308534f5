// The schedule, as people read it. scheduling.stet changes it.
import calls
import fields
import time
import server/backend { Now, User }
import ./clubs
import ./clubs { ShownClub }
import ./league { Game, GameStatus, Name }
import ./league_clock
import ./state { State }

// When and where a game is, by the league's clock.
pub data Slot { date: time.Date, time: time.TimeOfDay, arena: Name }

// What a commissioner saw when they chose to mark or remove a game.
pub data GameVersion { key id: Text, revision: Int }

pub data ShownGame {
  key id: Text,
  version: GameVersion,
  home: ShownClub,
  away: ShownClub,
  slot: Slot,
  status: GameStatus,
  has_begun: Bool,
  is_under_way: Bool,
  is_make_up: Bool,
  make_up_id: Text?,
}

pub ShownGame is fields.Fields

pub fn saved(db: State, id: Str) -> Game {
  db.games.get(id) else fail calls.not_found("That game isn't in the schedule.")
}

pub fn slot_of(game: Game) -> Slot {
  start = league_clock.local(game.starts)
  Slot { date: start.date, time: start.time, arena: game.arena }
}

pub fn make_up_of(db: State, id: Str) -> Text? { db.games.find(it => it.make_up, id)?.0 }

// The ids of the players who are noted as having taken the floor in this game.
pub fn noted_players(db: State, id: Str) -> List<Text> {
  claim every player_id: Text {
    result.has(player_id) == (db.notes.row((id, player_id)) is not none)
  }

  db.notes.all().under(id).keys().map(key => copy key.1)
}

pub fn shown(db: State, id: Str, now: Moment) -> ShownGame {
  game = saved(db, id)
  ShownGame {
    id,
    version: GameVersion { id, revision: game.revision },
    home: clubs.shown(db, game.home),
    away: clubs.shown(db, game.away),
    slot: slot_of(game),
    status: game.status,
    has_begun: game.starts <= now,
    is_under_way: game.is_under_way(now),
    is_make_up: game.makes_up is not none,
    make_up_id: make_up_of(db, id),
  }
}

// A game that has begun holds up the counts until someone marks it.
pub fn unmarked(db: State, now: Moment) -> List<Text> {
  db.games.all_by(it => it.unmarked).through(now).keys()
}

pub fn under_way(db: State, now: Moment) -> List<Text> {
  claim every id: Text {
    result.has(id) == (db.games.row(id) is some(game) and game.is_under_way(now))
  }

  unmarked(db, now).filter(id => db.games.get(id) is some(game) and game.is_under_way(now))
}

// How many of the games that began before midnight are over, and still aren't marked.
pub fn count_overdue(db: State, midnight: Moment, now: Moment) -> Int {
  db.games
    .all_by(it => it.unmarked)
    .before(midnight)
    .values()
    .count(game => not game.is_under_way(now))
}

// The games that begin after one moment and before another, with their ids.
pub fn between(db: State, earliest: Moment, latest: Moment) -> List<(Text, Game)> {
  claim every (id, game) in result { db.games.row(id) == game and earliest < game.starts < latest }
  claim every id: Text {
    if db.games.row(id) is some(game) and earliest < game.starts < latest {
      any row in result { row.0 == id }
    }
  }

  db.games.all_by(it => it.starts).after(earliest).before(latest).to_list()
}

pub type Period = upcoming | unmarked | past

// Past games come newest first, and the rest oldest first.
export query list(_user: User, db: State, now: Now, period: Period) -> List<ShownGame> {
  ids = match period {
    :upcoming => db.games.all_by(it => it.starts).after(now).keys()
    :unmarked => unmarked(db, now)
    :past => db.games.all_by(it => it.starts).through(now).reversed().keys()
  }

  ids.map(id => shown(db, id, now))
}
