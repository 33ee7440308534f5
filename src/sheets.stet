// Who may take the floor, for one game or for a whole night.
import time
import server/backend { Now, User }
import ./cases
import ./clubs
import ./clubs { ShownClub }
import ./games
import ./games { ShownGame }
import ./league_clock
import ./players
import ./players { ShownPlayer }
import ./record
import ./record { Flag }
import ./state { State }

pub data Flagged { player: ShownPlayer, flag: Flag, offence: Text }

// One club's players for a game, by number. Each is either `flagged` or `cleared`.
pub data Side { club: ShownClub, flagged: List<Flagged> = [], cleared: List<ShownPlayer> = [] }

// A postponed game has no sides, since nobody plays it or sits it out.
pub data Sheet { game: ShownGame, sides: List<Side> }

export query one(_user: User, db: State, now: Now, id: Text) -> Sheet { sheet(db, id, now) }

fn sheet(db: State, id: Text, now: Moment) -> Sheet {
  game = games.saved(db, id)
  clubs_playing: List<Text> = if game.status is :postponed { [] } else { [game.away, game.home] }
  Sheet {
    game: games.shown(db, id, now),
    sides: clubs_playing.map(club => side(db, club, id, game.starts)),
  }
}

fn side(db: State, club_id: Text, game_id: Text, starts: Moment) -> Side {
  var found = Side { club: clubs.shown(db, club_id) }
  for id in players.roster_at(db, club_id, starts) {
    // They wore this club's colors that night, wherever they've gone since.
    player = ShownPlayer { ..players.shown(db, id), club: found.club }
    if record.of(db, id).flag_for(game_id) is some(flag) {
      found.flagged.push(Flagged {
        player,
        flag,
        offence: cases.saved(db, flag.number).ruling.offence,
      })
    } else {
      found.cleared.push(player)
    }
  }

  found
}

// `earlier` and `later` are the nearest other days that have games.
pub data Night {
  date: time.Date,
  today: time.Date,
  sheets: List<Sheet>,
  earlier: time.Date?,
  later: time.Date?,
}

// With no date, this gives the first day from today on that has games, or else today.
export query night(_user: User, db: State, now: Now, date: time.Date?) -> Night {
  today = league_clock.local(now).date
  chosen = date else game_day_from(db, league_clock.day_of(today).0) else today
  (start, end) = league_clock.day_of(chosen)
  ids = db.games.all_by(it => it.starts).from(start).before(end).keys()
  previous = db.games.all_by(it => it.starts).before(start).reversed().limit(1).values()
  Night {
    date: chosen,
    today,
    sheets: ids.map(id => sheet(db, id, now)),
    earlier: previous.first().map(game => games.slot_of(game).date),
    later: game_day_from(db, end),
  }
}

fn game_day_from(db: State, start: Moment) -> time.Date? {
  next = db.games.all_by(it => it.starts).from(start).limit(1).values()
  next.first().map(game => games.slot_of(game).date)
}
