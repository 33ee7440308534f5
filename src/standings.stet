// Where each club and each player stands right now.
import fields
import server/backend { Now, User }
import ./access
import ./cases
import ./cases { Ledger }
import ./clubs
import ./clubs { ShownClub }
import ./games
import ./games { ShownGame }
import ./penalties
import ./penalties { PenaltyLedger }
import ./players
import ./players { ShownPlayer }
import ./record
import ./record { Availability, Record }
import ./state { State }

// `games_to_sit` leaves out any suspension that's paused. `back_for` is the game that they'll
// return for if the schedule holds, and the ledgers have all their cases and penalties, oldest
// first.
pub data Standing {
  player: ShownPlayer,
  availability: Availability,
  games_to_sit: Int,
  back_for: ShownGame?,
  ledgers: List<Ledger>,
  penalty_ledgers: List<PenaltyLedger>,
}

pub Standing is fields.Fields

fn standing(db: State, id: Text, now: Moment) -> Standing {
  claim if succeeds { result.player.id == id and is_true_standing(db, result, now) }

  history = record.of(db, id)
  Standing {
    player: players.shown(db, id),
    availability: history.availability(now),
    games_to_sit: history.games_to_sit(),
    back_for: history.first_game_back(now).map(game => games.shown(db, game, now)),
    ledgers: history.numbers.map(number => cases.ledger(db, history, number, now)),
    penalty_ledgers: history.penalty_numbers.map(
      number => penalties.ledger(db, history, number, now)
    ),
  }
}

// Every figure and every ledger follows from the player's whole record.
spec fn is_true_standing(db: State, shown: Standing, now: Moment) -> Bool {
  opaque

  any history: Record {
    history.is_of(db, shown.player.id) and follows_from(history, shown, now)
  }
}

spec fn follows_from(history: Record, shown: Standing, now: Moment) -> Bool {
  history.has_availability(now, shown.availability)
    and shown.games_to_sit == history.games_owed()
    and shown.back_for?.id == history.first_free_game(now)
    and shown.ledgers.map(it => it.case.number) == history.numbers
    and (every ledger in shown.ledgers { cases.is_ledger_of(history, ledger, now) })
    and shown.penalty_ledgers.map(it => it.penalty.number) == history.penalty_numbers
    and (every ledger in shown.penalty_ledgers { penalties.is_ledger_of(history, ledger) })
}

pub data PlayerPage { standing: Standing, may_suspend: Bool, may_report: Bool }

export query player(user: User, db: State, now: Now, id: Text) -> PlayerPage {
  claim if succeeds {
    result.standing.player.id == id and is_true_standing(db, result.standing, now)
  }

  club_id = players.saved(db, id).club
  PlayerPage {
    standing: standing(db, id, now),
    may_suspend: access.may_rule_on(db, user, club_id),
    may_report: access.may_report_on(db, user, club_id),
  }
}

pub data ClubPage { club: ShownClub, roster: List<Standing>, next_game: ShownGame? }

export query club(_user: User, db: State, now: Now, id: Text) -> ClubPage {
  claim if succeeds {
    every shown in result.roster { is_true_standing(db, shown, now) }
  }

  // It has the club's whole roster, and nobody else.
  claim if succeeds {
    every player_id: Text {
      (any shown in result.roster { shown.player.id == player_id })
        == (db.players.row(player_id) is some(player)
          and player.club == id
          and not player.is_released)
    }
  }

  upcoming = db.games.all_by(it => it.booking).under(id).after((id, now)).limit(1).keys()
  ClubPage {
    club: clubs.shown(db, id),
    roster: players.roster(db, id).map(player_id => standing(db, player_id, now)),
    next_game: upcoming.first().map(game => games.shown(db, game, now)),
  }
}

pub data ClubSummary {
  club: ShownClub,
  is_mine: Bool,
  players: Int,
  sitting_out: Int,
  on_appeal: Int,
}

// The user's own clubs come first.
export query league(user: User, db: State, now: Now) -> List<ClubSummary> {
  summaries = clubs.list(user, db).map(shown => {
    roster = players.roster(db, shown.id).map(id => record.of(db, id).availability(now))
    ClubSummary {
      club: shown,
      is_mine: access.is_own_club(db, user.id, shown.id),
      players: roster.size,
      sitting_out: roster.count(it => it is :sitting_out | :awaits_ruling),
      on_appeal: roster.count(it => it is :on_appeal),
    }
  })

  summaries.sorted_by(summary => not summary.is_mine)
}
