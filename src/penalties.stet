// Match penalties, as people read them. reporting.stet and rulings.stet change them.
import calls { Seen }
import fields
import time
import server/backend { Now, Tx, User }
import ./access
import ./access { PenaltyAction }
import ./account
import ./case_file
import ./case_file { Event }
import ./clubs
import ./discipline { Penalty }
import ./games
import ./games { ShownGame }
import ./league_clock
import ./penalty_rules { is_privy }
import ./players
import ./players { ShownPlayer }
import ./record
import ./record { Record }
import ./state { State, database }

pub type PenaltyStatus = open | suspended | dismissed | withdrawn

pub data PenaltySummary {
  key number: Int,
  player: ShownPlayer,
  offence: Text,
  reported_on: time.Date,
  status: PenaltyStatus,
  case_number: Int?,
  games_sat_out: Int,
}

pub PenaltySummary is fields.Fields

// A penalty, with exactly which games went to it, and which would have if the player had sat out.
pub data PenaltyLedger { penalty: PenaltySummary, sat_out: List<ShownGame>, noted: List<ShownGame> }

// What someone saw when they chose to end a penalty.
pub data PenaltyVersion { key number: Int, is_open: Bool }

pub data PenaltyDetails {
  ledger: PenaltyLedger,
  version: PenaltyVersion,
  incident: ShownGame,
  clubs_involved: List<Text>,
  reported: Event,
  closed: Event?,
  may_withdraw: Bool,
  may_decide: Bool,
  recusal: Text?,
}

pub fn saved(db: State, number: Int) -> Penalty {
  db.penalties.get(number) else fail calls.not_found("There's no such penalty.")
}

fn summary(db: State, number: Int, games_sat_out: Int) -> PenaltySummary {
  Penalty { report, closing } = saved(db, number)
  (status, case_number): (PenaltyStatus, Int?) = match closing?.disposal {
    none => (:open, none)
    some(:suspended(case)) => (:suspended, case)
    some(:dismissed) => (:dismissed, none)
    some(:withdrawn) => (:withdrawn, none)
  }

  PenaltySummary {
    number,
    player: players.shown(db, report.player),
    offence: report.offence,
    reported_on: league_clock.local(report.made.at).date,
    status,
    case_number,
    games_sat_out,
  }
}

pub fn ledger(db: State, history: Record, number: Int, now: Moment) -> PenaltyLedger {
  claim if succeeds {
    result.penalty.number == number and is_ledger_of(history, result)
  }

  sat_out = shown_games(db, history.games_sat_out(number), now)
  noted = shown_games(db, history.games_noted(number), now)
  PenaltyLedger { penalty: summary(db, number, sat_out.size), sat_out, noted }
}

fn shown_games(db: State, ids: List<Text>, now: Moment) -> List<ShownGame> {
  claim if succeeds { identical(result.map(game => game.id), ids) }

  ids.map(id => games.shown(db, id, now))
}

pub spec fn is_ledger_of(history: Record, shown: PenaltyLedger) -> Bool {
  opaque

  history.has_sat_out(shown.penalty.number, shown.sat_out.map(game => game.id))
    and history.has_noted(shown.penalty.number, shown.noted.map(game => game.id))
    and shown.penalty.games_sat_out == shown.sat_out.size
}

fn counted_summary(db: State, number: Int) -> PenaltySummary {
  claim if succeeds { is_true_summary(db, result) }

  history = record.of(db, saved(db, number).report.player)
  summary(db, number, history.games_sat_out(number).size)
}

spec fn is_true_summary(db: State, shown: PenaltySummary) -> Bool {
  opaque

  shown.games_sat_out == record.of(db, shown.player.id).games_sat_out(shown.number).size
}

// Newest first.
export query list(_user: User, db: State) -> List<PenaltySummary> {
  claim if succeeds {
    every shown in result { is_true_summary(db, shown) }
  }

  db.penalties.all().reversed().keys().map(number => counted_summary(db, number))
}

// Oldest first.
export query open(_user: User, db: State) -> List<PenaltySummary> {
  claim if succeeds {
    every shown in result { is_true_summary(db, shown) }
  }

  waiting = db.penalties.all().to_list().filter(((_, penalty)) => penalty.is_open())
  waiting.map(((number, _)) => counted_summary(db, number))
}

export query one(user: User, db: State, now: Now, number: Int) -> PenaltyDetails {
  claim if succeeds {
    db.penalties.row(number) is some(penalty)
      and result.ledger.penalty.number == number
      and any history: Record {
        history.is_of(db, penalty.report.player) and is_ledger_of(history, result.ledger)
      }
  }

  // The file only goes to those who are privy to it, and the account to its referee too.
  claim if succeeds and result.reported.writing is not none { may_have_account(db, user, number) }
  claim if succeeds and result.closed?.writing is not none {
    db.penalties.row(number) is some(penalty) and is_privy(db, user.id, user.role, penalty)
  }

  claim before access.read_penalty_paper(_, actor, _, _) { actor.is_user(user) }

  (penalty, reader) = (saved(db, number), access.reader(user))
  involved = Set.of(access.clubs_in_penalty(db, penalty.report)).into_list()
  PenaltyDetails {
    ledger: ledger(db, record.of(db, penalty.report.player), number, now),
    version: PenaltyVersion { number, is_open: penalty.is_open() },
    incident: games.shown(db, penalty.report.game, now),
    clubs_involved: involved.map(club => clubs.name_of(db, club)),
    reported: case_file.report_event(db, reader, number, penalty),
    closed: case_file.closing_event(db, reader, number, penalty),
    may_withdraw: access.penalty_refusal(db, reader, penalty, :withdraw) is none,
    may_decide: access.penalty_refusal(db, reader, penalty, :decide) is none,
    recusal: access.penalty_recusal(db, reader, penalty),
  }
}

pub spec fn may_have_account(db: State, user: User, number: Int) -> Bool {
  db.penalties.row(number) is some(penalty)
    and (is_privy(db, user.id, user.role, penalty) or user.id == penalty.report.made.by)
}

// The names of the commissioners who could rule on this penalty.
export query panel(_user: User, number: Int) -> List<Text> {
  db = database.state()
  penalty = saved(db, number)
  account.names_of_active(db, (id, rank) => access.could_decide(db, id, rank, penalty))
}

// The numbers of the penalties that this user could rule on.
export query mine_to_decide(user: User, db: State) -> List<Int> {
  listed = db.penalties.all().to_list()
  listed
    .filter(((_, penalty)) => access.could_decide(db, user.id, user.role, penalty))
    .map(it => it.0)
}

// Returns the penalty if it's as its reader saw it, and they may do this to it.
pub fn to_act_on(db: State, tx: Tx, seen: Seen<PenaltyVersion>, action: PenaltyAction) -> Penalty {
  (number, penalty) = (seen.value.number, saved(db, seen.value.number))
  access.check_penalty(db, access.author(tx), penalty, action)
  seen.check_unchanged(PenaltyVersion { number, is_open: penalty.is_open() })
  penalty
}

// For the log, as in "Eli's match penalty (penalty 4)".
pub fn describe(db: State, number: Int) -> Text {
  "{players.saved(db, saved(db, number).report.player).name}'s match penalty (penalty {number})"
}
