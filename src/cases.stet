// Cases, as people read them. rulings.stet and appeals.stet change them.
import calls { Seen }
import fields
import time
import server/backend { Now, Tx, User }
import ./access
import ./access { CaseAction }
import ./case_file
import ./case_file { Event }
import ./case_rules { is_privy }
import ./clubs
import ./discipline { Case, Stage }
import ./games
import ./games { ShownGame }
import ./league_clock
import ./penalties
import ./players
import ./players { ShownPlayer }
import ./record
import ./record { Progress, Record, Verdict }
import ./state { State }

pub data CaseSummary {
  key number: Int,
  player: ShownPlayer,
  offence: Text,
  ruled_on: time.Date,
  games_given: Int,
  progress: Progress,
}

pub CaseSummary is fields.Fields

pub data LedgerLine { game: ShownGame, verdict: Verdict }

// A case, with exactly which games have counted toward it and which haven't.
pub data Ledger { case: CaseSummary, lines: List<LedgerLine> }

// What someone saw when they chose to act on a case. A case never goes back to an earlier stage.
pub data CaseVersion { key number: Int, stage: Stage }

// The match penalty that a case is for.
pub data Origin { number: Int, reported: Event }

pub data CaseDetails {
  ledger: Ledger,
  version: CaseVersion,
  incident: ShownGame?,
  clubs_involved: List<Text>,
  origin: Origin?,
  events: List<Event>,
  allowed: List<CaseAction>,
  recusal: Text?,
}

pub fn saved(db: State, number: Int) -> Case {
  db.cases.get(number) else fail calls.not_found("There's no such case.")
}

fn summary(db: State, history: Record, number: Int) -> CaseSummary {
  ruling = saved(db, number).ruling
  CaseSummary {
    number,
    player: players.shown(db, ruling.player),
    offence: ruling.offence,
    ruled_on: league_clock.local(ruling.made.at).date,
    games_given: ruling.length,
    progress: history.progress(number),
  }
}

pub fn ledger(db: State, history: Record, number: Int, now: Moment) -> Ledger {
  claim if succeeds {
    result.case.number == number and is_ledger_of(history, result, now)
  }

  verdicts = history.verdicts(number, now)
  var lines = List<LedgerLine>()
  for done, (id, verdict) in verdicts {
    invariant lines.size == done

    // Each line so far shows its own game and verdict.
    invariant every i in 0..done { identical((lines[i].game.id, lines[i].verdict), verdicts[i]) }

    lines.push(LedgerLine { game: games.shown(db, id, now), verdict })
  }

  prove identical(lines.map(line => (line.game.id, line.verdict)), verdicts)
  Ledger { case: summary(db, history, number), lines }
}

pub spec fn is_ledger_of(history: Record, shown: Ledger, now: Moment) -> Bool {
  opaque

  lines = shown.lines.map(line => (line.game.id, line.verdict))
  history.has_progress(shown.case.number, shown.case.progress)
    and history.has_verdicts(shown.case.number, now, lines)
}

spec fn is_true_summary(db: State, shown: CaseSummary) -> Bool {
  opaque

  any history: Record {
    history.is_of(db, shown.player.id) and history.has_progress(shown.number, shown.progress)
  }
}

// Oldest first.
pub fn of_player(db: State, player_id: Str) -> List<CaseSummary> {
  claim if succeeds {
    every shown in result { is_true_summary(db, shown) }
  }

  history = record.of(db, player_id)
  history.numbers.map(number => summary(db, history, number))
}

export query list(_user: User, db: State) -> List<CaseSummary> {
  claim if succeeds {
    every shown in result { is_true_summary(db, shown) }
  }

  db.players.all().keys().flat_map(id => of_player(db, id)).sorted_by(case => -case.number)
}

// The cases that still have games to serve, or an appeal to decide.
export query open(user: User, db: State) -> List<CaseSummary> {
  claim if succeeds {
    every shown in result { is_true_summary(db, shown) }
  }

  list(user, db).filter(case => case.progress.status is :serving | :waiting | :under_appeal)
}

export query one(user: User, db: State, now: Now, number: Int) -> CaseDetails {
  claim if succeeds {
    db.cases.row(number) is some(case)
      and result.ledger.case.number == number
      and any history: Record {
        history.is_of(db, case.ruling.player) and is_ledger_of(history, result.ledger, now)
      }
  }

  // The file only goes to the player's coach, or to a commissioner with no conflict.
  claim if succeeds and result.events.any(event => event.writing is not none) {
    db.cases.row(number) is some(case) and is_privy(db, user.id, user.role, case)
  }

  // A penalty's account also goes to the referee who wrote it.
  claim if succeeds and result.origin is some(origin) and origin.reported.writing is not none {
    penalties.may_have_account(db, user, origin.number)
  }

  // It isn't opened in anyone else's name either, so a refusal can't quote it.
  claim before access.read_case_paper(_, actor, _, _) { actor.is_user(user) }
  claim before access.read_penalty_paper(_, actor, _, _) { actor.is_user(user) }

  (case, reader) = (saved(db, number), access.reader(user))
  involved = Set.of(access.clubs_in_case(db, case)).into_list()
  CaseDetails {
    ledger: ledger(db, record.of(db, case.ruling.player), number, now),
    version: CaseVersion { number, stage: case.stage() },
    incident: case.ruling.game.map(id => games.shown(db, id, now)),
    clubs_involved: involved.map(club => clubs.name_of(db, club)),
    origin: case.ruling.penalty.map(penalty => Origin {
      number: penalty,
      reported: case_file.report_event(db, reader, penalty, penalties.saved(db, penalty)),
    }),
    events: case_file.events(db, reader, number, case),
    allowed: CaseAction.all.filter(action => access.case_refusal(db, reader, case, action) is none),
    recusal: access.case_recusal(db, reader, case),
  }
}

// Returns the case if it's as its reader saw it, and they may do this to it.
pub fn to_act_on(db: State, tx: Tx, seen: Seen<CaseVersion>, action: CaseAction) -> Case {
  (number, case) = (seen.value.number, saved(db, seen.value.number))
  access.check_case(db, access.author(tx), case, action)
  seen.check_unchanged(CaseVersion { number, stage: case.stage() })
  case
}

// For the log, as in "Eli's suspension (case 4)".
pub fn describe(db: State, number: Int) -> Text {
  "{players.saved(db, saved(db, number).ruling.player).name}'s suspension (case {number})"
}
