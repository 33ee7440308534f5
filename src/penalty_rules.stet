// The rules that every change to a match penalty has to keep. penalty_rules.tests breaks each.
// access.stet has its own code for the same questions, and only its claims use these functions.
import server/saved_state { Tx }
import ./case_rules
import ./case_rules { is_decided }
import ./discipline { Case, Paper, Penalty, Report }
import ./roles { Role }
import ./rules { is_commissioner, is_same_fixture, is_true_stamp }
import ./state { State }

pub fn keep_all(before: State, after: State, edit tx: Tx) {
  kept_reports = tx.keeps_rule(
    "a penalty's report is never erased, reworded or backdated",
    reports_are_permanent(before, after, tx),
  )
  proved require kept_reports

  kept_reporters =
    tx.keeps_rule("only a referee reports a penalty", only_referees_report(before, after, tx))
  proved require kept_reporters

  kept_penalty_numbers = tx.keeps_rule(
    "a new penalty takes the next number",
    penalties_are_numbered_in_turn(before, after),
  )
  proved require kept_penalty_numbers

  kept_incidents = tx.keeps_rule(
    "nobody is reported for a game that they already have a penalty or a case from",
    incidents_are_reported_once(before, after),
  )
  proved require kept_incidents

  kept_officials = tx.keeps_rule(
    "nobody reports or ends a penalty that involves their own club",
    officials_are_impartial(before, after, tx),
  )
  proved require kept_officials

  kept_penalty_games = tx.keeps_rule(
    "a game that a penalty arose from isn't moved or removed",
    cited_games_stay(before, after),
  )
  proved require kept_penalty_games

  kept_penalty_files = tx.keeps_rule(
    "a penalty's file is only added to, with the step that each paper explains",
    papers_come_with_their_step(before, after),
  )
  proved require kept_penalty_files

  kept_closings = tx.keeps_rule(
    "a penalty ends once, and its ending is signed",
    penalties_end_once(before, after, tx),
  )
  proved require kept_closings

  kept_closers = tx.keeps_rule(
    "only its referee withdraws a penalty, and only a commissioner who didn't report it decides it",
    closers_have_the_right(before, after, tx),
  )
  proved require kept_closers

  kept_penalty_cases = tx.keeps_rule(
    "a penalty that ends in a suspension makes one new case, for its player and its game",
    cases_match_their_penalties(before, after),
  )
  proved require kept_penalty_cases

  kept_separate_rulings = tx.keeps_rule(
    "no separate ruling names the player and the game of an open penalty",
    rulings_leave_open_penalties(before, after),
  )
  proved require kept_separate_rulings

  kept_reporters_out = tx.keeps_rule(
    "whoever reported a penalty never hears its appeal",
    nobody_hears_own_report(before, after, tx),
  )
  proved require kept_reporters_out
}

// A new report tells the truth about who made it, when, and which clubs it's about.
fn reports_are_permanent(before: State, after: State, tx: Tx) -> Bool {
  after.penalties.all_changes(before.penalties, (_, old_penalty, new_penalty) => {
    penalty = new_penalty else return false
    if old_penalty is some(was) { return penalty.report == was.report }
    penalty.closing is none and is_truthful(before, penalty.report, tx)
  })
}

fn is_truthful(db: State, report: Report, tx: Tx) -> Bool {
  player = db.players.get(report.player) else return false
  game = db.games.get(report.game) else return false
  is_true_stamp(report.made, tx)
    and game.starts < tx.now
    and player.is_due_at(game)
    and report.game_clubs.has(game.home)
    and report.game_clubs.has(game.away)
}

fn is_referee(tx: Tx) -> Bool { tx.role == Role.referee.rank() }

fn only_referees_report(before: State, after: State, tx: Tx) -> Bool {
  after.penalties.all_changes(before.penalties, (_, was, _) => was is not none or is_referee(tx))
}

// A game goes to the open penalty with the lowest number, so a new one can't jump the queue.
fn penalties_are_numbered_in_turn(before: State, after: State) -> Bool {
  after.penalties.all_changes(before.penalties, (number, was, _) => {
    was is not none or before.penalties.size() < number <= after.penalties.size()
  })
}

fn incidents_are_reported_once(before: State, after: State) -> Bool {
  after.penalties.all_changes(before.penalties, (_, old_penalty, new_penalty) => {
    (none, some(penalty)) = (old_penalty, new_penalty) else return true
    Report { player, game, .. } = penalty.report
    penalties = before.penalties.all_with_key(it => it.player, player).to_list()
    cases = before.cases.all_with_key(it => it.player, player).to_list()
    penalties.all(((_, other)) => other.report.game != game)
      and cases.all(((_, case)) => case.ruling.game != game)
  })
}

fn penalties_end_once(before: State, after: State, tx: Tx) -> Bool {
  after.penalties.all_changes(before.penalties, (_, old_penalty, new_penalty) => {
    (some(was), some(penalty)) = (old_penalty, new_penalty) else return true
    was.closing == penalty.closing
      or (was.closing is none
        and penalty.closing is some(closing)
        and is_true_stamp(closing.made, tx))
  })
}

fn closers_have_the_right(before: State, after: State, tx: Tx) -> Bool {
  after.penalties.all_changes(before.penalties, (_, old_penalty, new_penalty) => {
    penalty = new_penalty else return true
    closing = penalty.closing else return true
    if old_penalty == penalty { return true }
    if closing.disposal is :withdrawn {
      return is_referee(tx) and tx.user_id == penalty.report.made.by
    }

    is_commissioner(tx) and tx.user_id != penalty.report.made.by
  })
}

// The credit follows a penalty to its case, and the account and the referee's bar go the other way,
// so the two have to name each other.
fn cases_match_their_penalties(before: State, after: State) -> Bool {
  have_cases = after.penalties.all_changes(before.penalties, (number, was, penalty) => {
    some(:suspended(case_number)) = penalty?.closing?.disposal else return true
    was == penalty
      or (not before.cases.has(case_number)
        and after.cases.get(case_number)?.ruling.penalty == number)
  })

  have_cases and after.cases.all_changes(before.cases, (case_number, old_case, new_case) => {
    (none, some(case)) = (old_case, new_case) else return true
    number = case.ruling.penalty else return true
    (some(was), some(penalty)) =
      (before.penalties.get(number), after.penalties.get(number)) else return false
    was.closing is none
      and penalty.closing?.disposal == some(:suspended(case_number))
      and case.ruling.player == penalty.report.player
      and case.ruling.game == penalty.report.game
  })
}

// Such a ruling would get no credit, and would leave the player out for the same incident.
fn rulings_leave_open_penalties(before: State, after: State) -> Bool {
  after.cases.all_changes(before.cases, (_, old_case, new_case) => {
    (none, some(case)) = (old_case, new_case) else return true
    if case.ruling.penalty is not none { return true }
    penalties = before.penalties.all_with_key(it => it.player, case.ruling.player).to_list()
    penalties.all(
      ((_, penalty)) => penalty.closing is not none or case.ruling.game != penalty.report.game
    )
  })
}

fn nobody_hears_own_report(before: State, after: State, tx: Tx) -> Bool {
  after.cases.all_changes(before.cases, (_, old_case, new_case) => {
    case = new_case else return true
    is_heard = old_case != case and case.review is :appealed(_) and is_decided(case)
    not is_heard or not is_reporter(before, tx.user_id, case)
  })
}

pub fn is_reporter(db: State, user_id: Str, case: Case) -> Bool {
  number = case.ruling.penalty else return false
  db.penalties.get(number) is some(penalty) and penalty.report.made.by == user_id
}

fn officials_are_impartial(before: State, after: State, tx: Tx) -> Bool {
  after.penalties.all_changes(before.penalties, (_, old_penalty, new_penalty) => {
    penalty = new_penalty else return true
    old_penalty == penalty or not has_stake(before, tx.user_id, penalty.report)
  })
}

pub fn has_stake(db: State, user_id: Str, report: Report) -> Bool {
  ties = db.ties.get(user_id) else return false
  (ties.coaches is some(coached) and involves(db, report, coached))
    or ties.belongs_to.any(club => involves(db, report, club))
}

fn involves(db: State, report: Report, club: Text) -> Bool {
  report.game_clubs.has(club) or db.players.get(report.player)?.club == club
}

// If such a game could be moved past the report, it would be credited as sat out.
fn cited_games_stay(before: State, after: State) -> Bool {
  after.games.all_changes(before.games, (id, old_game, new_game) => {
    was = old_game else return true
    is_same_fixture(was, new_game) or before.penalties.count_by(it => it.game, id) == 0
  })
}

// Who may read all of a penalty's file. Its referee may also read their own account.
pub spec fn is_privy(db: State, user_id: Str, rank: Int, penalty: Penalty) -> Bool {
  if penalty.closing?.disposal is some(:suspended(number)) {
    return db.cases.row(number) is some(case) and case_rules.is_privy(db, user_id, rank, case)
  }

  (db.players.row(penalty.report.player) is some(player)
      and db.ties.row(user_id)?.coaches == player.club)
    or (rank == Role.commissioner.rank() and not has_stake(db, user_id, penalty.report))
}

fn papers_come_with_their_step(before: State, after: State) -> Bool {
  after.penalty_papers.all_changes(before.penalty_papers, ((number, paper), old_paper, _) => {
    (none, some(penalty)) = (old_paper, after.penalties.get(number)) else return false
    was = before.penalties.get(number) else return paper == Paper.report.name
    was.closing is none
      and penalty.closing?.disposal is some(:dismissed)
      and paper == Paper.reasons.name
  })
}
