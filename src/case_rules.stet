// The rules that every change to a case has to keep. case_rules.tests breaks each. access.stet has
// its own code for the same questions, and only its claims use these functions.
import server/saved_state { Tx }
import ./discipline { Case, Paper, Review, Ruling }
import ./roles { Role }
import ./rules { is_commissioner, is_same_fixture, is_true_stamp }
import ./state { State }

pub fn keep_all(before: State, after: State, edit tx: Tx) {
  kept_rulings = tx.keeps_rule(
    "a ruling is never erased, reworded or backdated",
    rulings_are_permanent(before, after, tx),
  )
  proved require kept_rulings

  kept_numbers =
    tx.keeps_rule("a new case takes the next number", cases_are_numbered_in_turn(before, after))
  proved require kept_numbers

  kept_cited_games = tx.keeps_rule(
    "a game that a case arose from isn't moved or removed",
    cited_games_stay(before, after),
  )
  proved require kept_cited_games

  kept_reviews = tx.keeps_rule(
    "a case only moves forward, and each step is signed",
    reviews_go_forward(before, after, tx),
  )
  proved require kept_reviews

  kept_impartial = tx.keeps_rule(
    "only a commissioner decides a case, and never one that involves their own club",
    deciders_are_impartial(before, after, tx),
  )
  proved require kept_impartial

  kept_hearings = tx.keeps_rule(
    "no commissioner hears or withdraws an appeal of their own ruling",
    nobody_hears_own_ruling(before, after, tx),
  )
  proved require kept_hearings

  kept_judges = tx.keeps_rule(
    "nobody decides an appeal that they made",
    nobody_hears_own_appeal(before, after, tx),
  )
  proved require kept_judges

  kept_appeals = tx.keeps_rule(
    "only a coach of the player's club appeals, or withdraws the appeal",
    only_coaches_appeal(before, after, tx),
  )
  proved require kept_appeals

  kept_appellants = tx.keeps_rule(
    "an appeal names the club whose coach made it",
    appeals_name_their_club(before, after, tx),
  )
  proved require kept_appellants

  kept_files = tx.keeps_rule("a case's file is only added to", files_only_grow(before, after))
  proved require kept_files

  kept_papers = tx.keeps_rule(
    "a paper is only filed with the step that it explains",
    papers_come_with_their_step(before, after),
  )
  proved require kept_papers
}

// A new ruling tells the truth about who made it, when, and which clubs it's about.
fn rulings_are_permanent(before: State, after: State, tx: Tx) -> Bool {
  after.cases.all_changes(before.cases, (_, old_case, new_case) => {
    case = new_case else return false
    if old_case is some(was) { return case.ruling == was.ruling }
    case.review is :unchallenged and is_truthful(before, case.ruling, tx)
  })
}

fn is_truthful(db: State, ruling: Ruling, tx: Tx) -> Bool {
  player = db.players.get(ruling.player) else return false
  if not is_true_stamp(ruling.made, tx) or ruling.club != player.club { return false }
  game_id = ruling.game else return true
  game = db.games.get(game_id) else return false
  game.starts < tx.now
    and player.is_due_at(game)
    and ruling.game_clubs.has(game.home)
    and ruling.game_clubs.has(game.away)
}

// Suspensions are served in the order of their numbers, so a new one can't jump the queue.
fn cases_are_numbered_in_turn(before: State, after: State) -> Bool {
  after.cases.all_changes(before.cases, (number, old_case, _) => {
    old_case is not none or before.cases.size() < number <= after.cases.size()
  })
}

// If such a game could be moved past the ruling, it would count toward it. If its clubs could
// change, the case would no longer say who has a conflict.
fn cited_games_stay(before: State, after: State) -> Bool {
  after.games.all_changes(before.games, (id, old_game, new_game) => {
    was = old_game else return true
    is_same_fixture(was, new_game) or before.cases.count_by(it => it.game, id) == 0
  })
}

fn reviews_go_forward(before: State, after: State, tx: Tx) -> Bool {
  after.cases.all_changes(before.cases, (_, old_case, new_case) => {
    (some(was), some(case)) = (old_case, new_case) else return true
    was.review == case.review or is_next_step(was, case.review, tx)
  })
}

fn is_next_step(was: Case, review: Review, tx: Tx) -> Bool {
  match (was.review, review) {
    (:unchallenged, :rescinded(stamp)) =>
      is_true_stamp(stamp, tx) and stamp.by == was.ruling.made.by
    (:unchallenged, :appealed(appeal)) => is_true_stamp(appeal.filed, tx) and appeal.ending is none
    (:appealed(open), :appealed(ended)) => open.ending is none
      and (open.filed, open.club) == (ended.filed, ended.club)
      and ended.ending is some(ending)
      and is_true_stamp(ending.made, tx)
    else => false
  }
}

// People's clubs and roles change, so these two go by the part that they had in the case.
fn nobody_hears_own_ruling(before: State, after: State, tx: Tx) -> Bool {
  after.cases.all_changes(before.cases, (_, old_case, new_case) => {
    case = new_case else return true
    is_ending = old_case != case and case.review is :appealed(appeal) and appeal.ending is not none
    not is_ending or tx.user_id != case.ruling.made.by
  })
}

fn nobody_hears_own_appeal(before: State, after: State, tx: Tx) -> Bool {
  after.cases.all_changes(before.cases, (_, old_case, new_case) => {
    case = new_case else return true
    :appealed(appeal) = case.review else return true
    old_case == case or not is_decided(case) or tx.user_id != appeal.filed.by
  })
}

fn only_coaches_appeal(before: State, after: State, tx: Tx) -> Bool {
  after.cases.all_changes(before.cases, (_, old_case, new_case) => {
    case = new_case else return true
    old_case == case or is_decided(case) or is_players_coach(before, tx.user_id, case)
  })
}

// The club that appealed keeps its stake in the case, wherever the player goes next. Once it's
// saved, `reviews_go_forward` keeps it from changing.
fn appeals_name_their_club(before: State, after: State, tx: Tx) -> Bool {
  after.cases.all_changes(before.cases, (_, old_case, new_case) => {
    if old_case?.review is some(:appealed(_)) { return true }
    some(:appealed(appeal)) = new_case?.review else return true
    before.ties.get(tx.user_id)?.coaches == appeal.club
  })
}

pub fn is_players_coach(db: State, user_id: Str, case: Case) -> Bool {
  player = db.players.get(case.ruling.player) else return false
  ties = db.ties.get(user_id) else return false
  ties.coaches == player.club
}

fn deciders_are_impartial(before: State, after: State, tx: Tx) -> Bool {
  after.cases.all_changes(before.cases, (_, old_case, new_case) => {
    case = new_case else return true
    if old_case == case or not is_decided(case) { return true }
    is_commissioner(tx) and not has_stake(before, tx.user_id, case)
  })
}

// Whether the latest thing to happen to this case was a commissioner's to do, and not a coach's.
pub fn is_decided(case: Case) -> Bool {
  :appealed(appeal) = case.review else return true
  appeal.ending is some(ending) and ending.outcome is not :withdrawn
}

pub fn has_stake(db: State, user_id: Str, case: Case) -> Bool {
  ties = db.ties.get(user_id) else return false
  (ties.coaches is some(coached) and involves(db, case, coached))
    or ties.belongs_to.any(club => involves(db, case, club))
}

fn involves(db: State, case: Case, club: Text) -> Bool {
  case.ruling.club == club
    or case.ruling.game_clubs.has(club)
    or db.players.get(case.ruling.player)?.club == club
    or (case.review is :appealed(appeal) and appeal.club == club)
}

// Who may read a case's file.
pub spec fn is_privy(db: State, user_id: Str, rank: Int, case: Case) -> Bool {
  is_players_coach(db, user_id, case)
    or (rank == Role.commissioner.rank() and not has_stake(db, user_id, case))
}

fn files_only_grow(before: State, after: State) -> Bool {
  after.papers.all_old_rows(before.papers, _ => false)
}

// A paper is shown under the name and date of its step, so one that came later would be backdated.
fn papers_come_with_their_step(before: State, after: State) -> Bool {
  after.papers.all_changes(before.papers, ((number, paper), _, _) => {
    case = after.cases.get(number) else return false
    was = before.cases.get(number) else return paper == Paper.report.name
    if was.review == case.review { return false }
    if is_decided(case) { return paper == Paper.reasons.name }
    was.review is :unchallenged and paper == Paper.grounds.name
  })
}
