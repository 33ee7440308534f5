// Who may see and do what. Queries and mutations ask these functions, and don't test the user
// themselves.
import calls
import server/backend { Tx, User }
import server/private_rows
import ./case_rules { has_stake, is_players_coach, is_privy }
import ./discipline { Case, Paper, Penalty, Report, Stage }
import ./league { Player }
import ./penalty_rules
import ./record
import ./roles
import ./roles { Role }
import ./state { State }

// ## What each role may do

pub type Duty = keep_rosters | keep_schedule | decide_cases | report_penalties | appoint

// An admin says who has a conflict of interest, and so decides no cases.
table has_duty(role: Role, duty: Duty) -> Bool {
  :commissioner | :keep_rosters or :keep_schedule or :decide_cases => true
  :referee      | :report_penalties         => true
  :admin        | :keep_rosters or :appoint => true
  _             | _                         => false
}

table Duty.refusal(self) -> Str {
  :keep_rosters     => "Only a commissioner or an admin can change the clubs and their rosters."
  :keep_schedule    => "Only a commissioner can change the schedule."
  :decide_cases     => "Only a commissioner can decide a case."
  :report_penalties => "Only a referee can report a match penalty, or withdraw one."
  :appoint          => "Only an admin can appoint people."
}

// The page asks for these, so that it offers only what the server would allow.
pub fn duties(rank: Int) -> List<Duty> {
  Duty.all.filter(duty => has_duty(roles.with_rank(rank), duty))
}

pub fn permit(rank: Int, duty: Duty) {
  if not has_duty(roles.with_rank(rank), duty) { fail calls.forbidden(duty.refusal()) }
}

// ## Who is asking, and which clubs are theirs

// Whoever is asking. Only this module can make one, so nothing can ask as someone else.
pub type Actor { id: Text, rank: Int }

pub fn reader(user: User) -> Actor { Actor { id: user.id, rank: user.role } }
pub fn author(tx: Tx) -> Actor { Actor { id: tx.user_id, rank: tx.role } }

pub spec fn Actor.is_user(self, user: User) -> Bool { @id == user.id and @rank == user.role }

fn Actor.decides_cases(self) -> Bool { has_duty(roles.with_rank(@rank), :decide_cases) }

pub fn is_own_club(db: State, user_id: Str, club: Text) -> Bool {
  db.ties.get(user_id) is some(ties) and (ties.coaches == club or ties.belongs_to.has(club))
}

// Returns its name.
fn own_club_among(db: State, user_id: Str, involved: [Text]) -> Text? {
  own = try involved.first_where(club => is_own_club(db, user_id, club))
  db.clubs.get(own)?.name else panic("a club is never erased")
}

fn coaches_player(db: State, user_id: Str, player_id: Str) -> Bool {
  db.players.get(player_id) is some(player) and db.ties.get(user_id)?.coaches == player.club
}

// ## A commissioner's own players

// Otherwise a commissioner could lend out their own player to decide the case, or to use up games.
pub fn permit_move(db: State, actor: Actor, from_club: Text, to_club: Text) {
  permit(actor.rank, :keep_rosters)
  has_interest = is_own_club(db, actor.id, from_club) or is_own_club(db, actor.id, to_club)
  if actor.decides_cases() and has_interest {
    fail calls.forbidden("Someone else has to move a player to or from your own club.")
  }
}

// Otherwise a commissioner could pass off their own suspended player as a teammate.
pub fn permit_renaming(db: State, actor: Actor, player_id: Str, player: Player) {
  has_interest = actor.decides_cases() and is_own_club(db, actor.id, player.club)
  if has_interest and record.of(db, player_id).has_games_left() {
    fail calls.forbidden(
      "{player.name} has games left, so someone else has to change the name or number of your own club's player."
    )
  }
}

// Otherwise a commissioner could clear their own player with games that never happened. This takes
// the book as it was and as the change would leave it.
pub fn permit_recount(before: State, after: State, actor: Actor) {
  // The rule on saved data would hold if every mark were refused, so this says which are let
  // through.
  claim succeeds == every (id, player) in before.players.entries() {
    if is_own_club(before, actor.id, player.club) {
      record.of(before, id).counted_games() == record.of(after, id).counted_games()
    }
  }

  for (id, player) in before.players.all().to_list() {
    if not is_own_club(before, actor.id, player.club) { continue }
    if record.of(before, id).counted_games() != record.of(after, id).counted_games() {
      fail calls.forbidden(
        "That would change which games have counted for {player.name}, of your own club, so another commissioner has to do it."
      )
    }
  }
}

// ## Cases

pub type CaseAction = rule | rescind | appeal | withdraw | decide

pub fn check_case(db: State, actor: Actor, case: Case, action: CaseAction) {
  if case_refusal(db, actor, case, action) is some(reason) { fail calls.forbidden(reason) }
}

// Returns why they may not do this, or none if they may. The case's screen asks this too.
pub fn case_refusal(db: State, actor: Actor, case: Case, action: CaseAction) -> Text? {
  // The rules on saved data would hold if everyone were refused, so these say who is let through.
  claim if action is :decide {
    (result is none)
      == (case.stage() is :under_appeal
        and actor.rank == Role.commissioner.rank()
        and actor.id != case.ruling.made.by
        and (case.review is :appealed(appeal) and actor.id != appeal.filed.by)
        and not penalty_rules.is_reporter(db, actor.id, case)
        and not has_stake(db, actor.id, case))
  }

  claim if action is :appeal {
    (result is none) == (case.review is :unchallenged and is_players_coach(db, actor.id, case))
  }

  claim if action is :withdraw {
    (result is none)
      == (case.stage() is :under_appeal
        and is_players_coach(db, actor.id, case)
        and actor.id != case.ruling.made.by)
  }

  claim if action is :rule | :rescind {
    (result is none)
      == (case.review is :unchallenged
        and actor.rank == Role.commissioner.rank()
        and (action is :rule or actor.id == case.ruling.made.by)
        and not has_stake(db, actor.id, case))
  }

  if case_actor_refusal(db, actor, case, action) is some(reason) { return reason }
  try stage_refusal(action, case.stage())
}

fn case_actor_refusal(db: State, actor: Actor, case: Case, action: CaseAction) -> Text? {
  if action is :appeal | :withdraw {
    if not coaches_player(db, actor.id, case.ruling.player) {
      return "Only a coach of the player's club can appeal, or withdraw an appeal."
    }
  } else {
    if not actor.decides_cases() { return Duty.decide_cases.refusal() }
    if case_conflict(db, actor.id, clubs_in_case(db, case)) is some(reason) { return reason }
  }

  if action is :decide and case.review is :appealed(appeal) and appeal.filed.by == actor.id {
    return "You made this appeal, so another commissioner has to hear it."
  }

  if action is :decide and reporter_of(db, case) == actor.id {
    return "You reported the penalty in this case, so another commissioner has to hear the appeal."
  }

  try authorship_refusal(action, is_own_ruling: case.ruling.made.by == actor.id)
}

fn reporter_of(db: State, case: Case) -> Text? {
  db.penalties.get(try case.ruling.penalty)?.report.made.by
}

table authorship_refusal(action: CaseAction, is_own_ruling: Bool) -> Str? {
  :rescind             | false => "Only the commissioner who made a ruling can rescind it."
  :decide or :withdraw | true  => "This is your own ruling, so another commissioner has to hear the appeal."
  _                    | _     => none
}

table stage_refusal(action: CaseAction, stage: Stage) -> Str? {
  :rule or :rescind or :appeal | :unchallenged => none
  :withdraw or :decide         | :under_appeal => none
  _                            | :unchallenged => "This suspension hasn't been appealed."
  _                            | :under_appeal => "This suspension is under appeal."
  _                            | :rescinded    => "This suspension was rescinded."
  _                            | :appeal_ended => "This suspension's one appeal has already ended."
}

// Tells a commissioner why they have to leave an open appeal to another.
pub fn case_recusal(db: State, actor: Actor, case: Case) -> Text? {
  if not actor.decides_cases() or case.stage() is not :under_appeal { return none }
  case_refusal(db, actor, case, :decide)
}

pub fn could_hear(db: State, user_id: Str, rank: Int, case: Case) -> Bool {
  case_refusal(db, Actor { id: user_id, rank }, case, :decide) is none
}

// A club may come more than once.
pub fn clubs_in_case(db: State, case: Case) -> List<Text> {
  var involved = copy case.ruling.game_clubs
  involved.push(case.ruling.club)
  if db.players.get(case.ruling.player) is some(player) { involved.push(player.club) }
  if case.review is :appealed(appeal) { involved.push(appeal.club) }
  involved
}

// Whether to offer a ruling on one of this club's players. The game in question may still bar it.
pub fn may_rule_on(db: State, user: User, club: Text) -> Bool {
  reader(user).decides_cases() and not is_own_club(db, user.id, club)
}

// Says so if one of these clubs is the commissioner's own.
pub fn case_conflict(db: State, user_id: Str, involved: [Text]) -> Text? {
  name = try own_club_among(db, user_id, involved)
  "This case involves your own club, {name}, so another commissioner has to decide it."
}

// ## Match penalties

// To decide a penalty is to dismiss it, or to suspend the player for it.
pub type PenaltyAction = report | withdraw | decide

pub fn check_penalty(db: State, actor: Actor, penalty: Penalty, action: PenaltyAction) {
  if penalty_refusal(db, actor, penalty, action) is some(reason) { fail calls.forbidden(reason) }
}

// Returns why they may not do this, or none if they may.
pub fn penalty_refusal(db: State, actor: Actor, penalty: Penalty, action: PenaltyAction) -> Text? {
  claim if action is :report {
    (result is none)
      == (penalty.closing is none
        and actor.rank == Role.referee.rank()
        and not penalty_rules.has_stake(db, actor.id, penalty.report))
  }

  claim if action is :withdraw {
    (result is none)
      == (penalty.closing is none
        and actor.rank == Role.referee.rank()
        and actor.id == penalty.report.made.by
        and not penalty_rules.has_stake(db, actor.id, penalty.report))
  }

  claim if action is :decide {
    (result is none)
      == (penalty.closing is none
        and actor.rank == Role.commissioner.rank()
        and actor.id != penalty.report.made.by
        and not penalty_rules.has_stake(db, actor.id, penalty.report))
  }

  duty: Duty = if action is :decide { :decide_cases } else { :report_penalties }
  if not has_duty(roles.with_rank(actor.rank), duty) { return duty.refusal() }
  if not penalty.is_open() { return "This penalty has already ended." }
  if penalty_conflict(db, actor.id, clubs_in_penalty(db, penalty.report)) is some(reason) {
    return reason
  }

  try reporter_refusal(action, is_own_report: penalty.report.made.by == actor.id)
}

table reporter_refusal(action: PenaltyAction, is_own_report: Bool) -> Str? {
  :withdraw | false => "Only the referee who reported a penalty can withdraw it."
  :decide   | true  => "You reported this penalty, so another commissioner has to rule on it."
  _         | _     => none
}

// Tells a commissioner why they have to leave an open penalty to another.
pub fn penalty_recusal(db: State, actor: Actor, penalty: Penalty) -> Text? {
  if not actor.decides_cases() or not penalty.is_open() { return none }
  penalty_refusal(db, actor, penalty, :decide)
}

pub fn could_decide(db: State, user_id: Str, rank: Int, penalty: Penalty) -> Bool {
  penalty_refusal(db, Actor { id: user_id, rank }, penalty, :decide) is none
}

// A club may come more than once.
pub fn clubs_in_penalty(db: State, report: Report) -> List<Text> {
  var involved = copy report.game_clubs
  if db.players.get(report.player) is some(player) { involved.push(player.club) }
  involved
}

// Whether to offer a report on one of this club's players. The game in question may still bar it.
pub fn may_report_on(db: State, user: User, club: Text) -> Bool {
  has_duty(roles.with_rank(user.role), :report_penalties) and not is_own_club(db, user.id, club)
}

// Says so if one of these clubs is the referee's or the commissioner's own.
pub fn penalty_conflict(db: State, user_id: Str, involved: [Text]) -> Text? {
  name = try own_club_among(db, user_id, involved)
  "This penalty involves your own club, {name}, so you have to leave it to someone else."
}

// ## Files

fn may_read_case_file(db: State, actor: Actor, case: Case) -> Bool {
  is_impartial =
    actor.decides_cases() and case_conflict(db, actor.id, clubs_in_case(db, case)) is none
  is_impartial or coaches_player(db, actor.id, case.ruling.player)
}

// This is the only way into a case's paper, as main.stet claims.
pub fn read_case_paper(db: State, actor: Actor, number: Int, paper: Paper) -> Text? {
  claim if result is not none {
    db.cases.row(number) is some(case) and is_privy(db, actor.id, actor.rank, case)
  }

  if not may_read_case_file(db, actor, try db.cases.get(number)) { return none }
  stored = try db.papers.get((number, paper.name))
  copy try stored.read(private_rows.read_as("{number}"))
}

// Once it has become a case, that may involve more clubs than the penalty does.
fn may_read_penalty_file(db: State, actor: Actor, penalty: Penalty) -> Bool {
  if penalty.closing?.disposal is some(:suspended(number)) {
    return db.cases.get(number) is some(case) and may_read_case_file(db, actor, case)
  }

  involved = clubs_in_penalty(db, penalty.report)
  is_impartial = actor.decides_cases() and penalty_conflict(db, actor.id, involved) is none
  is_impartial or coaches_player(db, actor.id, penalty.report.player)
}

// And this is the only way into a penalty's.
pub fn read_penalty_paper(db: State, actor: Actor, number: Int, paper: Paper) -> Text? {
  claim if result is not none {
    db.penalties.row(number) is some(saved)
      and (penalty_rules.is_privy(db, actor.id, actor.rank, saved)
        or (paper is :report and saved.report.made.by == actor.id))
  }

  penalty = try db.penalties.get(number)
  is_own_account = paper is :report and penalty.report.made.by == actor.id
  if not is_own_account and not may_read_penalty_file(db, actor, penalty) { return none }
  stored = try db.penalty_papers.get((number, paper.name))
  copy try stored.read(private_rows.read_as("penalty {number}"))
}
