// What the server saves, and the rules that it follows. Rows are held in memory, and each change is
// synced to a log on disk before the reply is sent.
import server/members
import server/private_rows { Private }
import server/saved_state
import server/store
import ./case_rules
import ./discipline { Case, CaseIndexes, Penalty, PenaltyIndexes }
import ./league { Club, ClubIndexes, Entry, Game, GameIndexes, Player, PlayerIndexes, Stamp, Ties }
import ./penalty_rules
import ./roles { Role }
import ./rules

// A form shows the message that follows each `where`.
pub type UserName = Text
  where not it.is_blank() and it.char_count() <= 100, "Enter a name of up to 100 characters."

pub type State {
  // By user id. Show these to others, and not email addresses.
  pub names: store.Table<Text, UserName> = store.Table(),
  pub clubs: store.Table<Text, Club, store.InMemory, ClubIndexes> = store.Table(),
  pub players: store.Table<Text, Player, store.InMemory, PlayerIndexes> = store.Table(),
  pub games: store.Table<Text, Game, store.InMemory, GameIndexes> = store.Table(),
  pub ties: store.Table<Text, Ties> = store.Table(),  // by user id
  pub cases: store.Table<Int, Case, store.InMemory, CaseIndexes> = store.Table(),  // by number
  pub papers: store.Table<(Int, Text), Private<Text>> = store.Table(),  // by case and kind of paper
  pub log: store.Table<Text, Entry> = store.Table(),

  // Match penalties have numbers of their own, and their papers are keyed as a case's are.
  pub penalties: store.Table<Int, Penalty, store.InMemory, PenaltyIndexes> = store.Table(),
  pub penalty_papers: store.Table<(Int, Text), Private<Text>> = store.Table(),

  // Each says that a player took the floor while they were out. By game, and then by player.
  pub notes: store.Table<(Text, Text), Stamp> = store.Table(),
}

pub State is store.Tables

pub const database = saved_state.Database<State>.new()

// Users sign in with an email address that they've shown is theirs. Their session is in a cookie.
pub const store_options: saved_state.Options = saved_state.Options {
  members: members.Options {
    token_transport: :cookie,
    names: :confirmed_emails,
    // So that an admin who leaves can be removed by another.
    top_role: Role.admin.rank(),
  },
}

pub State is saved_state.Stored {
  keeps_members = true
  keeps_jobs = true
  staff_role = Role.admin.rank()  // The lowest rank for an export that takes `Staff`.

  // This runs after every change, whichever mutation, job or sign-up made it. If a rule is broken,
  // nothing is saved. state.tests breaks each one on purpose.
  fn rules(before: State, after: State, edit tx: saved_state.Tx) {
    // A new table won't compile until it's listed here.
    State {
      names: _,
      clubs: _,
      players: _,
      games: _,
      ties: _,
      cases: _,
      papers: _,
      log: _,
      penalties: _,
      penalty_papers: _,
      notes: _,
    } = after

    tx.guard_rule(
      "only an admin can set someone else's name",
      rules.admins_name_others(before, after, tx),
    )

    kept_clubs = tx.keeps_rule(
      "only a commissioner or an admin keeps the clubs, and none is erased",
      rules.officers_keep_clubs(before, after, tx),
    )
    proved require kept_clubs

    kept_club_names = tx.keeps_rule(
      "no club is added or renamed under the name of another",
      rules.clubs_have_their_own_names(before, after),
    )
    proved require kept_club_names

    kept_rosters = tx.keeps_rule(
      "only a commissioner or an admin keeps the rosters, and no move is backdated",
      rules.officers_keep_rosters(before, after, tx),
    )
    proved require kept_rosters

    kept_moves = tx.keeps_rule(
      "no commissioner moves a player to or from their own club",
      rules.moves_are_impartial(before, after, tx),
    )
    proved require kept_moves

    kept_names = tx.keeps_rule(
      "nobody is added or renamed under the name of another player who has games left",
      rules.names_with_games_left_are_kept(before, after),
    )
    proved require kept_names

    kept_renamings = tx.keeps_rule(
      "no commissioner changes the name or number of their own club's player who has games left",
      rules.renamings_are_impartial(before, after, tx),
    )
    proved require kept_renamings

    kept_schedule = tx.keeps_rule(
      "only a commissioner changes the schedule",
      rules.commissioners_keep_schedule(before, after, tx),
    )
    proved require kept_schedule

    kept_counts = tx.keeps_rule(
      "no commissioner changes which games have counted for their own club's player",
      rules.recounts_are_impartial(before, after, tx),
    )
    proved require kept_counts

    kept_marks = tx.keeps_rule(
      "no game is marked as played before it begins",
      rules.played_games_have_begun(before, after, tx),
    )
    proved require kept_marks

    kept_marked_games = tx.keeps_rule(
      "a marked game keeps its time and its clubs, and isn't removed",
      rules.marked_games_stay(before, after),
    )
    proved require kept_marked_games

    kept_notes = tx.keeps_rule(
      "a note is signed, and made once, on a played game that the player was out for",
      rules.notes_name_players_who_were_out(before, after, tx),
    )
    proved require kept_notes

    kept_noted_games = tx.keeps_rule(
      "a game stays marked as played while it has a note",
      rules.noted_games_stay_played(before, after),
    )
    proved require kept_noted_games

    kept_make_ups = tx.keeps_rule(
      "only a postponed game has a make-up",
      rules.made_up_games_stay_postponed(before, after),
    )
    proved require kept_make_ups

    kept_replays = tx.keeps_rule(
      "a make-up stays tied to its game, and has the same clubs",
      rules.make_ups_match_their_games(before, after),
    )
    proved require kept_replays

    kept_bookings = tx.keeps_rule(
      "no change brings two of a club's games within less than an hour of each other",
      rules.games_are_an_hour_apart(before, after),
    )
    proved require kept_bookings

    kept_ties = tx.keeps_rule(
      "only an admin says who belongs to which club",
      rules.admins_keep_ties(before, after, tx),
    )
    proved require kept_ties

    kept_rulings = tx.keeps_rule(
      "a ruling is never erased, reworded or backdated",
      case_rules.rulings_are_permanent(before, after, tx),
    )
    proved require kept_rulings

    kept_numbers = tx.keeps_rule(
      "a new case takes the next number",
      case_rules.cases_are_numbered_in_turn(before, after),
    )
    proved require kept_numbers

    kept_cited_games = tx.keeps_rule(
      "a game that a case arose from isn't moved or removed",
      case_rules.cited_games_stay(before, after),
    )
    proved require kept_cited_games

    kept_reviews = tx.keeps_rule(
      "a case only moves forward, and each step is signed",
      case_rules.reviews_go_forward(before, after, tx),
    )
    proved require kept_reviews

    kept_impartial = tx.keeps_rule(
      "only a commissioner decides a case, and never one that involves their own club",
      case_rules.deciders_are_impartial(before, after, tx),
    )
    proved require kept_impartial

    kept_hearings = tx.keeps_rule(
      "no commissioner hears or withdraws an appeal of their own ruling",
      case_rules.nobody_hears_own_ruling(before, after, tx),
    )
    proved require kept_hearings

    kept_judges = tx.keeps_rule(
      "nobody decides an appeal that they made",
      case_rules.nobody_hears_own_appeal(before, after, tx),
    )
    proved require kept_judges

    kept_appeals = tx.keeps_rule(
      "only a coach of the player's club appeals, or withdraws the appeal",
      case_rules.only_coaches_appeal(before, after, tx),
    )
    proved require kept_appeals

    kept_appellants = tx.keeps_rule(
      "an appeal names the club whose coach made it",
      case_rules.appeals_name_their_club(before, after, tx),
    )
    proved require kept_appellants

    kept_files =
      tx.keeps_rule("a case's file is only added to", case_rules.files_only_grow(before, after))
    proved require kept_files

    kept_papers = tx.keeps_rule(
      "a paper is only filed with the step that it explains",
      case_rules.papers_come_with_their_step(before, after),
    )
    proved require kept_papers

    kept_reports = tx.keeps_rule(
      "a penalty's report is never erased, reworded or backdated",
      penalty_rules.reports_are_permanent(before, after, tx),
    )
    proved require kept_reports

    kept_reporters = tx.keeps_rule(
      "only a referee reports a penalty",
      penalty_rules.only_referees_report(before, after, tx),
    )
    proved require kept_reporters

    kept_penalty_numbers = tx.keeps_rule(
      "a new penalty takes the next number",
      penalty_rules.penalties_are_numbered_in_turn(before, after),
    )
    proved require kept_penalty_numbers

    kept_incidents = tx.keeps_rule(
      "nobody is reported for a game that they already have a penalty or a case from",
      penalty_rules.incidents_are_reported_once(before, after),
    )
    proved require kept_incidents

    kept_officials = tx.keeps_rule(
      "nobody reports or ends a penalty that involves their own club",
      penalty_rules.officials_are_impartial(before, after, tx),
    )
    proved require kept_officials

    kept_penalty_games = tx.keeps_rule(
      "a game that a penalty arose from isn't moved or removed",
      penalty_rules.cited_games_stay(before, after),
    )
    proved require kept_penalty_games

    kept_penalty_files = tx.keeps_rule(
      "a penalty's file is only added to, with the step that each paper explains",
      penalty_rules.papers_come_with_their_step(before, after),
    )
    proved require kept_penalty_files

    kept_closings = tx.keeps_rule(
      "a penalty ends once, and its ending is signed",
      penalty_rules.penalties_end_once(before, after, tx),
    )
    proved require kept_closings

    kept_closers = tx.keeps_rule(
      "only its referee withdraws a penalty, and only a commissioner who didn't report it decides it",
      penalty_rules.closers_have_the_right(before, after, tx),
    )
    proved require kept_closers

    kept_penalty_cases = tx.keeps_rule(
      "a penalty that ends in a suspension makes one new case, for its player and its game",
      penalty_rules.cases_match_their_penalties(before, after),
    )
    proved require kept_penalty_cases

    kept_separate_rulings = tx.keeps_rule(
      "no separate ruling names the player and the game of an open penalty",
      penalty_rules.rulings_leave_open_penalties(before, after),
    )
    proved require kept_separate_rulings

    kept_reporters_out = tx.keeps_rule(
      "whoever reported a penalty never hears its appeal",
      penalty_rules.nobody_hears_own_report(before, after, tx),
    )
    proved require kept_reporters_out

    kept_logging = tx.keeps_rule(
      "every change to a case, a penalty, a game, a note, a player or someone's clubs is logged",
      rules.changes_are_logged(before, after),
    )
    proved require kept_logging

    kept_log = tx.keeps_rule("the log is only added to", rules.log_only_grows(before, after, tx))
    proved require kept_log
  }
}
