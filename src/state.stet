// What the server saves, and the rules that it follows. Rows are held in memory, and each change is
// synced to a log on disk before the reply is sent.
import server/members
import server/private_rows { Private }
import server/saved_state
import server/store
import ./case_rules
import ./discipline { Case, CaseIndexes, Penalty, PenaltyIndexes }
import ./league { Club, ClubIndexes, Entry, Game, GameIndexes, Player, PlayerIndexes, Stamp, Ties }
import ./penalty_rules
import ./roles { Role }
import ./roster_rules
import ./rules
import ./schedule_rules

// A form shows the message that follows each `where`.
pub type UserName = Text
  where not it.is_blank() and it.char_count() <= 100, "Enter a name of up to 100 characters."

pub type State {
  // By user id. Show these to others, and not email addresses.
  pub names: store.Table<Text, UserName> = store.Table(),
  pub clubs: store.Table<Text, Club, store.InMemory, ClubIndexes> = store.Table(),
  pub players: store.Table<Text, Player, store.InMemory, PlayerIndexes> = store.Table(),
  pub games: store.Table<Text, Game, store.InMemory, GameIndexes> = store.Table(),
  pub ties: store.Table<Text, Ties> = store.Table(),  // by user id
  pub cases: store.Table<Int, Case, store.InMemory, CaseIndexes> = store.Table(),  // by number
  pub papers: store.Table<(Int, Text), Private<Text>> = store.Table(),  // by case and kind of paper
  pub log: store.Table<Text, Entry> = store.Table(),

  // Match penalties have numbers of their own, and their papers are keyed as a case's are.
  pub penalties: store.Table<Int, Penalty, store.InMemory, PenaltyIndexes> = store.Table(),
  pub penalty_papers: store.Table<(Int, Text), Private<Text>> = store.Table(),

  // Each says that a player took the floor while they were out. By game, and then by player.
  pub notes: store.Table<(Text, Text), Stamp> = store.Table(),
}

pub State is store.Tables

pub const database = saved_state.Database<State>.new()

// Users sign in with an email address that they've shown is theirs. Their session is in a cookie.
pub const store_options: saved_state.Options = saved_state.Options {
  members: members.Options {
    token_transport: :cookie,
    names: :confirmed_emails,
    // So that an admin who leaves can be removed by another.
    top_role: Role.admin.rank(),
  },
}

pub State is saved_state.Stored {
  keeps_members = true
  keeps_jobs = true
  staff_role = Role.admin.rank()  // The lowest rank for an export that takes `Staff`.

  // This runs after every change, whichever mutation, job or sign-up made it. If a rule is broken,
  // nothing is saved. The tests beside each file of rules break its rules on purpose.
  // The rules share no code with access.stet, so that one slip can't change both, apart from the
  // count in record.stet, which has claims of its own.
  fn rules(before: State, after: State, edit tx: saved_state.Tx) {
    // A new table won't compile until it's listed here.
    State {
      names: _,
      clubs: _,
      players: _,
      games: _,
      ties: _,
      cases: _,
      papers: _,
      log: _,
      penalties: _,
      penalty_papers: _,
      notes: _,
    } = after

    // Each of these begins its file, and lists the rules on one subject.
    roster_rules.keep_all(before, after, edit tx)
    schedule_rules.keep_all(before, after, edit tx)
    case_rules.keep_all(before, after, edit tx)
    penalty_rules.keep_all(before, after, edit tx)

    // The rules on people and the log. At least one `proved require` has to stay here, since that's
    // what passes those in the lists above on to each mutation to prove.
    tx.guard_rule(
      "only an admin can set someone else's name",
      rules.admins_name_others(before, after, tx),
    )

    kept_ties = tx.keeps_rule(
      "only an admin says who belongs to which club",
      rules.admins_keep_ties(before, after, tx),
    )
    proved require kept_ties

    kept_logging = tx.keeps_rule(
      "every change to a case, a penalty, a game, a note, a player or someone's clubs is logged",
      rules.changes_are_logged(before, after),
    )
    proved require kept_logging

    kept_log = tx.keeps_rule("the log is only added to", rules.log_only_grows(before, after, tx))
    proved require kept_log
  }
}
