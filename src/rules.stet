// The rules that every change to a person or the log has to keep, and what all of the rules share.
// `State.rules` names these, and rules.tests breaks each.
import server/saved_state { Tx }
import ./league { Game, Stamp, Ties }
import ./roles { Role }
import ./state { State }

pub fn admins_name_others(before: State, after: State, tx: Tx) -> Bool {
  after.names.all_changes(before.names, (id, _, _) => id == tx.user_id or is_admin(tx))
}

pub fn admins_keep_ties(before: State, after: State, tx: Tx) -> Bool {
  after.ties.all_changes(before.ties, (_, _, _) => is_admin(tx))
}

// These are what the counts and the conflicts rest on, so the log has to show who changed them.
pub fn changes_are_logged(before: State, after: State) -> Bool {
  is_unchanged = after.cases.all_changes(before.cases, (_, was, case) => was == case)
    and after.penalties.all_changes(before.penalties, (_, was, penalty) => was == penalty)
    and after.games.all_changes(before.games, (_, was, game) => was == game)
    and after.notes.all_changes(before.notes, (_, was, note) => was == note)
    and after.players.all_changes(before.players, (_, was, player) => was == player)
    and after.ties.all_changes(before.ties, (_, was, ties) => was == ties)

  is_unchanged or after.log.size() > before.log.size()
}

pub fn log_only_grows(before: State, after: State, tx: Tx) -> Bool {
  after.log.all_changes(before.log, (_, old_entry, new_entry) => {
    old_entry is none and new_entry is some(entry) and is_true_stamp(entry.made, tx)
  })
}

// ## What all of the rules share

pub fn is_commissioner(tx: Tx) -> Bool { tx.role == Role.commissioner.rank() }
pub fn is_admin(tx: Tx) -> Bool { tx.role == Role.admin.rank() }

// Nobody can act in another's name, or at another time.
pub fn is_true_stamp(stamp: Stamp, tx: Tx) -> Bool { stamp.by == tx.user_id and stamp.at == tx.now }

pub fn is_tied_to(ties: Ties, club: Text) -> Bool {
  ties.coaches == club or ties.belongs_to.has(club)
}

pub fn is_same_fixture(was: Game, game: Game?) -> Bool {
  game is some(kept)
    and kept.starts == was.starts
    and kept.home == was.home
    and kept.away == was.away
}
