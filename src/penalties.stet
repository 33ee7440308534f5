// Match penalties, as people read them. reporting.stet and rulings.stet change them.
import calls { Seen }
import server/backend { Tx }
import ./access
import ./access { PenaltyAction }
import ./discipline { Penalty }
import ./players
import ./state { State }

// What someone saw when they chose to end a penalty.
pub data PenaltyVersion { key number: Int, is_open: Bool }

pub fn saved(db: State, number: Int) -> Penalty {
  db.penalties.get(number) else fail calls.not_found("There's no such penalty.")
}

// Returns the penalty if it's as its reader saw it, and they may do this to it.
pub fn to_act_on(db: State, tx: Tx, seen: Seen<PenaltyVersion>, action: PenaltyAction) -> Penalty {
  (number, penalty) = (seen.value.number, saved(db, seen.value.number))
  access.check_penalty(db, access.author(tx), penalty, action)
  seen.check_unchanged(PenaltyVersion { number, is_open: penalty.is_open() })
  penalty
}

// For the log, as in "Eli's match penalty (penalty 4)".
pub fn describe(db: State, number: Int) -> Text {
  "{players.saved(db, saved(db, number).report.player).name}'s match penalty (penalty {number})"
}
