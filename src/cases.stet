// Cases, as people read them. rulings.stet and appeals.stet change them.
import calls { Seen }
import server/backend { Tx }
import ./access
import ./access { CaseAction }
import ./discipline { Case, Stage }
import ./players
import ./state { State }

// What someone saw when they chose to act on a case. A case never goes back to an earlier stage.
pub data CaseVersion { key number: Int, stage: Stage }

pub fn saved(db: State, number: Int) -> Case {
  db.cases.get(number) else fail calls.not_found("There's no such case.")
}

// Returns the case if it's as its reader saw it, and they may do this to it.
pub fn to_act_on(db: State, tx: Tx, seen: Seen<CaseVersion>, action: CaseAction) -> Case {
  (number, case) = (seen.value.number, saved(db, seen.value.number))
  access.check(db, access.author(tx), case, action)
  seen.check_unchanged(CaseVersion { number, stage: case.stage() })
  case
}

// For the log, as in "Eli's suspension (case 4)".
pub fn describe(db: State, number: Int) -> Text {
  "{players.saved(db, saved(db, number).ruling.player).name}'s suspension (case {number})"
}
