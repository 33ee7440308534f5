// Appealing a suspension, which pauses it, and ending the appeal.
import calls { Seen }
import server/backend { Tx, User }
import ./access
import ./account
import ./case_file
import ./cases
import ./cases { CaseVersion }
import ./discipline { Appeal, Case, Ending, Length, Outcome, Statement }
import ./league { Stamp }
import ./log
import ./players
import ./record
import ./state { State, database }

export mutation file(edit db: State, edit tx: Tx, seen: Seen<CaseVersion>, grounds: Statement) {
  claim if succeeds {
    db.cases.row(seen.value.number)?.stage() is some(:under_appeal)
  }

  (number, case) = (seen.value.number, cases.to_act_on(db, tx, seen, :appeal))
  if record.of(db, case.ruling.player).progress(number).left == 0 {
    fail calls.invalid("This suspension has been served, so there's nothing left to appeal.")
  }

  appeal = Appeal { filed: Stamp.of(tx), club: players.saved(db, case.ruling.player).club }
  db.cases.put(number, Case { ..case, review: :appealed(appeal) })
  case_file.add(edit db, number, :grounds, grounds)
  log.record(edit db, edit tx, "appealed {cases.describe(db, number)}")
}

export mutation withdraw(edit db: State, edit tx: Tx, seen: Seen<CaseVersion>) {
  claim if succeeds { outcome_of(db, seen.value.number) is some(:withdrawn) }

  (number, case) = (seen.value.number, cases.to_act_on(db, tx, seen, :withdraw))
  db.cases.put(number, ended(case, Stamp.of(tx), :withdrawn))
  log.record(edit db, edit tx, "withdrew the appeal of {cases.describe(db, number)}")
}

pub type Decision = uphold | reduce(Length) | overturn

export mutation decide(
  edit db: State,
  edit tx: Tx,
  seen: Seen<CaseVersion>,
  decision: Decision,
  reasons: Statement,
) {
  claim if succeeds {
    match (decision, outcome_of(db, seen.value.number)) {
      (:uphold, some(:upheld)) | (:overturn, some(:overturned)) => true
      (:reduce(asked), some(:reduced(saved))) => saved == asked
      else => false
    }
  }

  (number, case) = (seen.value.number, cases.to_act_on(db, tx, seen, :decide))
  if decision is :reduce(length) and length >= case.ruling.length {
    fail calls.invalid(
      "A reduced suspension has to be shorter than the {case.ruling.length} given."
    )
  }

  (outcome, verb): (Outcome, Text) = match decision {
    :uphold => (:upheld, "upheld")
    :reduce(length) => (:reduced(length), "reduced")
    :overturn => (:overturned, "overturned")
  }

  db.cases.put(number, ended(case, Stamp.of(tx), outcome))
  case_file.add(edit db, number, :reasons, reasons)
  log.record(edit db, edit tx, "{verb} {cases.describe(db, number)}")
}

fn ended(case: Case, made: Stamp, outcome: Outcome) -> Case {
  :appealed(appeal) = case.review else panic("access only lets an open appeal end")
  Case { ..case, review: :appealed(Appeal { ..appeal, ending: Ending { made, outcome } }) }
}

spec fn outcome_of(db: State, number: Int) -> Outcome? {
  some(:appealed(appeal)) = db.cases.row(number)?.review else return none
  appeal.ending?.outcome
}

// The names of the commissioners who could hear this case's open appeal.
export query panel(_user: User, number: Int) -> List<Text> {
  db = database.state()
  case = cases.saved(db, number)
  account.names_of_active(db, (id, rank) => access.could_hear(db, id, rank, case))
}

// The numbers of the cases whose appeals this user could decide.
export query mine_to_hear(user: User, db: State) -> List<Int> {
  waiting = db.cases.all().to_list()
  waiting.filter(((_, case)) => access.could_hear(db, user.id, user.role, case)).map(it => it.0)
}
