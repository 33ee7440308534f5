// Proves that what people write in a case or a penalty is saved in its file and nowhere else, such
// as the log, which every member reads. Nothing calls this code.
import calls { Seen }
import server/backend { Tx }
import ./appeals
import ./appeals { Decision }
import ./cases { CaseVersion }
import ./discipline { Length, Offence, Statement }
import ./penalties { PenaltyVersion }
import ./reporting
import ./reporting { ReportDetails }
import ./rulings
import ./rulings { Accused, RulingDetails }
import ./state { State }

// Every mutation that takes a paper, with its other arguments. Add a case for each new one.
pub type Step =
  | suspend(Seen<Accused>, RulingDetails)
  | rescind(Seen<CaseVersion>)
  | appeal(Seen<CaseVersion>)
  | decide(Seen<CaseVersion>, Decision)
  | report(Text, ReportDetails)
  | dismiss(Seen<PenaltyVersion>)
  | suspend_for_penalty(Seen<PenaltyVersion>, Offence, Length)

// Returns whether it was accepted.
fn take_step(edit db: State, edit tx: Tx, step: Step, text: Statement) -> Bool {
  match step {
    :suspend(seen, details) => {
      _ = rulings.suspend(edit db, edit tx, seen, RulingDetails { ..details, report: text })
    }
    :rescind(seen) => rulings.rescind(edit db, edit tx, seen, text)
    :appeal(seen) => appeals.file(edit db, edit tx, seen, text)
    :decide(seen, decision) => appeals.decide(edit db, edit tx, seen, decision, text)
    :report(player_id, details) => {
      _ = reporting.report(edit db, edit tx, player_id, ReportDetails { ..details, account: text })
    }
    :dismiss(seen) => rulings.dismiss(edit db, edit tx, seen, text)
    :suspend_for_penalty(seen, offence, length) => {
      _ = rulings.suspend_for_penalty(edit db, edit tx, seen, offence, length, text)
    }
  } catch _ {
    return false
  }

  true
}

// Taking a step with other words makes no difference to any table but the two that hold papers.
pub fn writing_stays_in_file(
  edit db: State,
  edit tx: Tx,
  step: Step,
  text: Statement,
  other_text: Statement,
) -> ProofOnly<Bool> fails nothing {
  claim result

  var other = copy db, other_tx = copy tx
  is_accepted = take_step(edit db, edit tx, step, text)

  // allow(lost-edit): this run is only for comparing.
  is_other_accepted = take_step(edit other, edit other_tx, step, other_text)
  other.papers = copy db.papers
  other.penalty_papers = copy db.penalty_papers
  proof_only(is_accepted == is_other_accepted and identical(db, other))
}
