// What has happened in a case or a penalty, and what people wrote at each step. The writing is
// private, and only access.stet can look inside it.
import server/private_rows { Private }
import ./access
import ./access { Actor }
import ./account
import ./discipline { Case, Disposal, Outcome, Paper, Penalty }
import ./league { Stamp }
import ./state { State }

pub fn add(edit db: State, number: Int, paper: Paper, text: Str) {
  if text.is_blank() { return }
  db.papers.insert((number, paper.name), Private("{number}", Text(text)))
}

pub fn add_to_penalty(edit db: State, number: Int, paper: Paper, text: Str) {
  db.penalty_papers.insert((number, paper.name), Private("penalty {number}", Text(text)))
}

pub type Step = ruled(Int) | rescinded | appealed | ended(Outcome) | reported | closed(Disposal)

// `writing` is none if there isn't any, or if it's not for this reader.
pub data Event { step: Step, name: Text, at: Moment, writing: Text? }

// Oldest first.
pub fn events(db: State, reader: Actor, number: Int, case: Case) -> List<Event> {
  steps(case).map(((step, stamp, paper)) => Event {
    step,
    name: account.name_of(db, stamp.by),
    at: stamp.at,
    writing: access.read_case_paper(db, reader, number, paper),
  })
}

fn steps(case: Case) -> List<(Step, Stamp, Paper)> {
  var found: List<(Step, Stamp, Paper)> = [(:ruled(case.ruling.length), case.ruling.made, :report)]
  match case.review {
    :unchallenged => {}
    :rescinded(stamp) => found.push((:rescinded, stamp, :reasons))
    :appealed(appeal) => {
      found.push((:appealed, appeal.filed, :grounds))
      if appeal.ending is some(ending) {
        found.push((:ended(ending.outcome), ending.made, :reasons))
      }
    }
  }

  found
}

pub fn report_event(db: State, reader: Actor, number: Int, penalty: Penalty) -> Event {
  Event {
    step: :reported,
    name: account.name_of(db, penalty.report.made.by),
    at: penalty.report.made.at,
    writing: access.read_penalty_paper(db, reader, number, :report),
  }
}

pub fn closing_event(db: State, reader: Actor, number: Int, penalty: Penalty) -> Event? {
  closing = try penalty.closing
  Event {
    step: :closed(closing.disposal),
    name: account.name_of(db, closing.made.by),
    at: closing.made.at,
    writing: access.read_penalty_paper(db, reader, number, :reasons),
  }
}
