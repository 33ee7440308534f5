// How far along a suspension is, and which games have counted.
import icons { Icon }
import ../../src/cases { CaseSummary, LedgerLine }
import ../../src/record { Progress, Status, Verdict }
import ./discipline_parts { LedgerRow, games_text }

pub view StatusBadge(status: Status) {
  match status {
    :serving => <span class="badge danger">"Serving"</span>
    :waiting => <span class="badge danger">"Next to serve"</span>
    :under_appeal => <span class="badge warning">"Under appeal"</span>
    :served => <span class="badge success">"Served"</span>
    :overturned => <span class="badge">"Overturned"</span>
    :rescinded => <span class="badge">"Rescinded"</span>
  }
}

// A bead for each game, which is filled once it's served.
pub view Beads(progress: Progress) {
  <span class="beads" aria-hidden="true">
    for i in 0..progress.served + progress.left {
      <span class="bead" class.filled={i < progress.served}></span>
    }
  </span>
}

pub fn count_text(progress: Progress) -> Text {
  if progress.left == 0 { return "{progress.served} served" }
  "{progress.served} served, {progress.left} left"
}

pub view LedgerList(lines: List<LedgerLine>) {
  if lines.is_empty() { <p class="muted">"No games have counted."</p> }
  <ol class="ledger">
    for line in lines key line.game.id {
      <LedgerRow
        game={line.game}
        verdict={explanation(line)}
        is_counted={line.verdict is :counted(_)}
      >
        <VerdictMark verdict={line.verdict}/>
      </LedgerRow>
    }
  </ol>
}

view VerdictMark(verdict: Verdict) {
  match verdict {
    :counted(place) => "{place}"
    :will_count => <Icon name={icons.clock}/>
    :postponed => <Icon name={icons.calendar_x}/>
    :during_appeal => <Icon name={icons.pause}/>
    :other_case(_) => <Icon name={icons.corner_up_right}/>
    :surplus => <Icon name={icons.minus}/>
    :took_floor | :noted_on(_) => <Icon name={icons.x}/>
  }
}

fn explanation(line: LedgerLine) -> Text {
  is_played = line.game.status is :played
  match line.verdict {
    :counted(_) => "Counted"
    :will_count if line.game.has_begun => "Counts once it's marked as played"
    :will_count => "Will count if it's played"
    :postponed => "Didn't count: postponed"
    :during_appeal => "Didn't count: during the appeal"
    :other_case(number) if is_played => "Served case {number} instead"
    :other_case(number) => "Will serve case {number} instead"
    :surplus => "Sat out but not counted"
    :took_floor => "Took the floor"
    :noted_on(number) => "Didn't count: would have served case {number}"
  }
}

// As in "3 games", or "3 games, reduced to 1".
pub fn length_text(case: CaseSummary) -> Text {
  given = games_text(case.games_given)
  is_reduced = 0 < case.progress.length < case.games_given
  if is_reduced { "{given}, reduced to {case.progress.length}" } else { given }
}
