// What has become of a match penalty, and which games were sat out for it.
import icons { Icon }
import locale
import ../../src/games { ShownGame }
import ../../src/penalties { PenaltyLedger, PenaltyStatus, PenaltySummary }
import ./discipline_parts { LedgerRow, games_text }

pub view PenaltyBadge(status: PenaltyStatus) {
  match status {
    :open => <span class="badge danger">"Open"</span>
    :suspended => <span class="badge primary">"Suspended"</span>
    :dismissed => <span class="badge">"Dismissed"</span>
    :withdrawn => <span class="badge">"Withdrawn"</span>
  }
}

pub fn sat_out_text(penalty: PenaltySummary) -> Text {
  "{games_text(penalty.games_sat_out)} sat out"
}

pub view PenaltyLink(penalty: PenaltySummary) {
  <div class="two-lines">
    <a href="/penalties/{penalty.number}">{penalty.offence}</a>
    <small class="muted">
      "Penalty {penalty.number} · {locale.date(penalty.reported_on)}"
      if penalty.case_number is some(number) { " · Now case {number}" }
    </small>
  </div>
}

pub view PenaltyGames(ledger: PenaltyLedger) {
  <div class="case-ledger">
    <header>
      <PenaltyLink penalty={ledger.penalty}/>
      <div class="row">
        <span class="count">{sat_out_text(ledger.penalty)}</span>
        <PenaltyBadge status={ledger.penalty.status}/>
      </div>
    </header>
    <SatOutList ledger={ledger}/>
  </div>
}

// `place` is the game's among those that were sat out, and a noted game has none.
data Line { game: ShownGame, place: Int? }

fn lines_of(ledger: PenaltyLedger) -> List<Line> {
  var lines = ledger.noted.map(game => Line { game, place: none })
  for i, game in ledger.sat_out { lines.push(Line { game, place: i + 1 }) }
  lines.sorted_by(line => (line.game.slot.date, line.game.slot.time))
}

pub view SatOutList(ledger: PenaltyLedger) {
  if ledger.sat_out.is_empty() { <p class="muted">"No games have gone to this penalty."</p> }
  <ol class="ledger sat-out">
    for line in lines_of(ledger) key line.game.id {
      <LedgerRow
        game={line.game}
        verdict={if line.place is none { "Took the floor" } else { "Sat out" }}
      >
        if line.place is some(place) { "{place}" } else { <Icon name={icons.x}/> }
      </LedgerRow>
    }
  </ol>
}
