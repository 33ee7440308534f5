// What has become of a match penalty, and which games were sat out for it.
import locale
import ../../src/games { ShownGame }
import ../../src/penalties { PenaltyLedger, PenaltyStatus, PenaltySummary }
import ./case_parts { games_text }
import ./dates
import ./game_parts { matchup }

pub view PenaltyBadge(status: PenaltyStatus) {
  match status {
    :open => <span class="badge danger">"Open"</span>
    :suspended => <span class="badge primary">"Suspended"</span>
    :dismissed => <span class="badge">"Dismissed"</span>
    :withdrawn => <span class="badge">"Withdrawn"</span>
  }
}

pub fn sat_out_text(penalty: PenaltySummary) -> Text {
  "{games_text(penalty.games_sat_out)} sat out"
}

pub view PenaltyLink(penalty: PenaltySummary) {
  <div class="two-lines">
    <a href="/penalties/{penalty.number}">{penalty.offence}</a>
    <small class="muted">
      "Penalty {penalty.number} · {locale.date(penalty.reported_on)}"
      if penalty.case_number is some(number) { " · Now case {number}" }
    </small>
  </div>
}

pub view PenaltyGames(ledger: PenaltyLedger) {
  <div class="case-ledger">
    <header>
      <PenaltyLink penalty={ledger.penalty}/>
      <div class="row">
        <span class="count">{sat_out_text(ledger.penalty)}</span>
        <PenaltyBadge status={ledger.penalty.status}/>
      </div>
    </header>
    <SatOutList sat_out={ledger.sat_out}/>
  </div>
}

pub view SatOutList(sat_out: List<ShownGame>) {
  if sat_out.is_empty() { <p class="muted">"No games have gone to this penalty."</p> }
  <ol class="ledger sat-out">
    for i, game in sat_out {
      <li>
        <span class="mark" aria-hidden="true">"{i + 1}"</span>
        <div class="two-lines">
          <a href="/games/{game.id}">{matchup(game)}</a>
          <small class="muted">{dates.day_and_time(game.slot)}</small>
        </div>
        <span class="verdict">"Sat out"</span>
      </li>
    }
  </ol>
}
