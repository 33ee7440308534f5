// Whether a player may play, and what they have left to serve.
import locale
import ../../src/cases { Ledger }
import ../../src/record { Availability }
import ../../src/standings { Standing }
import ./case_parts { Beads, LedgerList, StatusBadge, count_text, length_text }
import ./dates
import ./discipline_parts { games_text }

pub view AvailabilityBadge(availability: Availability) {
  match availability {
    :awaits_ruling => <span class="badge danger">"Out until a ruling"</span>
    :sitting_out => <span class="badge danger">"Sitting out"</span>
    :on_appeal => <span class="badge warning">"May play on appeal"</span>
    :may_play => <span class="status success">"May play"</span>
  }
}

pub fn outlook(standing: Standing) -> Text {
  to_sit = "{games_text(standing.games_to_sit)} left to sit out."
  match (standing.availability, standing.back_for) {
    (:awaits_ruling, _) if standing.games_to_sit == 0 =>
      "A match penalty is waiting for a commissioner."
    (:awaits_ruling, _) => "{to_sit} A match penalty is also waiting for a commissioner."
    (:may_play, _) => "No suspension is in force."
    (:on_appeal, _) => "Free to play until the appeal is decided."
    (:sitting_out, _) if standing.games_to_sit == 0 and not standing.penalty_ledgers.is_empty() =>
      "Out for the rest of this game, which began before they were cleared."
    (:sitting_out, _) if standing.games_to_sit == 0 =>
      "Out for the rest of this game, which began while they were suspended."
    (:sitting_out, none) => "{to_sit} Their first game back isn't scheduled yet."
    (:sitting_out, some(game)) =>
      "{to_sit} Back on {dates.short_day(game.slot.date)}, if the schedule holds."
  }
}

pub view CaseLedger(ledger: Ledger) {
  live case = ledger.case

  <div class="case-ledger">
    <header>
      <div class="two-lines">
        <a href="/cases/{@case.number}">{@case.offence}</a>
        <small class="muted">
          "Case {@case.number} · {locale.date(@case.ruled_on)} · {length_text(@case)}"
        </small>
      </div>
      <div class="row">
        <Beads progress={@case.progress}/>
        <span class="count">{count_text(@case.progress)}</span>
        <StatusBadge status={@case.progress.status}/>
      </div>
    </header>
    <LedgerList lines={ledger.lines}/>
  </div>
}
