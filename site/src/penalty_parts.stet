// What has become of a match penalty, and which games were sat out for it.
import ../../src/games { ShownGame }
import ../../src/penalties { PenaltyStatus }
import ./dates
import ./game_parts { matchup }

pub view PenaltyBadge(status: PenaltyStatus) {
  match status {
    :open => <span class="badge danger">"Open"</span>
    :suspended => <span class="badge primary">"Suspended"</span>
    :dismissed => <span class="badge">"Dismissed"</span>
    :withdrawn => <span class="badge">"Withdrawn"</span>
  }
}

pub view SatOutList(sat_out: List<ShownGame>) {
  if sat_out.is_empty() { <p class="muted">"No games have gone to this penalty."</p> }
  <ol class="ledger sat-out">
    for i, game in sat_out {
      <li>
        <span class="mark" aria-hidden="true">"{i + 1}"</span>
        <div class="two-lines">
          <a href="/games/{game.id}">{matchup(game)}</a>
          <small class="muted">{dates.day_and_time(game.slot)}</small>
        </div>
        <span class="verdict">"Sat out"</span>
      </li>
    }
  </ol>
}
