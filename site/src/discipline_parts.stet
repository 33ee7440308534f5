// What a case and a match penalty both show. case_parts.stet and penalty_parts.stet have the rest.
import locale
import ../../src/case_file { Event, Step }
import ../../src/games { ShownGame }
import ./dates
import ./game_parts { matchup }

pub fn games_text(count: Int) -> Text { count.with_noun("game", "games") }

// Says that something is waiting for a commissioner, and who could decide it. `panel` has their
// names once the server has answered, and they follow `lead_in`.
pub view PanelNotice(
  tone: Literal,
  heading: Str,
  recusal: Text?,
  panel: List<Text>?,
  lead_in: Str,
  if_nobody: Str,
) {
  <div class="alert {tone} notice">
    <p><strong>{heading}</strong></p>
    if recusal is some(reason) { <p>{reason}</p> }
    if panel is some(names) {
      if names.is_empty() {
        <p>{if_nobody}</p>
      } else {
        <p>"{lead_in} {locale.list(names, :disjunction)}."</p>
      }
    }
  </div>
}

// One game in a ledger. The children go in the circle before it.
pub view LedgerRow(game: ShownGame, verdict: Str, children: view(), is_counted: Bool = false) {
  <li class.counted={is_counted}>
    <span class="mark" aria-hidden="true">children()</span>
    <div class="two-lines">
      <a href="/games/{game.id}">{matchup(game)}</a>
      <small class="muted">{dates.day_and_time(game.slot)}</small>
    </div>
    <span class="verdict">{verdict}</span>
  </li>
}

// The first item of a history.
pub view IncidentItem(incident: ShownGame?) {
  <li>
    if incident is some(game) {
      <span>"It happened in " <a href="/games/{game.id}">{matchup(game)}</a></span>
      <small class="muted">{dates.day_and_time(game.slot)}</small>
    } else {
      "It happened away from a game."
    }
  </li>
}

pub view EventItem(event: Event) {
  <li>
    <p><strong>{event.name}</strong>" {deed(event.step)}"</p>
    <small class="muted">{dates.date_and_time(event.at)}</small>
    if event.writing is some(writing) { <blockquote>{writing}</blockquote> }
  </li>
}

fn deed(step: Step) -> Text {
  match step {
    :ruled(length) => "gave a suspension of {games_text(length)}"
    :rescinded => "rescinded the suspension"
    :appealed => "appealed, which paused the suspension"
    :ended(:withdrawn) => "withdrew the appeal"
    :ended(:upheld) => "upheld the suspension"
    :ended(:reduced(length)) => "reduced the suspension to {games_text(length)}"
    :ended(:overturned) => "overturned the suspension"
    :reported => "reported a match penalty"
    :closed(:suspended(_)) => "gave a suspension for it"
    :closed(:dismissed) => "dismissed the penalty"
    :closed(:withdrawn) => "withdrew the penalty"
  }
}

// A field for a paper in a case's file, or a penalty's.
pub view Writing(label: Str, readers: Str = "the player's coach", ...textarea) {
  <div>
    <label>{label} <textarea rows="4" ...></textarea></label>
    <small class="muted">
      "Only {readers} and the commissioners with no conflict can read this."
    </small>
  </div>
}
