// One match penalty: its outcome, its games and its history.
import icons { Icon }
import locale
import ../../src/penalties { PenaltyDetails }
import ./discipline_parts { EventItem, IncidentItem, PanelNotice }
import ./layout { Shell }
import ./parts { Jersey, club_text }
import ./penalty_actions { PenaltyButtons }
import ./penalty_parts { PenaltyBadge, SatOutList }

view PenaltyScreen(number: Int) at "/penalties/{number}" in Shell {
  live details = await Server.penalties.one(number)
  live penalty = @details.ledger.penalty

  <title>"Penalty {number}"</title>
  <header>
    <div class="masthead">
      <Jersey player={@penalty.player}/>
      <hgroup>
        <h1>{@penalty.offence}</h1>
        <p class="eyebrow">
          <a href="/players/{@penalty.player.id}">{@penalty.player.name}</a>
          "{club_text(@penalty.player)} · Penalty {number}"
          <PenaltyBadge status={@penalty.status}/>
        </p>
      </hgroup>
    </div>
    <PenaltyButtons details={@details}/>
  </header>
  if @penalty.status is :open {
    <OpenNotice number={number} recusal={@details.recusal}/>
  } else {
    <div class="alert notice">
      if @penalty.case_number is some(case) {
        <p>
          "This became " <a href="/cases/{case}">"case {case}"</a>
          ". Its games count toward that suspension, up to the length given."
        </p>
      } else {
        <p>"This was {@penalty.status.name}, so its games count toward no suspension."</p>
      }
    </div>
  }
  <div class="columns">
    <section class="wide">
      <h2>"Games sat out"</h2>
      <SatOutList ledger={@details.ledger}/>
    </section>
    <section>
      <h2>"History"</h2>
      <History details={@details}/>
    </section>
  </div>
}

view OpenNotice(number: Int, recusal: Text?) {
  live panel = Server.penalties.panel(number)

  <PanelNotice
    tone="danger"
    heading="Out until a ruling"
    recusal={recusal}
    panel={@panel}
    lead_in="It can be ruled on by"
    if_nobody="Nobody can rule on it. Ask the league's admin to appoint a commissioner who can."
  />
}

view History(details: PenaltyDetails) {
  <ol class="history">
    <IncidentItem incident={details.incident}/>
    <EventItem event={details.reported}/>
    if details.closed is some(event) { <EventItem event={event}/> }
  </ol>
  if details.version.is_open {
    <p class="muted fine-print">
      "Nobody who belongs to {locale.list(details.clubs_involved, :disjunction)} can end this penalty."
    </p>
  }
  <p class="muted fine-print">
    <Icon name={icons.lock}/>
    " What's written here is only for the player's coach and the commissioners who have no conflict. The referee can read their own account."
  </p>
}
