// One case: its count, game by game, and its history.
import icons { Icon }
import locale
import ../../src/appeals
import ../../src/cases { CaseDetails }
import ./case_actions { CaseButtons }
import ./case_parts { Beads, LedgerList, StatusBadge, length_text }
import ./discipline_parts { EventItem, IncidentItem, PanelNotice }
import ./layout { Shell }
import ./parts { Jersey, club_text }

view CaseScreen(number: Int) at "/cases/{number}" in Shell {
  live details = await Server.cases.one(number)
  live case = @details.ledger.case

  <title>"Case {number}"</title>
  <header>
    <div class="masthead">
      <Jersey player={@case.player}/>
      <hgroup>
        <h1>{@case.offence}</h1>
        <p class="eyebrow">
          <a href="/players/{@case.player.id}">{@case.player.name}</a>
          "{club_text(@case.player)} · Case {number}"
          if @details.origin is some(origin) {
            <a href="/penalties/{origin.number}">"From penalty {origin.number}"</a>
          }
          <StatusBadge status={@case.progress.status}/>
        </p>
      </hgroup>
    </div>
    <CaseButtons details={@details}/>
  </header>
  if @details.version.stage is :under_appeal {
    <AppealNotice number={number} recusal={@details.recusal}/>
  }
  <dl class="stats">
    <div><dt>"Suspension"</dt><dd>{length_text(@case)}</dd></div>
    <div><dt>"Served"</dt><dd>"{@case.progress.served}"<Beads progress={@case.progress}/></dd></div>
    <div><dt>"Left"</dt><dd>"{@case.progress.left}"</dd></div>
  </dl>
  <div class="columns">
    <section class="wide">
      <h2>"Game by game"</h2>
      <LedgerList lines={@details.ledger.lines}/>
    </section>
    <section>
      <h2>"History"</h2>
      <History details={@details}/>
    </section>
  </div>
}

view AppealNotice(number: Int, recusal: Text?) {
  live panel = Server.appeals.panel(number)

  <PanelNotice
    tone="warning"
    heading="This suspension is paused until the appeal is decided."
    recusal={recusal}
    panel={@panel}
    lead_in="It can be heard by"
    if_nobody="No commissioner is free to hear it. Ask the league's admin to appoint one."
  />
}

view History(details: CaseDetails) {
  <ol class="history">
    <IncidentItem incident={details.incident}/>
    if details.origin is some(origin) { <EventItem event={origin.reported}/> }
    for i, event in details.events key i { <EventItem event={event}/> }
  </ol>
  <p class="muted fine-print">
    "Commissioners who belong to {locale.list(details.clubs_involved, :disjunction)} can't decide this case."
  </p>
  <p class="muted fine-print">
    <Icon name={icons.lock}/>
    " What's written in the case is only for the player's coach and the commissioners who have no conflict."
    if details.origin is not none { " The referee can read their own account." }
  </p>
}
