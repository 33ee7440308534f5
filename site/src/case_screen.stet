// One case: its count, game by game, and its history.
import icons { Icon }
import locale
import ../../src/appeals
import ../../src/case_file { Event, Step }
import ../../src/cases { CaseDetails }
import ./case_actions { CaseButtons }
import ./case_parts { Beads, LedgerList, StatusBadge, games_text, length_text }
import ./dates
import ./game_parts { matchup }
import ./layout { Shell }
import ./parts { Jersey, club_text }

view CaseScreen(number: Int) at "/cases/{number}" in Shell {
  live details = await Server.cases.one(number)
  live case = @details.ledger.case

  <title>"Case {number}"</title>
  <header>
    <div class="masthead">
      <Jersey player={@case.player}/>
      <hgroup>
        <h1>{@case.offence}</h1>
        <p class="eyebrow">
          <a href="/players/{@case.player.id}">{@case.player.name}</a>
          "{club_text(@case.player)} · Case {number}"
          if @details.origin is some(origin) {
            <a href="/penalties/{origin.number}">"From penalty {origin.number}"</a>
          }
          <StatusBadge status={@case.progress.status}/>
        </p>
      </hgroup>
    </div>
    <CaseButtons details={@details}/>
  </header>
  if @details.version.stage is :under_appeal {
    <AppealNotice number={number} recusal={@details.recusal}/>
  }
  <dl class="stats">
    <div><dt>"Suspension"</dt><dd>{length_text(@case)}</dd></div>
    <div><dt>"Served"</dt><dd>"{@case.progress.served}"<Beads progress={@case.progress}/></dd></div>
    <div><dt>"Left"</dt><dd>"{@case.progress.left}"</dd></div>
  </dl>
  <div class="columns">
    <section class="wide">
      <h2>"Game by game"</h2>
      <LedgerList lines={@details.ledger.lines}/>
    </section>
    <section>
      <h2>"History"</h2>
      <History details={@details}/>
    </section>
  </div>
}

view AppealNotice(number: Int, recusal: Text?) {
  live panel = Server.appeals.panel(number)

  <div class="alert warning notice">
    <p><strong>"This suspension is paused until the appeal is decided."</strong></p>
    if recusal is some(reason) { <p>{reason}</p> }
    if @panel is some(names) {
      if names.is_empty() {
        <p>"No commissioner is free to hear it. Ask the league's admin to appoint one."</p>
      } else {
        <p>"It can be heard by {locale.list(names, :disjunction)}."</p>
      }
    }
  </div>
}

view History(details: CaseDetails) {
  <ol class="history">
    <li>
      if details.incident is some(game) {
        <span>"It happened in " <a href="/games/{game.id}">{matchup(game)}</a></span>
        <small class="muted">{dates.day_and_time(game.slot)}</small>
      } else {
        "It happened away from a game."
      }
    </li>
    if details.origin is some(origin) { <EventItem event={origin.reported}/> }
    for i, event in details.events key i { <EventItem event={event}/> }
  </ol>
  <p class="muted fine-print">
    "Commissioners who belong to {locale.list(details.clubs_involved, :disjunction)} can't decide this case."
  </p>
  <p class="muted fine-print">
    <Icon name={icons.lock}/>
    " What's written in the case is only for the player's coach and the commissioners who have no conflict."
    if details.origin is not none { " The referee can read their own account." }
  </p>
}

pub view EventItem(event: Event) {
  <li>
    <p><strong>{event.name}</strong>" {deed(event.step)}"</p>
    <small class="muted">{dates.date_and_time(event.at)}</small>
    if event.writing is some(writing) { <blockquote>{writing}</blockquote> }
  </li>
}

fn deed(step: Step) -> Text {
  match step {
    :ruled(length) => "gave a suspension of {games_text(length)}"
    :rescinded => "rescinded the suspension"
    :appealed => "appealed, which paused the suspension"
    :ended(:withdrawn) => "withdrew the appeal"
    :ended(:upheld) => "upheld the suspension"
    :ended(:reduced(length)) => "reduced the suspension to {games_text(length)}"
    :ended(:overturned) => "overturned the suspension"
    :reported => "reported a match penalty"
    :closed(:suspended(_)) => "gave a suspension for it"
    :closed(:dismissed) => "dismissed the penalty"
    :closed(:withdrawn) => "withdrew the penalty"
  }
}
