// One player: whether they may play, and every case of theirs.
import calls
import widgets/dialog
import widgets/menus
import ../../src/account
import ../../src/players { ShownPlayer }
import ../../src/standings { Standing }
import ./layout { Shell }
import ./parts { Jersey, MoreMenu, club_text }
import ./penalty_parts { PenaltyGames }
import ./player_forms { EditPlayerDialog, MovePlayerDialog }
import ./standing_parts { CaseLedger, outlook }

view PlayerScreen(id: Text) at "/players/{id}" in Shell {
  live me = await Server.account.me()
  live page = await Server.standings.player(id)
  live player = @page.standing.player

  <title>{@player.name}</title>
  <header>
    <div class="masthead">
      <Jersey player={@player}/>
      <hgroup>
        <h1>{@player.name}</h1>
        <p><a href="/clubs/{@player.club.id}">{club_text(@player)}</a></p>
      </hgroup>
    </div>
    <div class="row">
      if @page.may_suspend {
        <a class="button primary" href="/players/{id}/suspend">"Suspend"</a>
      }
      if @page.may_report {
        <a class="button primary" href="/players/{id}/report">"Report a match penalty"</a>
      }
      if @me.duties.has(:keep_rosters) { <RosterMenu player={@player}/> }
    </div>
  </header>
  <Answer standing={@page.standing}/>
  <h2>"Record"</h2>
  if @page.standing.ledgers.is_empty() { <p class="empty">"Never suspended."</p> }
  for ledger in @page.standing.ledgers.reversed() key ledger.case.number {
    <div class="card"><CaseLedger ledger={ledger}/></div>
  }
  if not @page.standing.penalty_ledgers.is_empty() { <h2>"Match penalties"</h2> }
  for ledger in @page.standing.penalty_ledgers.reversed() key ledger.penalty.number {
    <div class="card"><PenaltyGames ledger={ledger}/></div>
  }
}

// Answers the question that brings most people here.
view Answer(standing: Standing) {
  (tone, heading): (Literal, Str) = match standing.availability {
    :awaits_ruling => ("danger", "Out until a ruling")
    :sitting_out => ("danger", "Sitting out")
    _ if standing.player.is_released => ("", "Not on a roster")
    :on_appeal => ("warning", "May play on appeal")
    :may_play => ("success", "May play")
  }

  <div class="alert notice answer {tone}"><strong>{heading}</strong><p>{outlook(standing)}</p></div>
}

type Form = details | move

view RosterMenu(player: ShownPlayer) {
  live decision = calls.deciding_on(player)
  var open_form: Form? = none

  fn release() {
    detail = "Their record stays. No game counts toward a suspension until they join a club."
    if await dialog.confirm(
      "Release {player.name}?",
      detail: detail,
      accept: "Release",
      is_destructive: true,
    ) {
      await Server.players.release(@decision.seen)
    }
  }

  <MoreMenu name="Change {player.name}">
    <menus.MenuItem on.click={@open_form = :details}>"Edit name or number"</menus.MenuItem>
    <menus.MenuItem on.click={@open_form = :move}>"Move to a club"</menus.MenuItem>
    if not player.is_released {
      <menus.MenuItem on.click={await release()}>"Release from roster"</menus.MenuItem>
    }
  </MoreMenu>
  if @open_form is some(:details) {
    <EditPlayerDialog player={player} on.close={@open_form = none}/>
  }
  if @open_form is some(:move) {
    <MovePlayerDialog player={player} seen={@decision.seen} on.close={@open_form = none}/>
  }
}
