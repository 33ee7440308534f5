// One club: who is sitting out, which games have counted, and the whole roster.
import extra/data_table
import ../../src/account
import ../../src/standings { Standing }
import ./club_forms { EditClubDialog }
import ./dates
import ./game_parts { matchup }
import ./layout { Shell }
import ./parts { Crest, Jersey }
import ./penalty_parts { PenaltyGames }
import ./player_forms { NewPlayerDialog }
import ./standing_parts { AvailabilityBadge, CaseLedger, outlook }

view ClubScreen(id: Text) at "/clubs/{id}" in Shell {
  live me = await Server.account.me()
  live page = await Server.standings.club(id)
  live club = @page.club
  live suspended = @page.roster.filter(it => it.availability is not :may_play)
  var is_editing = false
  var is_adding = false

  <title>{@club.name}</title>
  <header>
    <div class="masthead">
      <Crest club={@club}/>
      <hgroup>
        <h1>{@club.name}</h1>
        if @page.next_game is some(game) {
          <p>
            "Next: "
            <a href="/games/{game.id}">"{matchup(game)}, {dates.day_and_time(game.slot)}"</a>
          </p>
        } else {
          <p>"No games are coming up."</p>
        }
      </hgroup>
    </div>
    if @me.duties.has(:keep_rosters) {
      <button on.click={@is_editing = true}>"Edit club"</button>
    }
  </header>
  <section>
    <h2>"Suspensions"</h2>
    if @suspended.is_empty() { <p class="empty">"Nobody is sitting out."</p> }
    for standing in @suspended.sorted_by(it => Int(it.availability)) key standing.player.id {
      <SuspendedPlayer standing={standing}/>
    }
  </section>
  <section>
    <header>
      <h2>"Roster"</h2>
      if @me.duties.has(:keep_rosters) {
        <button on.click={@is_adding = true}>"Add players"</button>
      }
    </header>
    <Roster roster={@page.roster}/>
  </section>
  if @is_adding {
    <NewPlayerDialog club_id={id} on.close={@is_adding = false}/>
  }
  if @is_editing {
    <EditClubDialog club={@club} on.close={@is_editing = false}/>
  }
}

view SuspendedPlayer(standing: Standing) {
  <article class="card stack suspended">
    <header class="player-label">
      <Jersey player={standing.player}/>
      <div class="two-lines">
        <h3><a href="/players/{standing.player.id}">{standing.player.name}</a></h3>
        <span class="outlook">{outlook(standing)}</span>
      </div>
      <AvailabilityBadge availability={standing.availability}/>
    </header>
    for ledger in standing.ledgers.filter(it => it.case.progress.left > 0) key ledger.case.number {
      <CaseLedger ledger={ledger}/>
    }
    for ledger in standing.penalty_ledgers.filter(it => it.penalty.status is :open)
        key ledger.penalty.number {
      <PenaltyGames ledger={ledger}/>
    }
  </article>
}

view Roster(roster: List<Standing>) {
  live columns = [
    data_table.column("player.number", "No.", width: 72),
    data_table.column("player.name", "Player"),
    data_table.column("availability", "Status"),
  ]

  // There are only a hundred jersey numbers, so a roster fits on one page.
  var query = data_table.Query { page_size: 100 }
  live table =
    data_table.table(roster, it => it.player.id, @columns, @query, on.query: @query = value)

  <data_table.Table
    table={@table}
    label="Roster"
    empty="This club has no players yet."
    cards={false}
  >
    view cell(standing, field) {
      match field {
        "player.number" => "{standing.player.number}"
        "player.name" => <a class="row-link" href="/players/{standing.player.id}">
          {standing.player.name}
        </a>
        else => <AvailabilityBadge availability={standing.availability}/>
      }
    }
  </data_table.Table>
}
