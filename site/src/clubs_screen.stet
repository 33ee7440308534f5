// Every club in the league.
import icons { Icon }
import ../../src/account
import ../../src/standings { ClubSummary }
import ./club_forms { NewClubDialog }
import ./layout { Shell }
import ./parts { Crest }

view ClubsScreen() at "/clubs" in Shell {
  live me = await Server.account.me()
  live all_clubs = await Server.standings.league()
  var is_adding = false

  <title>"Clubs"</title>
  <header>
    <h1>"Clubs"</h1>
    if @me.duties.has(:keep_rosters) {
      <button class="primary" on.click={@is_adding = true}>
        <Icon name={icons.plus}/>"Add club"
      </button>
    }
  </header>
  if @all_clubs.is_empty() { <p class="empty">"The league has no clubs yet."</p> }
  <ul class="tiles">
    for summary in @all_clubs key summary.club.id { <ClubTile summary={summary}/> }
  </ul>
  if @is_adding { <NewClubDialog on.close={@is_adding = false}/> }
}

view ClubTile(summary: ClubSummary) {
  live club = summary.club

  <li class="card stack">
    <div class="masthead">
      <Crest club={@club}/>
      <div class="two-lines">
        <h2><a href="/clubs/{@club.id}">{@club.name}</a></h2>
        <small class="muted">{@club.arena}</small>
      </div>
    </div>
    <div class="row">
      if summary.is_mine { <span class="badge primary">"Your club"</span> }
      if summary.sitting_out > 0 {
        <span class="badge danger">"{summary.sitting_out} sitting out"</span>
      } else {
        <span class="status success">"Nobody out"</span>
      }
      if summary.on_appeal > 0 {
        <span class="badge warning">"{summary.on_appeal} on appeal"</span>
      }
      <small class="muted end">{summary.players.with_noun("player", "players")}</small>
    </div>
  </li>
}
