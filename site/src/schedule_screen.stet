// The league's games.
import icons { Icon }
import locale
import extra/data_table
import widgets/tabs
import ../../src/account
import ../../src/clubs
import ../../src/games { Period, ShownGame }
import ./game_forms { NewGameDialog }
import ./game_parts { GameBadge, GameButtons, matchup }
import ./layout { Shell }
import ./parts { Crest }

table title_of(period: Period) -> Str {
  :upcoming => "Upcoming"
  :unmarked => "Not marked yet"
  :past     => "Past"
}

table when_empty(period: Period) -> Str {
  :upcoming => "No games are coming up."
  :unmarked => "Every game that has begun is marked, so the counts are up to date."
  :past     => "No games have begun yet."
}

view ScheduleScreen(edit period: Period = :upcoming) at "/schedule" in Shell {
  live me = await Server.account.me()
  live all_clubs = await Server.clubs.list()
  live listed = await Server.games.list(@period)
  live may_edit = @me.duties.has(:keep_schedule)
  var is_adding = false

  <title>"Schedule"</title>
  <header>
    <hgroup>
      <h1>"Schedule"</h1>
      <p>"A game only counts toward a suspension once it's marked as played. Times are Eastern."</p>
    </hgroup>
    if @may_edit {
      <button class="primary" on.click={@is_adding = true}>
        <Icon name={icons.plus}/>"Add game"
      </button>
    }
  </header>
  <tabs.Tabs
    id="games"
    aria-label="Games"
    items={Period.all}
    selected={@period}
    on.select={@period = value}
  >
    view label(tab) { {title_of(tab)} }
  </tabs.Tabs>
  <tabs.Panel id="games">
    <GameTable key={@period} listed={@listed} empty={when_empty(@period)} may_edit={@may_edit}/>
  </tabs.Panel>
  if @is_adding {
    <NewGameDialog all_clubs={@all_clubs} on.close={@is_adding = false}/>
  }
}

view GameTable(listed: List<ShownGame>, empty: Str, may_edit: Bool) {
  live columns = [
    data_table.column("home.name", "Game", sortable: false, also_shows: [
      "away.name", "slot.arena",
    ]),
    data_table.column("slot.date", "When"),
    data_table.column("status", "Status", filter: true),
    data_table.actions_column("Actions", width: 180),
  ]
  live table = data_table.table(listed, game => game.id, @columns)

  <data_table.DataTable table={@table} label="Games" empty={empty}>
    view cell(game, field) {
      match field {
        "home.name" => <Matchup game={game}/>
        "slot.date" => <div class="two-lines">
          {locale.date(game.slot.date)}
          <small class="muted">
            "{locale.date(game.slot.date, :weekday)}, {locale.time(game.slot.time)}"
          </small>
        </div>
        "status" => <GameBadge game={game}/>
        else => if may_edit { <GameButtons game={game}/> }
      }
    }
  </data_table.DataTable>
}

view Matchup(game: ShownGame) {
  <div class="matchup">
    <Crest club={game.away}/>
    <Crest club={game.home}/>
    <div class="two-lines">
      <a href="/games/{game.id}">{matchup(game)}</a>
      <small class="muted">{game.slot.arena}</small>
    </div>
  </div>
}
