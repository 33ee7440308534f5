// A game's sheet, for the referees and the timekeeper.
import icons { Icon }
import locale
import ../../src/account
import ../../src/sheets
import ./game_parts { GameBadge, GameButtons, matchup }
import ./layout { Shell }
import ./sheet_parts { PostponedNotice, SideSummary }

view GameScreen(id: Text) at "/games/{id}" in Shell {
  live me = await Server.account.me()
  live sheet = await Server.sheets.one(id)
  live game = @sheet.game

  <title>{matchup(@game)}</title>
  <header>
    <hgroup>
      <p class="eyebrow">"Game sheet" <GameBadge game={@game}/></p>
      <h1>{matchup(@game)}</h1>
      <p>
        "{locale.date(@game.slot.date, :full)} · {locale.time(@game.slot.time)} · {@game.slot.arena}"
      </p>
    </hgroup>
    <div class="row not-on-paper">
      <button class="ghost" on.click={Window.print()}><Icon name={icons.printer}/>"Print"</button>
      if @me.duties.has(:keep_schedule) { <GameButtons game={@game}/> }
    </div>
  </header>
  if @game.status is :postponed { <PostponedNotice game={@game}/> }
  <div class="sides">
    for side in @sheet.sides key side.club.id {
      <div class="card">
        <SideSummary side={side} sheet={@sheet} may_mark={@me.duties.has(:keep_schedule)}/>
        <h4>
          if side.flagged.is_empty() {
            "Cleared to play"
          } else {
            "Everyone else is cleared to play"
          }
        </h4>
        <ul class="cleared">
          for player in side.cleared {
            <li><span>"{player.number}"</span><a href="/players/{player.id}">{player.name}</a></li>
          }
        </ul>
      </div>
    }
  </div>
}
