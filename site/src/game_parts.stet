// A game's status, and a commissioner's buttons for it.
import calls
import widgets/dialog
import widgets/menus
import widgets/toasts
import ../../src/games { ShownGame }
import ../../src/league { GameStatus }
import ../../src/scheduling
import ./dates
import ./game_forms { MakeUpDialog, MoveGameDialog }
import ./parts { MoreMenu }
import ./used_up_warnings { take_back_warning }

pub fn matchup(game: ShownGame) -> Text { "{game.away.name} at {game.home.name}" }

pub fn game_name(game: ShownGame) -> Text { "{matchup(game)}, {dates.day_and_time(game.slot)}" }

pub view GameBadge(game: ShownGame) {
  match game.status {
    :played => <span class="badge success">"Played"</span>
    :postponed => <span class="badge">"Postponed"</span>
    :scheduled if game.has_begun => <span class="badge warning">"Not marked yet"</span>
    :scheduled => <span class="badge primary">
      if game.is_make_up { "Make-up" } else { "Scheduled" }
    </span>
  }
}

type Form = move | make_up

pub view GameButtons(game: ShownGame) {
  live decision = calls.deciding_on(game.version)
  live name = game_name(game)
  var open_form: Form? = none

  fn mark(status: GameStatus, warned: List<(Text, Text)> = []) {
    notice = "{matchup(game)} is marked as {status.name}."
    await Server.scheduling.mark(@decision.seen, status, warned)
    toasts.show(notice, kind: :success)
  }

  fn take_back() {
    used_up = await Server.scheduling.would_use_up(game.id)
    if await dialog.confirm(
      "Take back the mark on {@name}?",
      detail: take_back_warning(used_up),
      accept: "Take it back",
    ) {
      await mark(:scheduled, warned: used_up.map(it => (copy it.player.id, copy it.game.id)))
    }
  }

  fn remove() {
    detail = "This is for a game that was entered by mistake. If it was called off, postpone it."
    if await dialog.confirm(
      "Remove {@name}?",
      detail: detail,
      accept: "Remove",
      is_destructive: true,
    ) {
      await Server.scheduling.remove(@decision.seen)
    }
  }

  <div class="game-buttons">
    if game.status is :scheduled and game.has_begun {
      <button class="small" aria-label="Mark played: {@name}" on.click={await mark(:played)}>
        "Mark played"
      </button>
    }
    if game.status is :postponed and game.make_up_id is none {
      <button class="small" aria-label="Add make-up: {@name}" on.click={@open_form = :make_up}>
        "Add make-up"
      </button>
    }
    if game.make_up_id is none {
      <MoreMenu name="More: {@name}">
        if game.status is :scheduled {
          <menus.MenuItem on.click={await mark(:postponed)}>"Postpone"</menus.MenuItem>
          <menus.MenuItem on.click={@open_form = :move}>"Change time or place"</menus.MenuItem>
          <menus.MenuItem on.click={await remove()}>"Remove game"</menus.MenuItem>
        } else {
          <menus.MenuItem on.click={await take_back()}>"Take back the mark"</menus.MenuItem>
        }
      </MoreMenu>
    }
  </div>
  if @open_form is some(:move) {
    <MoveGameDialog game={game} on.close={@open_form = none}/>
  }
  if @open_form is some(:make_up) { <MakeUpDialog game={game} on.close={@open_form = none}/> }
}
