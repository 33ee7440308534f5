// The forms that keep a roster.
import calls { Seen }
import editing { Draft }
import widgets/toasts
import ../../src/clubs
import ../../src/players { PlayerDetails, ShownPlayer }
import ./game_forms { ClubSelect }
import ./layout { Field }
import ./parts { FormButtons, FormDialog }

// This stays open, since a roster is entered many players at a time.
pub view NewPlayerDialog(club_id: Text, on.close) {
  <FormDialog title="Add players" on.close={on.close()}>
    <form
      on.submit={
        _ = await Server.players.add(club_id, form)
        toasts.show("Added to the roster.", kind: :success)
        form.reset()
        Window.focus("new-player")
      }
    >
      <div class="pair">
        <Field label="Name" id="new-player" name="name" required autocomplete="off"/>
        <Field label="Number" name="number" type="number" min="0" max="99" required/>
      </div>
      <footer>
        <button type="button" on.click={on.close()}>"Done"</button>
        <button class="primary">"Add to roster"</button>
      </footer>
    </form>
  </FormDialog>
}

pub view EditPlayerDialog(player: ShownPlayer, on.close) {
  var draft = Draft.of(PlayerDetails { name: player.name, number: player.number })

  <FormDialog title="Edit the player" on.close={on.close()}>
    <form
      edits={edit @draft}
      key={player.id}
      on.submit={
        await Server.players.update(player.id, form)
        on.close()
      }
    >
      <div class="pair">
        <Field label="Name" value={edit @draft.name} required autocomplete="off"/>
        <Field label="Number" value={edit @draft.number} type="number" min="0" max="99" required/>
      </div>
      <FormButtons label="Save" on.cancel={on.close()}/>
    </form>
  </FormDialog>
}

pub view MovePlayerDialog(player: ShownPlayer, seen: Seen<ShownPlayer>, on.close) {
  live all_clubs = Server.clubs.list()
  live others = (@all_clubs else []).filter(club => player.is_released or club.id != player.club.id)

  <FormDialog title="Move {player.name}" on.close={on.close()}>
    <form
      on.submit={
        await Server.players.move(seen, form)
        on.close()
      }
    >
      <p class="muted">
        "Any suspension goes with them, and the new club's games count from now on."
      </p>
      <div class="pair">
        <ClubSelect label="New club" name="club_id" all_clubs={@others} on.pick={}/>
        <Field label="New number" name="number" type="number" min="0" max="99" required/>
      </div>
      <FormButtons label="Move" on.cancel={on.close()}/>
    </form>
  </FormDialog>
}
