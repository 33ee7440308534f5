// The forms that add a game, move one, and schedule a make-up.
import editing { Draft }
import widgets/toasts
import ../../src/clubs
import ../../src/games { ShownGame, Slot }
import ../../src/scheduling
import ./dates
import ./layout { Field }
import ./parts { FormButtons, FormDialog }

pub view NewGameDialog(all_clubs: List<clubs.ShownClub>, on.close) {
  var home_arena = ""

  action add(home: Text, away: Text, slot: Slot) {
    skip if running

    _ = await Server.scheduling.add(home, away, slot)
    toasts.show("Scheduled for {dates.day_and_time(slot)}.", kind: :success)
    await on.close()
  }

  <FormDialog title="Add a game" on.close={on.close()}>
    <form on.submit={add(form)}>
      <div class="pair">
        <ClubSelect
          label="Home club"
          name="home"
          all_clubs={all_clubs}
          on.pick={@home_arena = all_clubs.first_where(club => club.id == value)?.arena else ""}
        />
        <ClubSelect label="Visiting club" name="away" all_clubs={all_clubs} on.pick={}/>
      </div>
      <SlotFields arena={@home_arena}/>
      <FormButtons label="Save game" on.cancel={on.close()}/>
    </form>
  </FormDialog>
}

pub view ClubSelect(label: Str, name: HtmlName, all_clubs: List<clubs.ShownClub>, on.pick: Text) {
  <div>
    <label>
      {label}
      <select name={name} required on.change={on.pick(value)}>
        <option value="">"Choose a club"</option>
        for club in all_clubs { <option value={club.id}>{club.name}</option> }
      </select>
    </label>
  </div>
}

view SlotFields(arena: Str) {
  <div class="pair">
    <Field label="Date" name="date" type="date" required/>
    <Field label="Time (Eastern)" name="time" type="time" value="19:00" required/>
  </div>
  <Field label="Arena" name="arena" value={arena} required/>
}

pub view MakeUpDialog(game: ShownGame, on.close) {
  <FormDialog title="Schedule the make-up" on.close={on.close()}>
    // allow(unchecked-edit): This adds a game, and the old arena is only a suggestion.
    <form
      on.submit={
        _ = await Server.scheduling.add_make_up(game.id, form)
        on.close()
      }
    >
      <p class="muted">"The postponed game never counts. This one will, once it's played."</p>
      <SlotFields arena={game.slot.arena}/>
      <FormButtons label="Save game" on.cancel={on.close()}/>
    </form>
  </FormDialog>
}

pub view MoveGameDialog(game: ShownGame, on.close) {
  var draft = Draft.of(game.slot)

  <FormDialog title="Change the time or place" on.close={on.close()}>
    <form
      edits={edit @draft}
      key={game.id}
      on.submit={
        await Server.scheduling.move(game.id, form)
        on.close()
      }
    >
      <div class="pair">
        <Field label="Date" type="date" value={edit @draft.date} required/>
        <Field label="Time (Eastern)" type="time" value={edit @draft.time} required/>
      </div>
      <Field label="Arena" value={edit @draft.arena} required/>
      <FormButtons label="Save game" on.cancel={on.close()}/>
    </form>
  </FormDialog>
}
