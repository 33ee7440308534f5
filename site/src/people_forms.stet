// The forms that invite someone, and that say which clubs are theirs.
import editing { Draft }
import widgets/toasts
import ../../src/clubs { ShownClub }
import ../../src/people { Invitation, Person, TiesDetails }
import ../../src/roles { Role }
import ./layout { Field }
import ./parts { FormButtons, FormDialog }

pub view InviteDialog(all_clubs: List<ShownClub>, on.close) {
  var draft = Draft<Invitation>.blank()

  <FormDialog title="Invite someone" on.close={on.close()}>
    <form
      edits={edit @draft}
      key={1}
      on.submit={
        await Server.people.invite(form)
        toasts.show("The invitation is on its way.", kind: :success)
        on.close()
      }
    >
      <Field label="Their name" value={edit @draft.name} required autocomplete="off"/>
      <Field
        label="Their email"
        value={edit @draft.email}
        type="email"
        required
        autocomplete="off"
      />
      <label>
        "Their role"
        <select value={edit @draft.role}>
          for role in Role.all { <option value={role.name}>{description(role)}</option> }
        </select>
      </label>
      <TiesFields ties={edit @draft.ties} all_clubs={all_clubs}/>
      <FormButtons label="Invite" on.cancel={on.close()}/>
    </form>
  </FormDialog>
}

table description(role: Role) -> Str {
  :member       => "Member: a coach, a player or a timekeeper"
  :referee      => "Referee: reports match penalties"
  :commissioner => "Commissioner: keeps the schedule and rules"
  :admin        => "Admin: can change anyone's account, even yours"
}

pub view TiesDialog(person: Person, all_clubs: List<ShownClub>, on.close) {
  var draft = Draft.of(person.ties)

  <FormDialog title="{person.name}'s clubs" on.close={on.close()}>
    <form
      edits={edit @draft}
      key={person.id}
      on.submit={
        await Server.people.set_ties(person.id, form)
        on.close()
      }
    >
      <TiesFields ties={edit @draft} all_clubs={all_clubs}/>
      <FormButtons label="Save" on.cancel={on.close()}/>
    </form>
  </FormDialog>
}

view TiesFields(edit ties: Draft<TiesDetails>, all_clubs: List<ShownClub>) {
  <label>
    "Coaches"
    <select value={edit @ties.coaches}>
      <option value="">"No club"</option>
      for club in all_clubs { <option value={club.id}>{club.name}</option> }
    </select>
  </label>
  if not all_clubs.is_empty() {
    <fieldset>
      <legend>"Belongs to"</legend>
      <div class="choices">
        for club in all_clubs {
          <label>
            <input type="checkbox" value={club.id} checked={edit @ties.belongs_to}/>
            {club.name}
          </label>
        }
      </div>
    </fieldset>
  }
}
