// The forms that add a club and edit one.
import editing { Draft }
import ../../share/colors { Color }
import ../../src/clubs { ClubDetails, ShownClub }
import ./layout { Field }
import ./parts { FormButtons, FormDialog }

pub view NewClubDialog(on.close) {
  var draft = Draft<ClubDetails>.blank()

  <FormDialog title="Add a club" on.close={on.close()}>
    <form
      edits={edit @draft}
      key={1}
      on.submit={
        _ = await Server.clubs.add(form)
        on.close()
      }
    >
      <ClubFields club={edit @draft}/>
      <FormButtons label="Save club" on.cancel={on.close()}/>
    </form>
  </FormDialog>
}

pub view EditClubDialog(club: ShownClub, on.close) {
  var draft = Draft.of(ClubDetails { name: club.name, arena: club.arena, color: club.color })

  <FormDialog title="Edit the club" on.close={on.close()}>
    <form
      edits={edit @draft}
      key={club.id}
      on.submit={
        await Server.clubs.update(club.id, form)
        on.close()
      }
    >
      <ClubFields club={edit @draft}/>
      <FormButtons label="Save club" on.cancel={on.close()}/>
    </form>
  </FormDialog>
}

view ClubFields(edit club: Draft<ClubDetails>) {
  <Field label="Name" value={edit @club.name} required autocomplete="off"/>
  <Field label="Home arena" value={edit @club.arena} required autocomplete="off"/>
  <label>
    "Color"
    <select value={edit @club.color}>
      for color in Color.all { <option value={color.name}>{color.label}</option> }
    </select>
  </label>
}
