// The admin's list of accounts. For anyone else the query is refused, and they get the error page.
import icons { Icon }
import extra/data_table
import widgets/menus
import ../../src/clubs { ShownClub }
import ../../src/people { Person }
import ../../src/roles { Role }
import ./layout { Shell }
import ./people_forms { InviteDialog, TiesDialog }
import ./parts { MoreMenu }

view PeopleScreen() at "/people" in Shell {
  live everyone = await Server.people.list()
  live all_clubs = await Server.clubs.list()
  live columns = [
    data_table.column("name", "Name", also_shows: ["email"]),
    data_table.column("role", "Role", filter: true),
    data_table.column("ties_in_words", "Clubs", cell_class: "wrap"),
    data_table.actions_column("Actions"),
  ]
  live table = data_table.table(@everyone, person => person.id, @columns, default_sort: "name")
  var is_inviting = false

  <title>"People"</title>
  <header>
    <hgroup>
      <h1>"People"</h1>
      <p>"Name every club that a commissioner belongs to, and they'll be kept off its cases."</p>
    </hgroup>
    <button class="primary" on.click={@is_inviting = true}>
      <Icon name={icons.plus}/>
      "Invite someone"
    </button>
  </header>
  <data_table.DataTable table={@table} label="People">
    view cell(person, field) {
      match field {
        "name" => <PersonName person={person}/>
        "actions" => <PersonMenu person={person} all_clubs={@all_clubs}/>
        else => "{@table.cell_text(person, field)}"
      }
    }
  </data_table.DataTable>
  if @is_inviting {
    <InviteDialog all_clubs={@all_clubs} on.close={@is_inviting = false}/>
  }
}

view PersonName(person: Person) {
  <div class="two-lines">
    <span>
      "{person.name} "
      if person.is_invited { <span class="badge">"Invited"</span> }
      if person.is_disabled { <span class="badge danger">"Disabled"</span> }
    </span>
    <small class="muted">{person.email}</small>
  </div>
}

view PersonMenu(person: Person, all_clubs: List<ShownClub>) {
  var is_editing = false

  <MoreMenu name="Change {person.email}">
    <menus.MenuItem on.click={@is_editing = true}>"Set clubs"</menus.MenuItem>
    if person.may_change {
      for role in Role.all.filter(it => it != person.role) key role {
        <menus.MenuItem on.click={await Server.people.set_role(person.id, role)}>
          "Make {role.name}"
        </menus.MenuItem>
      }
      <menus.MenuItem
        on.click={await Server.people.set_disabled(person.id, not person.is_disabled)}
      >
        if person.is_disabled { "Enable" } else { "Disable" }
      </menus.MenuItem>
      if person.is_invited {
        <menus.MenuItem on.click={await Server.people.withdraw(person.id)}>
          "Withdraw invitation"
        </menus.MenuItem>
      }
    }
  </MoreMenu>
  if @is_editing {
    <TiesDialog person={person} all_clubs={all_clubs} on.close={@is_editing = false}/>
  }
}
