// Every club in the league.
import icons { Icon }
import ../../src/account
import ../../src/clubs { ShownClub }
import ./club_forms { EditClubDialog, NewClubDialog }
import ./layout { Shell }
import ./parts { Crest }

view ClubsScreen() at "/clubs" in Shell {
  live me = await Server.account.me()
  live all_clubs = await Server.clubs.list()
  var is_adding = false

  <title>"Clubs"</title>
  <header>
    <h1>"Clubs"</h1>
    if @me.duties.has(:keep_rosters) {
      <button class="primary" on.click={@is_adding = true}>
        <Icon name={icons.plus}/>"Add club"
      </button>
    }
  </header>
  if @all_clubs.is_empty() { <p class="empty">"The league has no clubs yet."</p> }
  <ul class="tiles">
    for club in @all_clubs {
      <ClubTile club={club} may_edit={@me.duties.has(:keep_rosters)}/>
    }
  </ul>
  if @is_adding { <NewClubDialog on.close={@is_adding = false}/> }
}

view ClubTile(club: ShownClub, may_edit: Bool) {
  var is_editing = false

  <li class="card row">
    <Crest club={club}/>
    <hgroup><h2>{club.name}</h2><p>{club.arena}</p></hgroup>
    if may_edit {
      <button aria-label="Edit {club.name}" on.click={@is_editing = true}>"Edit"</button>
    }
    if @is_editing {
      <EditClubDialog club={club} on.close={@is_editing = false}/>
    }
  </li>
}
