// Small views that several screens share.
import icons { Icon }
import widgets/dialog
import widgets/menus
import ../../src/clubs { ShownClub }
import ../../src/players { ShownPlayer }

// A club's initials, in its color.
pub view Crest(club: ShownClub) {
  <span class="crest" aria-hidden="true" style.background-color={club.color.css}>
    {initials(club.name)}
  </span>
}

// Takes the first word and the last, so the Grand River Herons are GH.
fn initials(name: Str) -> Text {
  letters = name.words().list().filter_map(word => word.chars.list().first())
  match letters {
    [] => ""
    [only] => "{only}"
    else => "{letters[0]}{letters[letters.size - 1]}"
  }
}

// A player's number, in their club's color.
pub view Jersey(player: ShownPlayer) {
  <span class="jersey" style.background-color={player.club.color.css}>"{player.number}"</span>
}

pub view PlayerLabel(player: ShownPlayer) {
  <div class="player-label">
    <Jersey player={player}/>
    <div class="two-lines">
      <a href="/players/{player.id}">{player.name}</a>
      <small class="muted">{club_text(player)}</small>
    </div>
  </div>
}

pub fn club_text(player: ShownPlayer) -> Text {
  if player.is_released { "Released by {player.club.name}" } else { copy player.club.name }
}

pub view FormDialog(title: Str, on.close, children: view()) {
  <dialog.AlertDialog class="form-dialog" aria-label={title} on.close={on.close()}>
    <h2>{title}</h2>
    children()
  </dialog.AlertDialog>
}

pub view FormButtons(label: Str, on.cancel) {
  <footer>
    <button type="button" on.click={on.cancel()}>"Cancel"</button>
    <button class="primary">{label}</button>
  </footer>
}

// A row's less usual actions. `name` is for screen readers.
pub view MoreMenu(name: Str, children: view()) {
  <menus.Menu class="ghost icon" aria-label={name}>
    view label() { <Icon name={icons.ellipsis}/> }
    children()
  </menus.Menu>
}
