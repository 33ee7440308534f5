// Finds a player by their name, their number or their club.
import text_search
import widgets/combobox
import ../../src/players { ShownPlayer }
import ./parts { Jersey, club_text }

const most_offered = 30

pub view PlayerSearch(label: Str, on.pick: ShownPlayer) {
  var typed = ""
  live everyone = Server.players.list()
  live found = matching(@everyone else [], @typed)

  <combobox.Combobox
    aria-label={label}
    placeholder={label}
    text={@typed}
    options={@found}
    mode={:auto_highlight}
    on.input={@typed = value}
    on.pick={on.pick(value)}
  >
    view row(player) {
      <div class="player-label">
        <Jersey player={player}/>
        <div class="two-lines">{player.name}<small class="muted">{club_text(player)}</small></div>
      </div>
    }
  </combobox.Combobox>
}

fn matching(everyone: [ShownPlayer], typed: Str) -> List<ShownPlayer> {
  words = typed.words().list()
  var found = everyone.filter(player => words.all(word => {
    word == "{player.number}" or text_search.contains("{player.name} {player.club.name}", word)
  }))

  found.sort_by(player => (player.is_released, player.name[..]))
  found.truncate(most_offered)
  found
}
