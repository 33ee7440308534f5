// Finds a player by their name, their number or their club.
import router
import text_search
import widgets/combobox
import ../../src/players { ShownPlayer }
import ./parts { FormDialog, Jersey, club_text }

const most_offered = 30

pub view PlayerSearch(label: Str, on.pick: ShownPlayer) {
  var typed = ""
  live everyone = Server.players.list()
  live found = matching(@everyone else [], @typed)

  <combobox.Combobox
    aria-label={label}
    placeholder={label}
    text={@typed}
    options={@found}
    mode={:auto_highlight}
    on.input={@typed = value}
    on.pick={on.pick(value)}
  >
    view row(player) {
      <div class="player-label">
        <Jersey player={player}/>
        <div class="two-lines">{player.name}<small class="muted">{club_text(player)}</small></div>
      </div>
    }
  </combobox.Combobox>
}

fn matching(everyone: [ShownPlayer], typed: Str) -> List<ShownPlayer> {
  words = typed.words().list()
  var found = everyone.filter(player => words.all(word => {
    word == "{player.number}" or text_search.contains("{player.name} {player.club.name}", word)
  }))

  found.sort_by(player => (player.is_released, player.name[..]))
  found.truncate(most_offered)
  found
}

// Asks for a player, and then opens one of their screens.
pub view ChoosePlayerButton(label: Str, question: Str, screen: Literal) {
  var is_choosing = false

  <button class="primary" on.click={@is_choosing = true}>{label}</button>
  if @is_choosing {
    <FormDialog title={question} on.close={@is_choosing = false}>
      <div class="stack">
        <PlayerSearch
          label="Name, number or club"
          on.pick={router.push("/players/{value.id}/{screen}")}
        />
        <button class="end" on.click={@is_choosing = false}>"Cancel"</button>
      </div>
    </FormDialog>
  }
}

pub view ReportButton() {
  <ChoosePlayerButton
    label="Report a match penalty"
    question="Who got the match penalty?"
    screen="report"
  />
}
