// Finds a player by their name, their number or their club.
import router
import text_search
import unicode
import widgets/combobox
import ../../share/names { is_same_name }
import ../../src/players { ShownPlayer }
import ./parts { FormDialog, Jersey, club_text }

const most_offered = 30

pub view PlayerSearch(label: Str, on.pick: ShownPlayer) {
  var typed = ""
  live everyone = Server.players.list()
  live found = matching(@everyone else [], @typed)

  <combobox.Combobox
    aria-label={label}
    placeholder={label}
    text={@typed}
    options={@found}
    mode={:auto_highlight}
    on.input={@typed = value}
    on.pick={on.pick(value)}
  >
    view row(player) {
      <div class="player-label">
        <Jersey player={player}/>
        <div class="two-lines">{player.name}<small class="muted">{club_text(player)}</small></div>
      </div>
    }
  </combobox.Combobox>
}

// Enter opens the first, so the best matches come first.
fn matching(everyone: [ShownPlayer], typed: Str) -> List<ShownPlayer> {
  var found = everyone.filter_map(player => fit_of(player, typed).map(fit => (fit, copy player)))
  found.sort_by(((fit, player)) => (Int(fit), player.is_released, player.name[..]))
  found.truncate(most_offered)
  found.map(((_, player)) => copy player)
}

type Fit = whole_name | starts_of_words | anywhere

fn fit_of(player: ShownPlayer, typed: Str) -> Fit? {
  if is_same_name(player.name, typed) { return Fit.whole_name }
  text = text_search.fold("{player.name} {player.club.name}")
  wanted = unicode.words(typed).filter(word => word != "{player.number}").map(text_search.fold)
  if wanted.all(start => unicode.words(text).any(word => word.starts_with(start))) {
    return Fit.starts_of_words
  }

  if wanted.all(part => text.contains(part)) { Fit.anywhere } else { none }
}

// Asks for a player, and then opens one of their screens.
pub view ChoosePlayerButton(label: Str, question: Str, screen: Literal) {
  var is_choosing = false

  <button class="primary" on.click={@is_choosing = true}>{label}</button>
  if @is_choosing {
    <FormDialog title={question} on.close={@is_choosing = false}>
      <div class="stack">
        <PlayerSearch
          label="Name, number or club"
          on.pick={router.push("/players/{value.id}/{screen}")}
        />
        <button class="end" on.click={@is_choosing = false}>"Cancel"</button>
      </div>
    </FormDialog>
  }
}

pub view ReportButton() {
  <ChoosePlayerButton
    label="Report a match penalty"
    question="Who got the match penalty?"
    screen="report"
  />
}
