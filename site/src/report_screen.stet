// Where a referee reports a match penalty.
import locale
import router
import ../../src/games { ShownGame }
import ../../src/reporting
import ./discipline_parts { Writing }
import ./game_parts { matchup }
import ./layout { Field, Shell }
import ./parts { FormButtons, PlayerLabel }

view ReportScreen(id: Text) at "/players/{id}/report" in Shell {
  live prepared = await Server.reporting.prepare(id)

  <title>"Report {@prepared.player.name}"</title>
  <header><h1>"Report a match penalty"</h1></header>
  <div class="card stack">
    <PlayerLabel player={@prepared.player}/>
    if @prepared.refusal is some(refusal) {
      <p class="alert warning">{refusal}</p>
    } else if @prepared.past_games.is_empty() {
      <p class="muted">"None of their games has begun yet."</p>
    } else {
      <PenaltyForm player_id={id} past_games={@prepared.past_games}/>
    }
  </div>
}

view PenaltyForm(player_id: Text, past_games: List<ShownGame>) {
  <form
    on.submit={
      number = await Server.reporting.report(player_id, form)
      router.replace("/penalties/{number}")
    }
  >
    <div>
      <label>
        "Game"
        <select name="game" required>
          <option value="">"Choose a game"</option>
          for game in past_games {
            <option value={game.id}>
              "{locale.date(game.slot.date)}, {locale.time(game.slot.time)}: {matchup(game)}"
            </option>
          }
        </select>
      </label>
    </div>
    <Field label="Offence" name="offence" required/>
    <Writing
      label="Account of what happened"
      readers="you, the player's coach"
      name="account"
      required
    />
    <p class="muted">
      "They'll be out of every game that begins from now on, until a commissioner rules."
    </p>
    <FormButtons label="Report penalty" on.cancel={router.push("/players/{player_id}")}/>
  </form>
}
