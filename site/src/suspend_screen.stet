// Where a commissioner rules on a player.
import calls
import locale
import router
import ../../src/penalties
import ../../src/rulings { Charge }
import ./case_parts { StatusBadge, length_text }
import ./discipline_parts { Writing }
import ./game_parts { matchup }
import ./layout { Field, Shell }
import ./parts { FormButtons, PlayerLabel }

view SuspendScreen(id: Text) at "/players/{id}/suspend" in Shell {
  live charge = await Server.rulings.prepare(id)
  live open_penalties = await Server.penalties.open()

  <title>"Suspend {@charge.player.name}"</title>
  <header><h1>"Suspend a player"</h1></header>
  <div class="columns">
    <div class="card stack wide">
      <PlayerLabel player={@charge.player}/>
      if @charge.refusal is some(refusal) {
        <p class="alert warning">{refusal}</p>
      } else {
        for penalty in @open_penalties if penalty.player.id == id {
          <p class="alert warning">
            <span>
              "They have an open match penalty: {penalty.offence}. To suspend them for that, with credit for the games they've sat out, "
              <a href="/penalties/{penalty.number}">"rule on penalty {penalty.number}"</a> "."
            </span>
          </p>
        }
        <RulingForm charge={@charge}/>
      }
    </div>
    <section>
      <h2>"Earlier cases"</h2>
      if @charge.earlier_cases.is_empty() { <p class="muted">"This would be their first."</p> }
      <ul class="list">
        for case in @charge.earlier_cases {
          <li>
            <div>
              <a href="/cases/{case.number}">{case.offence}</a>
              <small>"{locale.date(case.ruled_on)} · {length_text(case)}"</small>
            </div>
            <StatusBadge status={case.progress.status}/>
          </li>
        }
      </ul>
    </section>
  </div>
}

view RulingForm(charge: Charge) {
  live decision = calls.deciding_on(charge.accused)

  // The latest game is the likeliest, and a ruling that names none would miss a conflict. It's a
  // var so that it stays as they saw it, whatever happens to the schedule while they write.
  var game_id = charge.past_games.first_where(game => game.status is not :postponed)?.id else ""

  <form
    on.submit={
      number = await Server.rulings.suspend(@decision.seen, form)
      router.replace("/cases/{number}")
    }
  >
    <div>
      <label>
        "Where it happened"
        <select name="game" value={edit @game_id}>
          if @game_id != "" and charge.past_games.all(game => game.id != @game_id) {
            <option value={@game_id}>"That game was moved or removed. Choose again"</option>
          }
          for game in charge.past_games {
            <option value={game.id}>"{locale.date(game.slot.date)}: {matchup(game)}"</option>
          }
          <option value="">"Away from a game"</option>
        </select>
      </label>
    </div>
    <div class="pair">
      <Field label="Offence" name="offence" required/>
      <Field label="Games" name="length" type="number" value="1" min="1" max="99" required/>
    </div>
    <Writing label="Report (optional)" name="report"/>
    <p class="muted">
      "It starts with their club's next game, or after any suspension that they're already serving."
    </p>
    <FormButtons label="Suspend" on.cancel={router.push("/cases")}/>
  </form>
}
