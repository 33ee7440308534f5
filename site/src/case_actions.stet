// What a coach or a commissioner can do to a case.
import calls
import calls { Seen }
import widgets/dialog
import ../../src/access { CaseAction }
import ../../src/appeals
import ../../src/cases { CaseDetails, CaseSummary, CaseVersion }
import ../../src/rulings
import ./discipline_parts { Writing, games_text }
import ./parts { FormButtons, FormDialog }

// A dialog stays open if the case changes under it, so that the person is told and keeps what they
// typed.
pub view CaseButtons(details: CaseDetails) {
  live decision = calls.deciding_on(details.version)
  live case = details.ledger.case
  var open: CaseAction? = none

  fn withdraw() {
    detail = "The suspension resumes at once, and can't be appealed again."
    if await dialog.confirm(
      "Withdraw the appeal?",
      detail: detail,
      accept: "Withdraw",
      is_destructive: true,
    ) {
      await Server.appeals.withdraw(@decision.seen)
    }
  }

  <div class="row">
    if details.allowed.has(:rescind) { <button on.click={@open = :rescind}>"Rescind"</button> }
    if details.allowed.has(:withdraw) {
      <button on.click={await withdraw()}>"Withdraw appeal"</button>
    }
    if details.allowed.has(:appeal) and @case.progress.left > 0 {
      <button class="primary" on.click={@open = :appeal}>"Appeal"</button>
    }
    if details.allowed.has(:decide) {
      <button class="primary" on.click={@open = :decide}>"Decide appeal"</button>
    }
  </div>
  match @open {
    some(:appeal) => <AppealDialog seen={@decision.seen} on.close={@open = none}/>
    some(:decide) => <DecideDialog case={@case} seen={@decision.seen} on.close={@open = none}/>
    some(:rescind) => <RescindDialog seen={@decision.seen} on.close={@open = none}/>
    else => {}
  }
}

view AppealDialog(seen: Seen<CaseVersion>, on.close) {
  <FormDialog title="Appeal this suspension" on.close={on.close()}>
    <form
      on.submit={
        await Server.appeals.file(seen, form)
        on.close()
      }
    >
      <p class="muted">
        "This pauses the suspension until another commissioner rules, and games that begin meanwhile won't count toward it. You can only appeal it once."
      </p>
      <Writing label="Grounds" name="grounds" required/>
      <FormButtons label="File appeal" on.cancel={on.close()}/>
    </form>
  </FormDialog>
}

view DecideDialog(case: CaseSummary, seen: Seen<CaseVersion>, on.close) {
  var is_reducing = false

  <FormDialog title="Decide the appeal" on.close={on.close()}>
    <form
      on.submit={
        await Server.appeals.decide(seen, form)
        on.close()
      }
    >
      <p class="muted">
        "{case.player.name} was given {games_text(case.games_given)}, and has served {case.progress.served}. Your decision is final."
      </p>
      <fieldset>
        <legend>"Decision"</legend>
        <label>
          <input
            type="radio"
            name="decision"
            value="uphold"
            required
            on.change={@is_reducing = false}
          />
          "Uphold it"
        </label>
        if case.games_given > 1 {
          <label>
            <input type="radio" name="decision" value="reduce" on.change={@is_reducing = true}/>
            "Reduce it"
          </label>
        }
        <label>
          <input type="radio" name="decision" value="overturn" on.change={@is_reducing = false}/>
          "Overturn it"
        </label>
      </fieldset>
      if @is_reducing {
        <div>
          <label>
            "New total, counting games already served"
            <input
              name="decision.reduce"
              type="number"
              min="1"
              max={case.games_given - 1}
              required
            />
          </label>
        </div>
      }
      <Writing label="Reasons" name="reasons" required/>
      <FormButtons label="Record decision" on.cancel={on.close()}/>
    </form>
  </FormDialog>
}

view RescindDialog(seen: Seen<CaseVersion>, on.close) {
  <FormDialog title="Rescind your ruling" on.close={on.close()}>
    <form
      on.submit={
        await Server.rulings.rescind(seen, form)
        on.close()
      }
    >
      <p class="muted">
        "The suspension ends at once. The case stays in the book, marked as rescinded."
      </p>
      <Writing label="Reasons" name="reasons" required/>
      <FormButtons label="Rescind ruling" on.cancel={on.close()}/>
    </form>
  </FormDialog>
}
