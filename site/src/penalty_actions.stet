// The three ways to end a match penalty.
import calls
import calls { Seen }
import router
import widgets/dialog
import ../../src/penalties { PenaltyDetails, PenaltySummary, PenaltyVersion }
import ../../src/reporting
import ../../src/rulings
import ./discipline_parts { Writing, games_text }
import ./layout { Field }
import ./parts { FormButtons, FormDialog }

type Form = suspend | dismiss

// As with a case, a dialog stays open if the penalty ends under it.
pub view PenaltyButtons(details: PenaltyDetails) {
  live decision = calls.deciding_on(details.version)
  var open_form: Form? = none

  fn withdraw() {
    detail = "It stops keeping the player out, and they can't be reported again for that game."
    if await dialog.confirm(
      "Withdraw the penalty?",
      detail: detail,
      accept: "Withdraw",
      is_destructive: true,
    ) {
      await Server.reporting.withdraw(@decision.seen)
    }
  }

  <div class="row">
    if details.may_withdraw {
      <button on.click={await withdraw()}>"Withdraw penalty"</button>
    }
    if details.may_decide {
      <button on.click={@open_form = :dismiss}>"Dismiss"</button>
      <button class="primary" on.click={@open_form = :suspend}>"Suspend for it"</button>
    }
  </div>
  match @open_form {
    some(:suspend) => <SuspendDialog
      penalty={details.ledger.penalty}
      seen={@decision.seen}
      on.close={@open_form = none}
    />
    some(:dismiss) => <DismissDialog seen={@decision.seen} on.close={@open_form = none}/>
    none => {}
  }
}

view SuspendDialog(penalty: PenaltySummary, seen: Seen<PenaltyVersion>, on.close) {
  <FormDialog title="Suspend {penalty.player.name}" on.close={on.close()}>
    <form
      on.submit={
        number = await Server.rulings.suspend_for_penalty(seen, form)
        router.push("/cases/{number}")
      }
    >
      <p class="muted">
        "They've sat out {games_text(penalty.games_sat_out)} for this penalty so far. Give the whole length, and its games will count toward that."
      </p>
      <div class="pair">
        <Field label="Offence" name="offence" value={penalty.offence} required/>
        <Field label="Games" name="length" type="number" value="1" min="1" max="99" required/>
      </div>
      <Writing label="Report (optional)" name="report"/>
      <FormButtons label="Suspend" on.cancel={on.close()}/>
    </form>
  </FormDialog>
}

view DismissDialog(seen: Seen<PenaltyVersion>, on.close) {
  <FormDialog title="Dismiss this penalty" on.close={on.close()}>
    <form
      on.submit={
        await Server.rulings.dismiss(seen, form)
        on.close()
      }
    >
      <p class="muted">"It ends at once, and its games won't count toward any suspension."</p>
      <Writing label="Reasons" name="reasons" required/>
      <FormButtons label="Dismiss penalty" on.cancel={on.close()}/>
    </form>
  </FormDialog>
}
