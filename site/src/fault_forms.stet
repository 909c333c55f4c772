// The forms that change where a fault stands.
import calls
import icons { Icon }
import locale
import router
import time { Date }
import widgets/dialog
import widgets/toasts
import ../../src/desk { Summary }
import ../../src/night_log
import ../../src/repairs
import ../../src/reports
import ./labels { too_early_to_reopen }
import ./layout { Field }

// A repair starts the count again, so it's refused if the fault has changed since it was shown.
pub view RepairForm(fault: Summary) {
  live decision = calls.deciding_on(fault)

  <form
    class="card"
    on.submit={
      await Server.repairs.add(@decision.seen, form)
      form.reset()
    }
  >
    <h2>
      if fault.repaired is none { "Record a repair" } else { "Record another repair" }
    </h2>
    <label>
      "What you did"
      <textarea name="work" rows="3" required></textarea>
    </label>
    if fault.stage is :waiting and fault.proofs > 0 {
      <p class="alert warning">
        "This starts the count again, and sets aside {fault.proofs.with_noun("night", "nights")} of proof."
      </p>
    }
    <p class="muted">
      "Record it before 18:00 for that night to count. It can't be changed later."
    </p>
    <footer><button class.primary={fault.stage is not :waiting}>"Record repair"</button></footer>
  </form>
}

// This goes on to the night's form, since its conditions may not have been logged yet.
pub view CameBackButton(fault: Summary, night: Date) {
  action log_recurrence() {
    skip if running

    date = night
    question = "Did it come back on the night of {locale.date(date)}?"
    detail = too_early_to_reopen(fault, date) else "For an earlier night, use the night log."
    if not await dialog.confirm(question, detail: detail, accept: "Log it") { return }
    await Server.night_log.add_recurrence(date, fault.number)
    toasts.show("The recurrence is logged. Check the rest of the night.", kind: :success)
    router.push("/nights/{date}/log")
  }

  <button on.click={log_recurrence()}><Icon name={icons.rotate_ccw}/>"It came back"</button>
}

pub view WithdrawButton(fault: Summary) {
  live decision = calls.deciding_on(fault)
  var is_asking = false

  <button class="ghost" on.click={@is_asking = true}>"Withdraw"</button>
  if @is_asking {
    <dialog.Dialog aria-label="Withdraw this report?" on.close={@is_asking = false}>
      <form on.submit={await Server.reports.withdraw(@decision.seen, form)}>
        <h2>"Withdraw F-{fault.number}?"</h2>
        <p class="muted">
          "This is for a mistake or a duplicate. It stays on record, with your reason."
        </p>
        <Field label="Reason" name="reason" required autocomplete="off"/>
        <footer>
          <button type="button" on.click={@is_asking = false}>"Keep it"</button>
          <button class="danger">"Withdraw report"</button>
        </footer>
      </form>
    </dialog.Dialog>
  }
}
