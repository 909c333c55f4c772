// The forms that change where a fault stands.
import calls
import editing { Draft }
import icons { Icon }
import locale
import router
import time { Date }
import widgets/combobox { SelectField }
import widgets/dialog
import widgets/toasts
import ../../src/desk { Summary }
import ../../src/faults
import ../../src/night_log
import ../../src/records { Explanation }
import ../../src/repairs
import ../../src/reports
import ./fault_search
import ./labels { option_for, too_early_to_reopen }

// A repair starts the count again, so it's refused if the fault has changed since it was shown.
pub view RepairForm(fault: Summary) {
  live decision = calls.deciding_on(fault)

  <form
    class="card"
    on.submit={
      await Server.repairs.add(@decision.seen, form)
      form.reset()
    }
  >
    <h2>
      if fault.repaired is none { "Record a repair" } else { "Record another repair" }
    </h2>
    <label>
      "What you did"
      <textarea name="work" rows="3" required></textarea>
    </label>
    if fault.stage is :waiting and fault.proofs > 0 {
      <p class="alert warning">
        "This starts the count again, and sets aside {fault.proofs.with_noun("night", "nights")} of proof."
      </p>
    }
    <p class="muted">
      "Record it before 18:00 for that night to count. It can't be changed later."
    </p>
    <footer><button class.primary={fault.stage is not :waiting}>"Record repair"</button></footer>
  </form>
}

// `fault` is the one to log, which isn't the one that was `seen` if that's a duplicate. This goes
// on to the night's form, since its conditions may not have been logged yet.
pub view CameBackButton(seen: Int, fault: Summary, night: Date) {
  action log_recurrence() {
    skip if running

    (date, number) = (night, fault.number)
    name = if number == seen { "it" } else { option_for(fault).label }
    question = "Did {name} come back on the night of {locale.date(date)}?"
    why = if number == seen { "" } else { "F-{seen} is a duplicate of that fault. " }
    advice = too_early_to_reopen(fault, date) else "For an earlier night, use the night log."
    if not await dialog.confirm(question, detail: why + advice, accept: "Log it") { return }
    await Server.night_log.add_recurrence(date, number)
    toasts.show("The recurrence is logged. Check the rest of the night.", kind: :success)
    router.push("/nights/{date}/log")
  }

  <button on.click={log_recurrence()}><Icon name={icons.rotate_ccw}/>"It came back"</button>
}

pub view WithdrawButton(fault: Summary) {
  var is_asking = false

  <button class="ghost" on.click={@is_asking = true}>"Withdraw"</button>
  if @is_asking {
    <dialog.Dialog aria-label="Withdraw this report?" on.close={@is_asking = false}>
      <WithdrawForm fault={fault} on.cancel={@is_asking = false}/>
    </dialog.Dialog>
  }
}

// `duplicate_of` is the value of the option that's chosen, which is a fault's number.
data Withdrawing { reason: Explanation, duplicate_of: Text? }

view WithdrawForm(fault: Summary, on.cancel) {
  live decision = calls.deciding_on(fault)
  live all_faults = Server.faults.all()
  var draft = Draft<Withdrawing>.blank()
  var search = ""
  live original =
    @all_faults?.first_where(it => option_for(it).value == @draft.duplicate_of.value())

  fn withdraw(typed: Withdrawing) {
    number = typed.duplicate_of.map(value => value.to_int() else panic("it's a fault's number"))
    await Server.reports.withdraw(@decision.seen, typed.reason, duplicate_of: number)
  }

  <form edits={edit @draft} key={fault.number} on.submit={await withdraw(form)}>
    <h2>"Withdraw F-{fault.number}?"</h2>
    <p class="muted">
      "This is for a mistake or a duplicate. It stays on record, with your reason."
    </p>
    <div>
      <label>"Reason" <input value={edit @draft.reason} required autocomplete="off"/></label>
    </div>
    <div class="original">
      <label for="duplicate-of">"Duplicate of (optional)"</label>
      <SelectField
        id="duplicate-of"
        value={edit @draft.duplicate_of}
        placeholder="Search by title or number"
        options={@all_faults.map(
          all => all.filter(it => is_offered(it, fault, @search)).map(option_for)
        )}
        not_an_option="Pick a fault, or clear the search."
        on.search={@search = value}
      />
    </div>
    if @original is some(original) {
      <WhatIsLogged original={original} night={fault.first_seen}/>
    }
    <footer>
      <button type="button" on.click={on.cancel()}>"Keep it"</button>
      <button class="danger">"Withdraw report"</button>
    </footer>
  </form>
}

// A fault that was first seen later can't be chosen. Its title still finds it, so that the form can
// say why.
fn is_offered(original: Summary, duplicate: Summary, words: Str) -> Bool {
  original.number != duplicate.number
    and original.stage is not :withdrawn
    and (original.first_seen <= duplicate.first_seen or not fault_search.is_number(words))
    and fault_search.finds(words, original)
}

view WhatIsLogged(original: Summary, night: Date) {
  if night < original.first_seen {
    <p class="alert danger" role="status">
      "F-{original.number} wasn't seen until {locale.date(original.first_seen)}, so this report can't be that fault coming back."
    </p>
  } else {
    <p class="alert warning" role="status">
      "F-{original.number} will be logged as coming back on the night of {locale.date(night)}, in your name, unless that night's log says so already."
    </p>
    if too_early_to_reopen(original, night) is some(text) { <p class="muted">{text}</p> }
  }
}
