// All that's known about one fault.
import locale
import ../../share/vocabulary { in_minutes, nights_to_close }
import ../../src/account
import ../../src/faults { FaultFile }
import ./evidence { Evidence }
import ./fault_forms { CameBackButton, RepairForm, WithdrawButton }
import ./fault_history { CommentForm, History }
import ./labels { ConditionTags, names, ProofMoons, StageBadge }
import ./layout { Shell }

view FaultScreen(number: Int) at "/faults/{number}" in Shell {
  live me = await Server.account.me()
  live file = await Server.faults.one(number)
  live fault = @file.summary

  <title>"F-{number} {@fault.title}"</title>
  <main class="flow">
    <header>
      <div class="stack heading">
        <hgroup>
          <h1>{@fault.title}</h1>
          <p>"F-{number} · first seen on the night of {locale.date(@fault.first_seen)}"</p>
        </hgroup>
        <div class="row">
          <StageBadge fault={@fault}/>
          <ConditionTags conditions={@fault.conditions}/>
          <small class="muted">"Test length: {in_minutes(@fault.minutes)}"</small>
        </div>
      </div>
      if @me.may.has(:report) {
        if @file.can_be_withdrawn { <WithdrawButton fault={@fault}/> }
        <a class="button ghost" href="/faults/{number}/amend">"Amend"</a>
        if @file.logged_as is some(fault) {
          <CameBackButton seen={number} fault={fault} night={@file.latest_night}/>
        }
      }
    </header>
    <div class="file">
      <aside class="stack">
        <Status file={@file}/>
        if @me.may.has(:repair) and @fault.stage is :open | :waiting | :reopened {
          <RepairForm fault={@fault}/>
        }
      </aside>
      <div class="story">
        <AmendedDetails file={@file}/>
        if @fault.repaired is not none {
          <section class="stack">
            <h2>"Nights since the latest repair"</h2><Evidence file={@file}/>
          </section>
        }
        <section class="stack">
          <h2>"History"</h2>
          <History events={@file.history}/>
          if @me.may.has(:comment) { <CommentForm number={number}/> }
        </section>
      </div>
    </div>
  </main>
}

// The history begins with the details as they were reported, so only later ones need showing.
view AmendedDetails(file: FaultFile) {
  details = file.report.details

  if details.is_blank() or details == file.history.first()?.text { return }
  <section class="stack" aria-label="Details">
    <h2>"Details"</h2><p class="written">{details}</p>
  </section>
}

// Says in words where the fault stands, and what has to happen next.
view Status(file: FaultFile) {
  fault = file.summary

  <div class="card standing" role="status">
    if fault.stage is :waiting | :closed { <ProofMoons proofs={fault.proofs}/> }
    match fault.stage {
      :open => {
        <h2>"Waiting for a repair"</h2>
        <p>"No night counts until a day engineer has recorded one."</p>
      }
      :reopened => {
        <h2>"The repair didn't hold"</h2>
        <p>"No night counts until a day engineer has recorded another."</p>
      }
      :waiting => {
        <h2>"{(nights_to_close - fault.proofs).with_noun("more night", "more nights")} to go"</h2>
        if fault.repaired is some(repair) {
          together = if fault.conditions.size > 1 { " together" } else { "" }
          <p>
            "Nights with {names(fault.conditions)}{together} for at least {in_minutes(fault.minutes)} count from {locale.date(repair.counts_from)}."
          </p>
          if repair.was_harder { <p>"Earlier nights had a harder test."</p> }
        }
      }
      :withdrawn => {
        <h2>"The report was withdrawn"</h2>
        if fault.duplicate_of is some(original) {
          <p>"It's a duplicate of " <a href="/faults/{original}">"F-{original}"</a> "."</p>
          if file.logged_as is some(other) {
            <p>"If it's seen again, that's logged as F-{other.number} coming back."</p>
          }
          <p>"If it wasn't a duplicate after all, report it afresh."</p>
        } else {
          <p>"If a night's log says that it came back, it will need a repair after all."</p>
        }
      }
      :closed => {
        <h2>"The repair is proved"</h2>
        <p>"It has held on {fault.proofs} nights that tested it. Any recurrence will reopen it."</p>
      }
    }
  </div>
}
