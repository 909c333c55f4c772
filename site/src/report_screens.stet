// Where an operator reports a fault, or amends a report.
import drafts
import editing { Draft }
import router
import ../../src/conditions { Condition }
import ../../src/faults
import ../../src/records { Report }
import ../../src/reports { NewFault }
import ./condition_picker { ConditionPicker }
import ./layout { Field, Shell }

view NewReport() at "/report" in Shell {
  live night = await Server.reports.usual_night()
  live catalog = await Server.conditions.list()
  var draft = Draft<NewFault>.blank().preset((edit new) => new.first_seen.set(@night))

  <title>"Report a fault"</title>
  <main class="flow narrow">
    <hgroup>
      <h1>"Report a fault"</h1>
      <p>"If a known fault has come back, tick it in the night's log instead."</p>
    </hgroup>
    <form
      edits={edit @draft}
      key={1}
      on.submit={
        number = await Server.reports.add(form)
        form.reset()
        router.push("/faults/{number}")
      }
    >
      <ReportFields report={edit @draft.report} catalog={@catalog}/>
      <Field label="Night it was first seen" type="date" value={edit @draft.first_seen} required/>
      <drafts.Autosave name="report"/>
      <footer><button class="primary">"Report fault"</button></footer>
    </form>
  </main>
}

view AmendReport(number: Int) at "/faults/{number}/amend" in Shell {
  live file = await Server.faults.one(number)
  live catalog = await Server.conditions.list()
  var draft = Draft.of(@file.report)

  <title>"Amend F-{number}"</title>
  <main class="flow narrow">
    <hgroup>
      <h1>"Amend F-{number}"</h1>
      <p>"Its history will show what you changed."</p>
    </hgroup>
    <form
      edits={edit @draft}
      key={number}
      on.submit={
        await Server.reports.amend(number, form)
        router.push("/faults/{number}")
      }
    >
      <ReportFields report={edit @draft} catalog={@catalog} saved_ticks={@file.report.conditions}/>
      <p class="muted">
        "Taking a condition off works only forwards. So does shortening the test. A night still needs what the fault had when it began, so from 18:00 it's too late for that night."
      </p>
      if @file.summary.stage is :waiting | :closed {
        <p class="alert warning">
          "If you add a condition or lengthen the test, the nights since the repair are counted again. That can put a closed fault back to awaiting proof."
        </p>
      }
      <drafts.Autosave name="amendment"/>
      <footer>
        <button class="primary">"Save"</button>
        <button
          type="button"
          on.click={
            form.reset()
            router.push("/faults/{number}")
          }
        >
          "Cancel"
        </button>
      </footer>
    </form>
  </main>
}

view ReportFields(edit report: Draft<Report>, catalog: [Condition], saved_ticks: [Int] = []) {
  live ticked = @report.conditions.filter_map(tick => tick.value())

  <Field label="What went wrong" value={edit @report.title} required autocomplete="off"/>
  <label>"Details" <textarea rows="3" value={edit @report.details}></textarea></label>
  <fieldset>
    <legend>"Conditions that bring it on"</legend>
    <p class="muted">
      "Only nights that have all of these will test a repair. If it can happen on any working night, tick one that's always true then, such as “Dome open”."
    </p>
    <ConditionPicker catalog={catalog} in_use={saved_ticks + @ticked}>
      view checkbox(condition) {
        <input type="checkbox" checked={edit @report.conditions} value={condition.id}/>
      }
    </ConditionPicker>
    <small><a href="/conditions" target="_blank">"Add a condition that isn't here"</a></small>
  </fieldset>
  <Field label="Test length, in minutes" inputmode="numeric" value={edit @report.minutes} required/>
  <p class="muted">
    "A night tests a repair only if these conditions hold together for this long, without a break."
  </p>
}
