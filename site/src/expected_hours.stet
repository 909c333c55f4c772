// The hours of a condition that's expected tonight, and the form that changes them.
import editing { Draft }
import icons { Icon }
import time { Date }
import widgets/dialog
import ../../src/conditions { Condition }
import ../../src/tonight { HoursForm, Plan }
import ./labels { hours_text }
import ./span_fields { HoursHint, SpanFields }

pub view ExpectedHours(plan: Plan, condition: Condition, may_change: Bool) {
  var is_editing = false
  live saved = HoursForm { spans: plan.spans.filter(row => row.condition == condition.id) }

  <li>
    <div>
      {condition.name}<small>{hours_text(@saved.spans.map(row => (row.from, row.to)))}</small>
    </div>
    if may_change {
      <button
        class="ghost small"
        aria-label="Set the hours of {condition.name}"
        on.click={@is_editing = true}
      >
        <Icon name={icons.clock}/>"Hours"
      </button>
    }
    if @is_editing {
      <HoursDialog
        date={plan.date}
        condition={condition}
        saved={@saved}
        on.close={@is_editing = false}
      />
    }
  </li>
}

view HoursDialog(date: Date, condition: Condition, saved: HoursForm, on.close) {
  var draft = Draft.of(saved)

  <dialog.Dialog aria-label="Expected hours" on.close={on.close()}>
    <form
      edits={edit @draft}
      key={condition.id}
      on.submit={
        await Server.tonight.set_hours(condition.id, date, form)
        await on.close()
      }
    >
      <h2>"When is it expected?"</h2>
      <HoursHint/>
      <SpanFields spans={edit @draft.spans} condition={condition}/>
      <footer>
        <button type="button" on.click={on.close()}>"Cancel"</button>
        <button class="primary">"Save the hours"</button>
      </footer>
    </form>
  </dialog.Dialog>
}
