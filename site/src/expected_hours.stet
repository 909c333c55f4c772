// The hours of a condition that's expected tonight, and the form that changes them.
import editing { Draft }
import icons { Icon }
import time { Date }
import widgets/dialog
import ../../src/conditions { Condition }
import ../../src/forecasts { HoursForm }
import ../../src/tonight { Plan }
import ./labels { hours_text }
import ./span_fields { HoursHint, SpanFields }

// The form is outside the list, so that it stays open if a colleague unticks its condition.
pub view ExpectedHours(plan: Plan, catalog: [Condition], may_change: Bool) {
  var editing_id: Int? = none
  live forms = Map.of(plan.expected, it => (it.condition, it.hours))

  if not plan.expected.is_empty() {
    <ul class="list" aria-label="Hours">
      for condition in catalog {
        spans = @forms.get(condition.id)?.spans else continue

        <li>
          <div>
            {condition.name}<small>{hours_text(spans.map(row => (row.from, row.to)))}</small>
          </div>
          if may_change {
            <button
              class="ghost small"
              aria-label="Set the hours of {condition.name}"
              on.click={@editing_id = condition.id}
            >
              <Icon name={icons.clock}/>"Hours"
            </button>
          }
        </li>
      }
    </ul>
  }
  for condition in catalog if condition.id == @editing_id {
    <HoursDialog
      date={plan.date}
      condition={condition}
      saved={@forms.get(condition.id) else HoursForm {}}
      on.close={@editing_id = none}
    />
  }
}

view HoursDialog(date: Date, condition: Condition, saved: HoursForm, on.close) {
  var draft = Draft.of(saved)

  <dialog.Dialog aria-label="Expected hours" on.close={on.close()}>
    <form
      edits={edit @draft}
      key={condition.id}
      on.submit={
        await Server.forecasts.set_hours(condition.id, date, form)
        await on.close()
      }
    >
      <h2>"When is it expected?"</h2>
      <HoursHint/>
      if @draft.spans.is_on() {
        <SpanFields spans={edit @draft.spans} condition={condition}/>
      } else {
        <p class="alert warning">"{condition.name} is no longer expected."</p>
      }
      <footer>
        <button type="button" on.click={on.close()}>"Cancel"</button>
        <button class="primary">"Save the hours"</button>
      </footer>
    </form>
  </dialog.Dialog>
}
