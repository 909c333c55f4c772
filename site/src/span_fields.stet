// The fields that give one condition its hours.
import editing { Draft }
import icons { Icon }
import ../../src/clock_spans { TypedHours }
import ../../src/conditions { Condition }

pub view HoursHint() {
  <p class="muted">
    "A ticked condition lasts all night, unless you give it one or more spans, such as 22:15–01:30. Times are Chile's, from 18:00 to 07:00."
  </p>
}

pub view SpanFields(edit spans: Draft<TypedHours>, condition: Condition) {
  <div class="hours" role="group" aria-label="Hours of {condition.name}" form-part={edit @spans}>
    <strong>{condition.name}</strong>
    <div class="spans">
      if @spans.is_empty() { <span class="muted">"All night"</span> }
      for i, row in @spans key row.id.text() {
        name = "{condition.name}, span {i + 1}"

        <div class="span">
          <input type="time" aria-label="{name}, from" value={edit @spans[i].from} required/>
          <span>"–"</span>
          <input type="time" aria-label="{name}, to" value={edit @spans[i].to} required/>
          <button
            type="button"
            class="ghost icon"
            aria-label="Remove {name}"
            on.click={_ = @spans.remove(i)}
          >
            <Icon name={icons.x}/>
          </button>
        </div>
      }
    </div>
    <button
      type="button"
      class="ghost small"
      aria-label="Add a span to {condition.name}"
      on.click={@spans.add().id.set(Random.below(1 << 50))}
    >
      <Icon name={icons.plus}/>"Add a span"
    </button>
  </div>
}
