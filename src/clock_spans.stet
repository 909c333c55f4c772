// Spans as people type and read them, by Chile's clocks.
import calls
import time { Date, TimeOfDay }
import ./calendar
import ./hours { held, Hours, Span, Timing }

pub type ClockTime = TimeOfDay where it.second == 0 and it.ms == 0, "Give the time to the minute."

// `id` only tells a form's rows apart. It mustn't be a `key`, or a form would merge two people's
// spans one by one, into hours that neither gave.
pub data TypedSpan { id: Int, from: ClockTime, to: ClockTime }

// A condition's tick and hours, which is none if it's unticked, and empty if it lasts all night. To
// a form that's one part, so if two people change it, the form asks whose to keep.
pub type TypedHours = List<TypedSpan>?

pub data Tick { key condition: Int, spans: TypedHours = none }

pub data ShownSpan { span: Span, from: TimeOfDay, to: TimeOfDay }

pub fn shown(night: Date, span: Span) -> ShownSpan {
  claim result.span == span

  ShownSpan {
    span,
    from: calendar.clock_at(night, span.from),
    to: calendar.clock_at(night, span.to),
  }
}

// This is empty if the condition lasted all night.
pub fn shown_for(night: Date, saved: Hours, id: Int) -> List<ShownSpan> {
  saved.first_where(it => it.condition == id)?.spans.map(span => shown(night, span)) else []
}

pub fn for_form(night: Date, ticked: [Int], saved: Hours, id: Int) -> Tick {
  claim result.condition == id and (result.spans is not none) == ticked.has(id)

  if not ticked.has(id) { return Tick { condition: id } }
  spans =
    shown_for(night, saved, id).map(it => TypedSpan { id: it.span.from, from: it.from, to: it.to })

  Tick { condition: id, spans }
}

// Each span is inside the night, and ends after it starts.
pub spec fn are_fair(night: Date, typed: [TypedSpan]) -> Bool {
  every row in typed { is_fair(night, row) }
}

spec fn is_fair(night: Date, row: TypedSpan) -> Bool {
  calendar.minute_at(night, row.from) is some(from)
    and calendar.minute_at(night, row.to) is some(to)
    and from < to
}

// No minute is lost and none is made up. A condition that was given no span lasted all night.
pub spec fn is_as_typed(saved: Hours, night: Date, id: Int, typed: [TypedSpan]) -> Bool {
  opaque

  every minute: Int {
    held(saved, id, minute)
      == (typed.is_empty() or any row in typed { includes(night, row, minute) })
  }
}

spec fn includes(night: Date, row: TypedSpan, minute: Int) -> Bool {
  calendar.minute_at(night, row.from) is some(from)
    and calendar.minute_at(night, row.to) is some(to)
    and from <= minute < to
}

// The hours to save for one ticked condition. `field` is where its form has the spans.
pub fn checked(night: Date, id: Int, typed: [TypedSpan], field: Str) -> Hours {
  claim succeeds == are_fair(night, typed)
  claim if succeeds {
    is_as_typed(result, night, id, typed) and every it in result { it.condition == id }
  }

  var spans = List<Span>()
  for i, row in typed {
    invariant are_fair(night, typed[..i])
    invariant every minute: Int {
      hours.covers(spans, minute) == any it in typed[..i] { includes(night, it, minute) }
    }

    from = minute_at(night, row.from, "{field}[{i}].from")
    to = minute_at(night, row.to, "{field}[{i}].to")
    if to <= from {
      fail calls.invalid("A span has to end after it starts.", field: "{field}[{i}].to")
    }

    spans.push(Span { from, to })
  }

  if typed.is_empty() { [] } else { [Timing { condition: id, spans: hours.joined(spans) }] }
}

fn minute_at(night: Date, time_of_day: TimeOfDay, field: Str) -> Size {
  if calendar.minute_at(night, time_of_day) is some(minute) { return minute }
  if calendar.is_by_night(time_of_day) {
    fail calls.invalid("The clocks skip that time, since they go forward this night.", field: field)
  }

  fail calls.invalid("Give a time in the night, from 18:00 to 07:00.", field: field)
}
