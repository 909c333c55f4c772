// Spans as people type and read them, by Chile's clocks.
import calls
import time { Date, TimeOfDay }
import ./calendar
import ./hours { held, Hours, Span, Timing }

pub type ClockTime = TimeOfDay where it.second == 0 and it.ms == 0, "Give the time to the minute."

// A row of a form. `id` only tells it from the others, so that two people's edits can be merged.
pub data TypedSpan { key id: Int, condition: Int, from: ClockTime, to: ClockTime }

pub data ShownSpan { span: Span, from: TimeOfDay, to: TimeOfDay }

pub fn shown(night: Date, span: Span) -> ShownSpan {
  claim result.span == span

  ShownSpan {
    span,
    from: calendar.clock_at(night, span.from),
    to: calendar.clock_at(night, span.to),
  }
}

// This is empty if the condition lasted all night.
pub fn shown_for(night: Date, saved: Hours, id: Int) -> List<ShownSpan> {
  saved.first_where(it => it.condition == id)?.spans.map(span => shown(night, span)) else []
}

pub fn for_form(night: Date, saved: Hours) -> List<TypedSpan> {
  var rows = List<TypedSpan>()
  for timing in saved {
    condition = timing.condition
    for span in timing.spans {
      ShownSpan { from, to, .. } = shown(night, span)
      id = (condition * 1_000 + span.from) * 1_000 + span.to  // No night has 1,000 minutes.
      rows.push(TypedSpan { id, condition, from, to })
    }
  }

  rows
}

// Each span of a ticked condition is inside the night, and ends after it starts.
pub spec fn are_fair(night: Date, ticked: [Int], typed: [TypedSpan]) -> Bool {
  every row in typed { not ticked.has(row.condition) or is_fair(night, row) }
}

spec fn is_fair(night: Date, row: TypedSpan) -> Bool {
  calendar.minute_at(night, row.from) is some(from)
    and calendar.minute_at(night, row.to) is some(to)
    and from < to
}

// No minute is lost and none is made up. A condition that was given no span lasted all night.
pub spec fn is_as_typed(saved: Hours, night: Date, id: Int, typed: [TypedSpan]) -> Bool {
  opaque

  every minute: Int {
    held(saved, id, minute)
      == ((every row in typed { row.condition != id })
        or any row in typed { row.condition == id and includes(night, row, minute) })
  }
}

spec fn includes(night: Date, row: TypedSpan, minute: Int) -> Bool {
  calendar.minute_at(night, row.from) is some(from)
    and calendar.minute_at(night, row.to) is some(to)
    and from <= minute < to
}

// A form keeps the spans of a condition that has been unticked, so those are left out here.
pub fn checked(night: Date, ticked: [Int], typed: [TypedSpan]) -> Hours {
  claim succeeds == are_fair(night, ticked, typed)
  claim if succeeds {
    every id in ticked { is_as_typed(result, night, id, typed) }
  }

  claim if succeeds {
    every it in result { ticked.has(it.condition) }
  }

  var found = Hours()
  for i, id in ticked {
    invariant every it in found { ticked.has(it.condition) and is_timing_of(it, night, typed) }
    invariant every row in typed {
      if ticked[..i].has(row.condition) {
        is_fair(night, row) and any it in found { it.condition == row.condition }
      }
    }

    spans = spans_of(night, id, typed)
    if not spans.is_empty() {
      found.push(Timing { condition: id, spans: hours.joined(spans) })
    }
  }

  found
}

spec fn is_timing_of(timing: Timing, night: Date, typed: [TypedSpan]) -> Bool {
  (any row in typed { row.condition == timing.condition })
    and are_spans_of(timing.spans, night, timing.condition, typed)
}

spec fn are_spans_of(spans: [Span], night: Date, id: Int, typed: [TypedSpan]) -> Bool {
  every minute: Int {
    hours.covers(spans, minute)
      == any row in typed { row.condition == id and includes(night, row, minute) }
  }
}

fn spans_of(night: Date, id: Int, typed: [TypedSpan]) -> List<Span> {
  claim succeeds == every row in typed { row.condition != id or is_fair(night, row) }
  claim if succeeds {
    result.is_empty() == every row in typed { row.condition != id }
  }

  claim if succeeds { are_spans_of(result, night, id, typed) }

  var spans = List<Span>()
  for i, row in typed {
    invariant every it in typed[..i] { it.condition != id or is_fair(night, it) }
    invariant spans.is_empty() == every it in typed[..i] { it.condition != id }
    invariant are_spans_of(spans, night, id, typed[..i])

    if row.condition != id { continue }
    from = minute_at(night, row.from, "spans[{i}].from")
    to = minute_at(night, row.to, "spans[{i}].to")
    if to <= from {
      fail calls.invalid("A span has to end after it starts.", field: "spans[{i}].to")
    }

    spans.push(Span { from, to })
  }

  spans
}

fn minute_at(night: Date, time_of_day: TimeOfDay, field: Str) -> Size {
  if calendar.minute_at(night, time_of_day) is some(minute) { return minute }
  if calendar.is_by_night(time_of_day) {
    fail calls.invalid("The clocks skip that time, since they go forward this night.", field: field)
  }

  fail calls.invalid("Give a time in the night, from 18:00 to 07:00.", field: field)
}
