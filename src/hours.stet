// When in a night its conditions held, and for how long they held together. Time here is in real
// minutes since the night began, so a change of clocks makes no difference.

// The minutes from `from`, up to but not including `to`.
pub data Span { from: Size, to: Size } where from <= to

pub fn Span.minutes(self) -> Int { @to - @from }

// One condition's spans, in order and with a gap between each and the next.
pub type Spans = List<Span> where are_apart(it)

fn are_apart(spans: [Span]) -> Bool {
  every i in 1..spans.size { spans[i - 1].to < spans[i].from }
}

pub data Timing { condition: Int, spans: Spans }

// A ticked condition that isn't here lasted all night.
pub type Hours = List<Timing>

// ## What hours mean, minute by minute
// The claims use these and the code doesn't, so that one slip can't change both.

pub spec fn covers(spans: [Span], minute: Int) -> Bool {
  any span in spans { span.from <= minute < span.to }
}

pub spec fn held(hours: Hours, id: Int, minute: Int) -> Bool {
  every timing in hours { timing.condition != id or covers(timing.spans, minute) }
}

spec fn all_held(hours: Hours, ids: [Int], minute: Int) -> Bool {
  every id in ids { held(hours, id, minute) }
}

// These conditions held together in every minute from `from` until `to`.
pub spec fn is_unbroken(hours: Hours, ids: [Int], from: Int, to: Int) -> Bool {
  every minute in from..to { all_held(hours, ids, minute) }
}

// They held together for one unbroken stretch of this many minutes, between `start` and `end`.
pub spec fn lasted(hours: Hours, ids: [Int], minutes: Int, start: Int, end: Int) -> Bool {
  any from: Int {
    start <= from and from + minutes <= end and is_unbroken(hours, ids, from, from + minutes)
  }
}

// No other stretch between `start` and `end` is longer, or as long and earlier.
pub spec fn is_longest(stretch: Span, hours: Hours, ids: [Int], start: Int, end: Int) -> Bool {
  start <= stretch.from
    and stretch.to <= end
    and is_unbroken(hours, ids, stretch.from, stretch.to)
    and every from in start..end {
      every to in from + 1..=end {
        if is_unbroken(hours, ids, from, to) { is_no_worse(stretch, from, to) }
      }
    }
}

spec fn is_no_worse(stretch: Span, from: Int, to: Int) -> Bool {
  to - from < stretch.to - stretch.from
    or (to - from == stretch.to - stretch.from and stretch.from <= from)
}

// ## The code

// Joins the spans that overlap or touch.
pub fn joined(spans: [Span]) -> Spans {
  claim every minute: Int { covers(result, minute) == covers(spans, minute) }

  var apart = List<Span>()
  for span in spans.sorted_by(it => it.from) {
    if apart.last() is some(last) and span.from <= last.to {
      apart[apart.size - 1] = Span { from: last.from, to: max(last.to, span.to) }
    } else {
      apart.push(span)
    }
  }

  Spans.of(apart) else panic("they've been joined")
}

// The longest stretch in which these conditions all held, and the earliest of equals. It's empty if
// they never did.
pub fn longest(hours: Hours, ids: [Int], within: Span) -> Span {
  claim is_longest(result, hours, ids, within.from, within.to)

  var best = Span { from: within.from, to: within.from }, at = within.from
  while at < within.to {
    next = next_stretch(hours, ids, at, within.to)
    if next.minutes() > best.minutes() { best = next }
    at = next.to
  }

  best
}

// Looks ahead to the first minute at which one of the conditions stops, and returns the stretch
// that ends there, which may be empty.
fn next_stretch(hours: Hours, ids: [Int], at: Size, end: Size) -> Span {
  var from = at, to = end
  for timing in hours {
    if not ids.has(timing.condition) { continue }
    span = next_span(timing.spans, at) else return Span { from: end, to: end }
    (from, to) = (max(from, span.from), min(to, span.to))
  }

  Span { from: min(from, to), to }
}

// The first span that isn't over by this minute.
fn next_span(spans: Spans, at: Int) -> Span? { spans.get(spans.partition_point(it => it.to <= at)) }
