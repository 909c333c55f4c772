// When in a night its conditions held, and for how long they held together. Time here is in real
// minutes since the night began, so a change of clocks makes no difference.

// The minutes from `from`, up to but not including `to`.
pub data Span { from: Size, to: Size } where from <= to

pub fn Span.minutes(self) -> Int { @to - @from }

// One condition's spans, in order and with a gap between each and the next.
pub type Spans = List<Span> where are_apart(it)

fn are_apart(spans: [Span]) -> Bool {
  every i in 1..spans.size { spans[i - 1].to < spans[i].from }
}

pub data Timing { condition: Int, spans: Spans }

// A ticked condition that isn't here lasted all night.
pub type Hours = List<Timing>

// ## What hours mean, minute by minute
// The claims use these and the code doesn't, so that one slip can't change both.

pub spec fn covers(spans: [Span], minute: Int) -> Bool {
  any span in spans { span.from <= minute < span.to }
}

pub spec fn held(hours: Hours, id: Int, minute: Int) -> Bool {
  every timing in hours { timing.condition != id or covers(timing.spans, minute) }
}

spec fn all_held(hours: Hours, ids: [Int], minute: Int) -> Bool {
  every id in ids { held(hours, id, minute) }
}

// These conditions held together in every minute from `from` until `to`.
pub spec fn is_unbroken(hours: Hours, ids: [Int], from: Int, to: Int) -> Bool {
  every minute in from..to { all_held(hours, ids, minute) }
}

// They held together for one unbroken stretch of this many minutes, between `start` and `end`.
pub spec fn lasted(hours: Hours, ids: [Int], minutes: Int, start: Int, end: Int) -> Bool {
  opaque

  any from: Int {
    start <= from and from + minutes <= end and is_unbroken(hours, ids, from, from + minutes)
  }
}

// No other stretch between `start` and `end` is longer, or as long and earlier.
pub spec fn is_longest(stretch: Span, hours: Hours, ids: [Int], start: Int, end: Int) -> Bool {
  opaque

  start <= stretch.from
    and stretch.to <= end
    and is_unbroken(hours, ids, stretch.from, stretch.to)
    and is_unbeaten(stretch, hours, ids, start, end)
}

spec fn is_unbeaten(stretch: Span, hours: Hours, ids: [Int], start: Int, end: Int) -> Bool {
  every from in start..end {
    every to in from + 1..=end {
      if is_unbroken(hours, ids, from, to) { is_no_worse(stretch, from, to) }
    }
  }
}

spec fn is_no_worse(stretch: Span, from: Int, to: Int) -> Bool {
  to - from < stretch.to - stretch.from
    or (to - from == stretch.to - stretch.from and stretch.from <= from)
}

// ## The code

// Joins the spans that overlap or touch.
pub fn joined(spans: [Span]) -> Spans {
  claim every minute: Int { covers(result, minute) == covers(spans, minute) }

  var apart = List<Span>()
  in_order = spans.sorted_by(it => it.from)
  for i, span in in_order {
    invariant are_apart(apart)
    invariant apart.size == 0 or (i > 0 and apart[apart.size - 1].from <= in_order[i - 1].from)
    invariant every minute: Int { covers(apart, minute) == covers(in_order[..i], minute) }

    if apart.last() is some(last) and span.from <= last.to {
      apart[apart.size - 1] = Span { from: last.from, to: max(last.to, span.to) }
    } else {
      apart.push(span)
    }
  }

  Spans.of(apart) else panic("they've been joined")
}

// The longest stretch in which these conditions all held, and the earliest of equals. It's empty if
// they never did.
pub fn longest(hours: Hours, ids: [Int], within: Span) -> Span {
  claim is_longest(result, hours, ids, within.from, within.to)
  claim every minutes: Int {
    minutes < 1
      or lasted(hours, ids, minutes, within.from, within.to) == (minutes <= result.to - result.from)
  }

  var best = Span { from: within.from, to: within.from }, at = within.from
  while at < within.to {
    invariant within.from <= best.from and best.to <= at <= within.to
    invariant at == within.from or at == within.to or not all_held(hours, ids, at)
    invariant is_unbroken(hours, ids, best.from, best.to)
    invariant is_unbeaten(best, hours, ids, within.from, at)

    next = next_stretch(hours, ids, at, within.to)
    if next.minutes() > best.minutes() { best = next }
    at = next.to
  }

  prove every minutes: Int {
    minutes < 1
      or lasted(hours, ids, minutes, within.from, within.to) == (minutes <= best.to - best.from)
  } by {
    longest_decides(best, hours, ids, within, minutes)
  }

  best
}

// Looks ahead to the first minute at which one of the conditions stops, and returns the stretch
// that ends there, which may be empty.
fn next_stretch(hours: Hours, ids: [Int], at: Size, end: Size) -> Span {
  proved require at < end
  claim at <= result.from and at < result.to <= end
  claim every minute in at..result.to { all_held(hours, ids, minute) == (minute >= result.from) }
  claim result.to == end or not all_held(hours, ids, result.to)

  var from = at, to = end
  for i, timing in hours {
    invariant at <= from and at < to <= end
    invariant every minute in at..to {
      (minute >= from)
        == every it in hours[..i] { not ids.has(it.condition) or covers(it.spans, minute) }
    }

    invariant to == end or not all_held(hours, ids, to)

    if not ids.has(timing.condition) { continue }
    span = next_span(timing.spans, at) else return Span { from: end, to: end }
    (from, to) = (max(from, span.from), min(to, span.to))
  }

  Span { from: min(from, to), to }
}

// The first span that isn't over by this minute.
fn next_span(spans: Spans, at: Int) -> Span? {
  claim if result is some(span) {
    at < span.to
      and not covers(spans, span.to)
      and every minute in at..span.to { covers(spans, minute) == (minute >= span.from) }
  } else {
    every minute: Int { minute < at or not covers(spans, minute) }
  }

  proof all_are_apart(spans)
  spans.get(spans.partition_point(it => it.to <= at))
}

// ## Lemmas

proof fn all_are_apart(spans: [Span]) {
  require are_apart(spans)
  claim every j in 0..spans.size {
    every i in 0..j { spans[i].to < spans[j].from }
  }

  if spans.size > 1 { all_are_apart(spans[..spans.size - 1]) }
}

proof fn longest_decides(stretch: Span, hours: Hours, ids: [Int], within: Span, minutes: Int) {
  require is_longest(stretch, hours, ids, within.from, within.to)
  claim minutes < 1
    or lasted(hours, ids, minutes, within.from, within.to) == (minutes <= stretch.to - stretch.from)

  if 1 <= minutes <= stretch.to - stretch.from {
    prove is_unbroken(hours, ids, stretch.from, stretch.from + minutes)
  }
}

pub proof fn all_night_lasts(hours: Hours, ids: [Int], within: Span, minutes: Int) {
  require hours.is_empty()
  claim minutes < 1
    or lasted(hours, ids, minutes, within.from, within.to) == (minutes <= within.to - within.from)

  prove is_unbroken(hours, ids, within.from, within.from + minutes)
}

// Other conditions last as long, if each is one of these or held throughout.
pub proof fn others_last(hours: Hours, ids: [Int], others: [Int], minutes: Int, within: Span) {
  require lasted(hours, ids, minutes, within.from, within.to)
  require every id in others {
    ids.has(id) or is_unbroken(hours, [id], within.from, within.to)
  }

  claim lasted(hours, others, minutes, within.from, within.to)
}
