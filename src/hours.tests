fn span(from: Size, to: Size) -> Span { Span { from, to } }

const night = span(0, 780)

test "spans are joined where they overlap or touch, and nowhere else" {
  expect joined([span(375, 390), span(330, 370), span(370, 380)]) == [span(330, 390)]
  expect joined([span(0, 100), span(10, 20), span(101, 102)]) == [span(0, 100), span(101, 102)]
}

test "a stretch is unbroken, and the earliest of equals wins" {
  hours: Hours = [
    Timing { condition: 1, spans: joined([span(240, 360), span(480, 600)]) },
    Timing { condition: 2, spans: joined([span(0, 300), span(500, 780)]) },
    Timing { condition: 3, spans: joined([span(360, 480)]) },
  ]
  expect longest(hours, [1], night) == span(240, 360)
  expect longest(hours, [1, 2], night) == span(500, 600)
  expect longest(hours, [1, 2], span(0, 550)) == span(240, 300)
  expect longest(hours, [1, 3], night).minutes() == 0
  expect longest(hours, [4], night) == night and longest(hours, [], night) == night
}

// A night of 24 minutes, so that spans often touch and tie.
type Start = Int where 0 <= it <= 23
type Length = Int where 1 <= it <= 8
type Id = Int where 1 <= it <= 3

test "the longest stretch is the one that's found by trying each minute" (
  typed: List<(Id, Start, Length)>,
  ids: List<Id>,
  start: Start,
  end: Start,
) {
  var hours = Hours()
  for id in Set.of(typed.map(it => it.0)) {
    spans = joined(typed.filter(it => it.0 == id).map(it => span(it.1, it.1 + it.2)))
    hours.push(Timing { condition: id, spans })
  }

  within = span(min(start, end), max(start, end))
  var best = span(within.from, within.from), run = 0
  for minute in within.from..within.to {
    is_met = ids.all(id => {
      own = typed.filter(it => it.0 == id)
      own.is_empty() or own.any(it => it.1 <= minute < it.1 + it.2)
    })

    run = if is_met { run + 1 } else { 0 }
    if run > best.minutes() { best = span(minute + 1 - run, minute + 1) }
  }

  expect longest(hours, ids.map(id => Int(id)), within) == best
}
