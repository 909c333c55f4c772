import ./calendar
import ./crew { cold, march, wind }
import ./records { Entry, Stamp }

const humid = 3

fn noon(day: Int) -> Moment { calendar.begins(march(day)) - 6h }

fn night_of(day: Int, conditions: List<Int>, came_back: List<Int> = []) -> Night {
  Night {
    date: march(day),
    begins: calendar.begins(march(day)),
    ends: calendar.ends(march(day)),
    entry: Entry { conditions, came_back },
    signed: Stamp { user_id: "olga", at: noon(day + 1) },
    signed_off: Stamp { user_id: "olga", at: noon(day + 1) },
  }
}

fn hard_nights(days: [Int]) -> List<Night> { days.map(day => night_of(day, [cold, wind])) }

// Fault 7 comes on in cold and wind together.
fn repaired_at(repairs: List<Moment>) -> Case {
  report = Report { title: "Sticks", conditions: [cold, wind] }
  Case { number: 7, report, amendments: Frozen.of([]), repairs, repairer: "ed" }
}

test "a night needs all of the fault's conditions, and may have more" {
  log = [
    night_of(5, [cold]),
    night_of(6, [humid, wind, cold]),
    night_of(7, [wind]),
    night_of(8, []),
  ]
  expect repaired_at([noon(5)]).standing(log, noon(30)).proofs == [march(6)]
}

test "the third night closes a fault, once that night is over" {
  (case, log, dawn) = (repaired_at([noon(5)]), hard_nights([5, 9, 20]), calendar.ends(march(20)))
  expect case.verdict(log[2], dawn - 1ms) is :under_way
  expect case.standing(log, dawn - 1ms).stage is :waiting
  expect case.standing(log, dawn).stage is :closed
}

test "quiet nights don't close a fault that nobody has repaired" {
  expect repaired_at([]).standing(hard_nights([5, 6, 7]), noon(30)).stage is :open
  expect repaired_at([noon(5)]).standing([], noon(30)).stage is :waiting
}

test "only the nights after the latest repair count, whatever order the repairs are in" {
  case = repaired_at(each([noon(5), noon(7)], [noon(7), noon(5)]))
  expect case.standing(hard_nights([4, 5, 6, 7]), noon(30)).proofs == [march(7)]
}

test "a recurrence reopens a fault in any conditions, and later quiet nights don't close it" {
  log = hard_nights([5, 6, 7]) + [night_of(8, [], came_back: [7])] + hard_nights([9, 10, 11])
  standing = repaired_at([noon(5)]).standing(log, noon(30))
  expect standing.stage is :reopened and standing.recurrences == [march(8)]
  expect repaired_at([noon(5), noon(9)]).standing(log, noon(30)).stage is :closed
}

test "another fault's recurrence doesn't spoil a night" {
  expect repaired_at([noon(5)]).verdict(night_of(5, [cold, wind], came_back: [8]), noon(30))
    is :proof
}

test "the night in which a repair is made can count against it, but not for it" {
  (quiet, bad) = (night_of(5, [cold, wind]), night_of(5, [cold, wind], came_back: [7]))
  case = repaired_at([each(quiet.begins, quiet.ends - 1ms)])
  expect case.verdict(quiet, noon(30)) is :before_repair
  expect case.verdict(bad, noon(30)) is :came_back
  expect repaired_at([bad.ends]).verdict(bad, noon(30)) is :before_repair
}

test "a night that nobody else signed off can count against a repair, but not for it" {
  (case, by_ed) = (repaired_at([noon(5)]), Stamp { user_id: "ed", at: noon(6) })
  (quiet, bad) = (night_of(5, [cold, wind]), night_of(5, [cold, wind], came_back: [7]))
  expect case.verdict(Night { ..quiet, signed_off: none }, noon(30)) is :not_signed_off
  expect case.verdict(Night { ..quiet, signed_off: by_ed }, noon(30)) is :signed_by_repairer
  expect case.verdict(Night { ..bad, signed_off: each(none, some(by_ed)) }, bad.begins)
    is :came_back
}

test "a night needs just what the fault had as it began, and what it has now" {
  (night, case) = (night_of(6, [cold, wind]), repaired_at([noon(5)]))
  for (added, removed, verdict) in [
    (noon(5), night.begins - 1ms, Verdict.proof),
    (noon(5), night.begins, Verdict.lacked_then),
    (night.begins - 1ms, noon(9), Verdict.lacked_then),
    (night.begins, noon(9), Verdict.proof),
  ] {
    amendments: List<Amendment> = [
      Amendment { id: "a", at: added, had: Report { title: "Sticks", conditions: [cold, wind] } },
      Amendment {
        id: "b",
        at: removed,
        had: Report { title: "Sticks", conditions: [cold, wind, humid] },
      },
    ]
    expect Case { ..case, amendments: Frozen.of(amendments) }.verdict(night, noon(30)) == verdict
  }
}

test "a night needs the greater of the fault's length now and as it began" {
  var night = night_of(6, [cold, wind])
  night.entry.hours.push(hours.Timing {
    condition: wind,
    spans: hours.joined([Span { from: 100, to: 190 }]),
  })

  lengths: List<(TestLength, TestLength, Moment, Verdict)> = [
    (91, 90, night.begins - 1ms, :proof),
    (91, 90, night.begins, :too_short),
    (90, 91, noon(9), :too_short),
    (90, 1, noon(9), :proof),
  ]

  for (was, minutes, at, verdict) in lengths {
    had = Report { title: "Sticks", conditions: [cold, wind], minutes: was }
    amendments: List<Amendment> = [Amendment { id: "a", at, had }]
    report = Report { ..had, minutes }
    case = Case { ..repaired_at([noon(5)]), report, amendments: Frozen.of(amendments) }
    expect case.verdict(night, noon(30)) == verdict
  }
}
