// The evening's plan: which of the waiting repairs tonight's expected conditions could help to
// prove.
part tonight_promise

import calls { Edit }
import time { Date }
import server/backend { Now, Tx, User }
import ../share/vocabulary { nights_to_close, Prospect }
import ./access
import ./account { Byline }
import ./calendar
import ./clock_spans { ShownSpan, TypedSpan }
import ./conditions { Condition }
import ./desk { Desk, Summary }
import ./hours { Hours, is_longest, lasted, Span }
import ./records { Fault, Forecast, Night }
import ./roles { rank }
import ./rulebook
import ./state { stamp, State }

pub data Outlook {
  fault: Summary,
  prospect: Prospect,
  needed: Int,               // how many minutes together tonight needs
  missing: List<Condition>,  // those that tonight needs and that aren't expected

  // The longest of all its conditions if tonight tests it, and otherwise of its weather. This is
  // none if some of that is missing, or if the repair came too late.
  stretch: ShownSpan? = none,
  to_extend: List<Condition> = [],  // for `within_reach`, those that are expected too briefly
}

// What each prospect means, for a night that has the expected conditions and hours.
spec fn Outlook.is_true(self, db: State, date: Date, expected: [Int], when: Hours) -> Bool {
  saved = db.faults.row(@fault.number) else return false
  (begins, end) = (calendar.begins(date), calendar.minutes_in(date))
  needs = rulebook.needs(db, @fault.number, saved, begins)
  weather = needs.filter(id => db.conditions.row(id)?.kind == :weather)
  has_weather = every id in weather { expected.has(id) }
  is_right = if not rulebook.is_repaired_before(db, @fault.number, begins) {
    @prospect is :too_soon and @stretch is none
  } else if (every id in needs { expected.has(id) }) and lasted(when, needs, @needed, 0, end) {
    @prospect == (if @fault.proofs == 2 { :closes } else { :tests })
      and @shows_longest(when, needs, end)
  } else if has_weather and lasted(when, weather, @needed, 0, end) {
    @prospect is :within_reach
      and @shows_longest(when, weather, end)
      and @asks_enough(db, needs, expected, when)
  } else {
    @prospect is :needs_weather
      and if has_weather { @shows_longest(when, weather, end) } else { @stretch is none }
  }

  is_right
    and @needed == rulebook.minutes_needed(db, @fault.number, saved, begins)
    and conditions.are_just(db, @missing, needs.filter(id => not expected.has(id)))
}

spec fn Outlook.shows_longest(self, when: Hours, ids: [Int], end: Int) -> Bool {
  @stretch is some(shown) and is_longest(shown.span, when, ids, 0, end)
}

// If the crew gives what's named the whole stretch, the rest leaves room for the test. They're
// never asked for weather, or to extend something that the fault doesn't need or that lasts all
// night.
spec fn Outlook.asks_enough(self, db: State, needs: [Int], expected: [Int], when: Hours) -> Bool {
  shown = @stretch else return false
  rest = needs.filter(id => expected.has(id) and not @to_extend.any(it => it.id == id))
  lasted(when, rest, @needed, shown.span.from, shown.span.to) and every it in @to_extend {
    needs.has(it.id)
      and when.any(timing => timing.condition == it.id)
      and db.conditions.row(it.id)?.kind != :weather
  }
}

pub data Plan {
  date: Date,
  has_begun: Bool,
  expected: List<Int>,
  spans: List<TypedSpan>,
  expected_by: Byline?,
  waiting: List<Outlook>,    // with the nearest to closing first
  to_repair: List<Summary>,  // with the reopened ones first
  unlogged: List<Date>,      // the week's nights that are over and aren't signed off
}

const nights_to_remind = 7

export query plan(_user: User, db: State, now: Now) -> Plan {
  claim succeeds and result.date == calendar.tonight(now)
  claim succeeds and result.expected == (db.forecasts.row(result.date)?.conditions else [])
  claim succeeds and every it in result.waiting {
    it.fault.is_true(db, now)
      and it.fault.stage is :waiting
      and it.is_true(db, result.date, result.expected, db.forecasts.row(result.date)?.hours else [])
  }

  claim succeeds and every fault in result.to_repair {
    fault.is_true(db, now) and fault.stage is :reopened | :open
  }

  // No fault that still needs something is left off.
  claim succeeds and every (number, saved) in db.faults.entries() {
    match rulebook.stage(db, number, saved, now) {
      :waiting => any it in result.waiting { it.fault.number == number }
      :reopened | :open => any fault in result.to_repair { fault.number == number }
      :closed | :withdrawn => true
    }
  }

  date = calendar.tonight(now)
  forecast = db.forecasts.get(date)
  expected = forecast?.conditions else []
  when = expected_hours(db, date)
  today = Desk(db, now)
  faults = today.summaries(db)
  waiting = faults.filter(fault => fault.stage is :waiting).sorted_by(fault => -fault.proofs)
  prove every fault in faults { fault.stage is not :waiting or waiting.has(fault) }
  prove every fault in waiting { fault.is_true(db, now) and fault.stage is :waiting }
  outlooks = waiting.map(fault => outlook(db, today.catalog, fault, date, expected, when))
  prove every i in 0..waiting.size { outlooks[i].fault == waiting[i] }
  prove every it in outlooks { waiting.has(it.fault) }
  prove every it in outlooks { it.fault.is_true(db, now) and it.fault.stage is :waiting }
  prove every fault in faults {
    fault.stage is not :waiting or any it in outlooks { it.fault.number == fault.number }
  }

  Plan {
    date,
    has_begun: calendar.begins(date) <= now,
    expected,
    spans: clock_spans.for_form(date, when),
    expected_by: forecast.map(it => account.byline(db, it.signed)),
    waiting: outlooks,
    to_repair: faults.filter(fault => fault.stage is :reopened)
      + faults.filter(fault => fault.stage is :open),
    unlogged: unlogged_nights(db, faults, date),
  }
}

// This takes one tick at a time, so that two operators can't undo each other's.
export mutation set_expected(
  edit db: State,
  edit tx: Tx,
  condition: Int,
  date: Date,
  is_expected: Bool,
) {
  spec was = (old db).forecasts.row(date)?.conditions else []
  claim if rulebook.are_listed(old db, was + [condition]) {
    succeeds == (tx.role == rank(:operator) and date == calendar.tonight(tx.now))
  }

  claim if succeeds {
    db.forecasts.row(date) is some(forecast) and every id: Int {
      forecast.conditions.has(id) == if id == condition { is_expected } else { was.has(id) }
    }
  }

  // A condition loses its hours only when it's unticked.
  claim if succeeds {
    expected_hours(db, date)
      == expected_hours(old db, date).filter(it => is_expected or it.condition != condition)
  }

  // What's expected never finds its way into the log.
  claim identical(db, State { ..old db, forecasts: db.forecasts })

  access.permit(tx.role, :forecast)
  check_tonight(date, tx.now)
  var ticked = (db.forecasts.get(date)?.conditions else []).filter(id => id != condition)
  if is_expected { ticked.push(condition) }
  kept = expected_hours(db, date).filter(it => is_expected or it.condition != condition)
  db.forecasts.put(date, Forecast {
    conditions: conditions.checked(db, ticked),
    signed: stamp(tx),
    hours: kept,
  })
}

pub data HoursForm { spans: List<TypedSpan> = [] }

// This too takes one condition at a time.
export mutation set_hours(
  edit db: State,
  edit tx: Tx,
  condition: Int,
  date: Date,
  change: Edit<HoursForm>,
) -> HoursForm {
  spec was = (old db).forecasts.row(date)?.conditions else []
  claim if change.over(hours_form(old db, date, condition)) returns typed {
    succeeds
        == (tx.role == rank(:operator)
          and date == calendar.tonight(tx.now)
          and was.has(condition)
          and clock_spans.are_fair(date, [condition], typed.spans))
      and if succeeds {
        clock_spans.is_as_typed(expected_hours(db, date), date, condition, typed.spans)
      }
  }

  claim if succeeds {
    change.over(hours_form(old db, date, condition)) returns _
      and db.forecasts.row(date)?.conditions == was
      and others_hours(db, date, condition) == others_hours(old db, date, condition)
  }

  claim identical(db, State { ..old db, forecasts: db.forecasts })

  access.permit(tx.role, :forecast)
  check_tonight(date, tx.now)
  ticked = db.forecasts.get(date)?.conditions else []
  if not ticked.has(condition) { fail calls.invalid("Tick that condition as expected first.") }
  typed = change.over(hours_form(db, date, condition))
  changed = others_hours(db, date, condition) + clock_spans.checked(date, [condition], typed.spans)
  db.forecasts.put(date, Forecast { conditions: ticked, signed: stamp(tx), hours: changed })
  hours_form(db, date, condition)
}

fn check_tonight(date: Date, now: Moment) {
  if date != calendar.tonight(now) {
    fail calls.invalid("That plan is for another night. Tick what's expected tonight instead.")
  }
}

fn expected_hours(db: State, date: Date) -> Hours { db.forecasts.get(date)?.hours else [] }

fn others_hours(db: State, date: Date, condition: Int) -> Hours {
  expected_hours(db, date).filter(it => it.condition != condition)
}

fn hours_form(db: State, date: Date, condition: Int) -> HoursForm {
  rows = clock_spans.for_form(date, expected_hours(db, date))
  HoursForm { spans: rows.filter(row => row.condition == condition) }
}

fn outlook(
  db: State,
  catalog: [Condition],
  fault: Summary,
  date: Date,
  expected: [Int],
  when: Hours,
) -> Outlook {
  proved require db.faults.row(fault.number) is not none and conditions.is_catalog(db, catalog)
  claim result.fault == fault and result.is_true(db, date, expected, when)

  saved = db.faults.get(fault.number) else panic("the summary is of a saved fault")
  case = desk.case_of(db, fault.number, saved)
  (begins, night) = (calendar.begins(date), Span { from: 0, to: calendar.minutes_in(date) })
  (needs, needed) = (case.needs(begins), case.minutes_needed(begins))
  prove needs == rulebook.needs(db, fault.number, saved, begins)
  prove case.is_testable(begins, needs) == rulebook.is_repaired_before(db, fault.number, begins)
  missing = conditions.among(catalog, needs.filter(id => not expected.has(id)))
  waits = Outlook { fault, prospect: :needs_weather, needed, missing }
  if not case.is_testable(begins, needs) { return Outlook { ..waits, prospect: :too_soon } }

  together = hours.longest(when, needs, night)
  if case.is_testable(begins, expected) and together.minutes() >= needed {
    prospect: Prospect = if fault.proofs == nights_to_close - 1 { :closes } else { :tests }
    return Outlook { ..waits, prospect, stretch: clock_spans.shown(date, together) }
  }

  weather = needs.filter(id => db.conditions.get(id)?.kind.can_be_arranged == false)
  if not weather.all(id => expected.has(id)) { return waits }
  window = hours.longest(when, weather, night)
  stretch = clock_spans.shown(date, window)
  if window.minutes() < needed { return Outlook { ..waits, stretch } }

  planned = conditions.among(catalog, needs.filter(id => expected.has(id)))
  Outlook {
    ..waits,
    prospect: :within_reach,
    stretch,
    to_extend: too_brief(when, planned, window, needed),
  }
}

// Leaves each condition as it is for as long as there's still room for the test, and returns the
// others. So the crew isn't asked to open the dome at 18:00 for a test that fits after 20:00.
fn too_brief(when: Hours, planned: [Condition], window: Span, needed: Int) -> List<Condition> {
  var kept = List<Int>(), brief = List<Condition>()
  for condition in planned {
    kept.push(condition.id)
    if hours.longest(when, kept, window).minutes() < needed {
      _ = kept.pop()
      brief.push(condition)
    }
  }

  brief
}

// A gap in the log may hide a proof or a recurrence, but not from before there were any faults.
fn unlogged_nights(db: State, faults: [Summary], date: Date) -> List<Date> {
  first_fault = faults.map(fault => fault.first_seen).min() else return []
  calendar.days_after(date, -nights_to_remind)
    .through(calendar.days_after(date, -1))
    .filter(night => night >= first_fault and db.nights.get(night)?.signed_off is none)
}
