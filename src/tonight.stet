// The evening's plan: which of the waiting repairs tonight's expected conditions could help to
// prove.
part tonight_promise

import time { Date }
import server/backend { Now, User }
import ../share/vocabulary { nights_to_close, Prospect }
import ./account { Byline }
import ./calendar
import ./clock_spans { ShownSpan }
import ./conditions { Condition }
import ./desk { Desk, Summary }
import ./forecasts { hours_form, HoursForm }
import ./hours { Hours, is_longest, is_unbroken, lasted, Span }
import ./records { Fault, Night }
import ./rulebook
import ./state { State }

pub data Outlook {
  fault: Summary,
  prospect: Prospect,
  needed: Int,               // how many minutes together tonight needs
  missing: List<Condition>,  // those that tonight needs and that aren't expected

  // The longest of all its conditions if tonight tests it, and otherwise of its weather. This is
  // none if some of that is missing, or if the repair came too late.
  stretch: ShownSpan? = none,
  to_extend: List<Condition> = [],  // for `within_reach`, those that are expected too briefly
}

spec fn Outlook.is_true(self, db: State, date: Date, expected: [Int], when: Hours) -> Bool {
  saved = db.faults.row(@fault.number) else return false
  begins = calendar.begins(date)
  needs = rulebook.needs(db, @fault.number, saved, begins)
  @needed == rulebook.minutes_needed(db, @fault.number, saved, begins)
    and conditions.are_just(db, @missing, needs.filter(id => not expected.has(id)))
    and if rulebook.is_repaired_before(db, @fault.number, begins) {
      @fits(db, needs, expected, when, calendar.minutes_in(date))
    } else {
      @prospect is :too_soon and @stretch is none
    }
}

// What each prospect means for a repair that came in time, in a night of `end` minutes.
spec fn Outlook.fits(
  self,
  db: State,
  needs: [Int],
  expected: [Int],
  when: Hours,
  end: Int,
) -> Bool {
  opaque

  weather = needs.filter(id => db.conditions.row(id)?.kind == :weather)
  has_weather = every id in weather { expected.has(id) }
  if (every id in needs { expected.has(id) }) and lasted(when, needs, @needed, 0, end) {
    @prospect == (if @fault.proofs == 2 { :closes } else { :tests })
      and @shows_longest(when, needs, end)
  } else if has_weather and lasted(when, weather, @needed, 0, end) {
    @prospect is :within_reach
      and @shows_longest(when, weather, end)
      and @asks_enough(db, needs, expected, when)
  } else {
    @prospect is :needs_weather
      and if has_weather { @shows_longest(when, weather, end) } else { @stretch is none }
  }
}

spec fn Outlook.shows_longest(self, when: Hours, ids: [Int], end: Int) -> Bool {
  @stretch is some(shown) and is_longest(shown.span, when, ids, 0, end)
}

// If the crew gives what's named the whole stretch, the rest leaves room for the test. They're
// never asked to extend weather, what the fault doesn't need, or what already covers the stretch.
spec fn Outlook.asks_enough(self, db: State, needs: [Int], expected: [Int], when: Hours) -> Bool {
  opaque

  window = @stretch?.span else return false
  rest = needs.filter(
    id => expected.has(id)
      and db.conditions.row(id) is not none
      and not @to_extend.any(it => it.id == id)
  )
  lasted(when, rest, @needed, window.from, window.to) and every it in @to_extend {
    needs.has(it.id)
      and db.conditions.row(it.id)?.kind != :weather
      and not is_unbroken(when, [it.id], window.from, window.to)
  }
}

pub data Expected { key condition: Int, hours: HoursForm }

pub data Plan {
  date: Date,
  has_begun: Bool,
  expected: List<Expected>,
  expected_by: Byline?,
  waiting: List<Outlook>,    // with the nearest to closing first
  to_repair: List<Summary>,  // with the reopened ones first
  to_sign_off: List<Date>,   // the week's nights that are over and aren't signed off
}

const nights_to_remind = 7

export query plan(_user: User, db: State, now: Now) -> Plan {
  claim succeeds and result.date == calendar.tonight(now)
  spec ticked = db.forecasts.row(calendar.tonight(now))?.conditions else []
  claim succeeds and result.expected.map(it => it.condition) == ticked
  claim succeeds and every it in result.waiting {
    it.fault.is_true(db, now)
      and it.fault.stage is :waiting
      and it.is_true(db, result.date, ticked, db.forecasts.row(result.date)?.hours else [])
  }

  claim succeeds and every fault in result.to_repair {
    fault.is_true(db, now) and fault.stage is :reopened | :open
  }

  // No fault that still needs something is left off.
  claim succeeds and every (number, saved) in db.faults.entries() {
    match rulebook.stage(db, number, saved, now) {
      :waiting => any it in result.waiting { it.fault.number == number }
      :reopened | :open => any fault in result.to_repair { fault.number == number }
      :closed | :withdrawn => true
    }
  }

  date = calendar.tonight(now)
  forecast = db.forecasts.get(date)
  expected = forecast?.conditions else []
  when = forecasts.expected_hours(db, date)
  today = Desk(db, now)
  faults = today.summaries(db)
  waiting = faults.filter(fault => fault.stage is :waiting).sorted_by(fault => -fault.proofs)
  prove every fault in faults { fault.stage is not :waiting or waiting.has(fault) }
  prove every fault in waiting { fault.is_true(db, now) and fault.stage is :waiting }
  outlooks = waiting.map(fault => outlook(db, today.catalog, fault, date, expected, when))
  prove every i in 0..waiting.size { outlooks[i].fault == waiting[i] }
  prove every it in outlooks { waiting.has(it.fault) }
  prove every it in outlooks { it.fault.is_true(db, now) and it.fault.stage is :waiting }
  prove every fault in faults {
    fault.stage is not :waiting or any it in outlooks { it.fault.number == fault.number }
  }

  Plan {
    date,
    has_begun: calendar.begins(date) <= now,
    expected: expected.map(id => Expected { condition: id, hours: hours_form(date, forecast, id) }),
    expected_by: forecast.map(it => account.byline(db, it.signed)),
    waiting: outlooks,
    to_repair: faults.filter(fault => fault.stage is :reopened)
      + faults.filter(fault => fault.stage is :open),
    to_sign_off: nights_to_sign_off(db, faults, date),
  }
}

fn outlook(
  db: State,
  catalog: [Condition],
  fault: Summary,
  date: Date,
  expected: [Int],
  when: Hours,
) -> Outlook {
  proved require db.faults.row(fault.number) is not none and conditions.is_catalog(db, catalog)
  claim result.fault == fault and result.is_true(db, date, expected, when)

  saved = db.faults.get(fault.number) else panic("the summary is of a saved fault")
  case = desk.case_of(db, fault.number, saved)
  begins = calendar.begins(date)
  needs = case.needs(begins)
  prove needs == rulebook.needs(db, fault.number, saved, begins)
  prove case.is_repaired_before(begins) == rulebook.is_repaired_before(db, fault.number, begins)
  missing = conditions.among(catalog, needs.filter(id => not expected.has(id)))
  prove conditions.are_just(db, missing, needs.filter(id => not expected.has(id)))
  var found = Outlook { fault, prospect: :too_soon, needed: case.minutes_needed(begins), missing }
  if case.is_repaired_before(begins) { found.weigh(db, catalog, needs, date, expected, when) }
  found
}

// Fills in what the expected conditions and hours could do for a repair that came in time.
fn Outlook.weigh(
  edit self,
  db: State,
  catalog: [Condition],
  needs: [Int],
  date: Date,
  expected: [Int],
  when: Hours,
) {
  proved require conditions.is_catalog(db, catalog) and @needed >= 1 and @stretch is none
  claim @fault == old @fault and @needed == old @needed and @missing == old @missing
  claim @fits(db, needs, expected, when, calendar.minutes_in(date))

  night = Span { from: 0, to: calendar.minutes_in(date) }
  together = hours.longest(when, needs, night)
  if needs.all(id => expected.has(id)) and together.minutes() >= @needed {
    @prospect = if @fault.proofs == nights_to_close - 1 { :closes } else { :tests }
    @stretch = clock_spans.shown(date, together)
    return
  }

  @prospect = :needs_weather
  weather = needs.filter(id => db.conditions.get(id)?.kind.can_be_arranged == false)
  prove weather == needs.filter(id => db.conditions.row(id)?.kind == :weather)
  if not weather.all(id => expected.has(id)) { return }
  window = hours.longest(when, weather, night)
  @stretch = clock_spans.shown(date, window)
  if window.minutes() < @needed { return }

  @prospect = :within_reach
  planned = needs.filter(id => expected.has(id))
  @to_extend = too_brief(catalog, planned, when, window, @needed)
  prove is_unbroken(when, weather, window.from, window.to)
  prove every it in @to_extend { not weather.has(it.id) }
  spec rest = needs.filter(
    id => expected.has(id)
      and db.conditions.row(id) is not none
      and not @to_extend.any(it => it.id == id)
  )
  proof hours.others_last(when, left_alone(catalog, planned, @to_extend), rest, @needed, window)
  prove @asks_enough(db, needs, expected, when)
}

// Leaves each condition as it is for as long as there's still room for the test, and returns the
// others. So the crew isn't asked to open the dome at 18:00 for a test that fits after 20:00.
fn too_brief(
  catalog: [Condition],
  ids: [Int],
  when: Hours,
  window: Span,
  needed: Int,
) -> List<Condition> {
  proved require 1 <= needed <= window.to - window.from
  claim lasted(when, left_alone(catalog, ids, result), needed, window.from, window.to)
  claim every it in result {
    ids.has(it.id) and not is_unbroken(when, [it.id], window.from, window.to)
  }

  var kept = List<Int>(), brief = List<Condition>()
  prove is_unbroken(when, kept, window.from, window.from + needed)
  for i, condition in catalog {
    invariant lasted(when, kept, needed, window.from, window.to)
    invariant every it in catalog[..i] { not ids.has(it.id) or kept.has(it.id) or brief.has(it) }
    invariant every it in brief {
      ids.has(it.id) and not is_unbroken(when, [it.id], window.from, window.to)
    }

    if not ids.has(condition.id) { continue }
    spec before = kept
    kept.push(condition.id)
    prove if is_unbroken(when, [condition.id], window.from, window.to) {
      lasted(when, kept, needed, window.from, window.to)
    } by {
      hours.others_last(when, before, kept, needed, window)
    }

    if hours.longest(when, kept, window).minutes() < needed {
      _ = kept.pop()
      prove kept == before
      brief.push(condition)
    }
  }

  proof hours.others_last(when, kept, left_alone(catalog, ids, brief), needed, window)
  brief
}

spec fn left_alone(catalog: [Condition], ids: [Int], named: [Condition]) -> List<Int> {
  ids.filter(id => catalog.any(it => it.id == id) and not named.any(it => it.id == id))
}

// A gap in the log may hide a proof or a recurrence, but not from before there were any faults.
fn nights_to_sign_off(db: State, faults: [Summary], date: Date) -> List<Date> {
  first_fault = faults.map(fault => fault.first_seen).min() else return []
  calendar.days_after(date, -nights_to_remind)
    .through(calendar.days_after(date, -1))
    .filter(night => night >= first_fault and db.nights.get(night)?.signed_off is none)
}
