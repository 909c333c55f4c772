// Reading the night log, with what each night did for the repairs.
import calls
import time { Date, TimeOfDay, YearMonth }
import server/backend { Now, User }
import ../share/vocabulary { nights_to_close }
import ./account { Byline }
import ./calendar
import ./clock_spans { ShownSpan }
import ./conditions { Condition }
import ./desk { Desk }
import ./hours { Span }
import ./proving { Standing }
import ./records { Night }
import ./state { State }

pub data FaultName { key number: Int, title: Text }

// A condition with no spans lasted all night.
pub data Lane { condition: Condition, spans: List<ShownSpan> }

pub data Timeline {
  minutes: Int,
  marks: List<(Int, TimeOfDay)>,  // how far into the night the clocks show these times
  lanes: List<Lane>,
  uncounted: ShownSpan?,  // what was left of the night when it was signed off
}

// One version of a night's log. `conditions` is none if nobody had given them yet.
pub data Logged {
  conditions: List<Condition>?,
  timeline: Timeline,
  came_back: List<FaultName>,
  notes: Text,
  by: Byline,
  signed_off: Byline?,
}

// A night was the first, second or third to prove this fault's latest repair.
pub data Credit { fault: FaultName, place: Int }

pub data NightSheet { key date: Date, is_over: Bool, logged: Logged?, credits: List<Credit> }

// `later` is none for the present month.
pub data LogMonth { month: YearMonth, later: YearMonth?, nights: List<NightSheet> }

// The month's nights that have begun, newest first, whether or not they've been logged.
export query in_month(_user: User, db: State, now: Now, chosen: YearMonth?) -> LogMonth {
  latest = calendar.latest_night(now)
  month = min(chosen?.first_day() else latest, latest).year_month()
  today = Desk(db, now)
  credits = credits_by_night(db, today)
  dates = month.first_day().through(min(month.last_day(), latest)).reversed()
  LogMonth {
    month,
    later: if month.last_day() < latest { month.plus_months(1) } else { none },
    nights: dates.map(date => sheet(db, today, credits, date)),
  }
}

export query one(_user: User, db: State, now: Now, date: Date) -> NightSheet {
  if date > calendar.latest_night(now) { fail calls.not_found("That night hasn't begun.") }
  today = Desk(db, now)
  sheet(db, today, credits_by_night(db, today), date)
}

// What the night's log said before each correction, newest first.
export query earlier_versions(_user: User, db: State, date: Date) -> List<Logged> {
  catalog = conditions.catalog(db)
  db.replaced.all().under(date).reversed().map(row => shown(db, catalog, row.value()))
}

fn sheet(db: State, today: Desk, credits: Map<Date, List<Credit>>, date: Date) -> NightSheet {
  NightSheet {
    date,
    is_over: date < calendar.tonight(today.now),
    logged: db.nights.get(date).map(night => shown(db, today.catalog, night)),
    credits: credits.get(date) else [],
  }
}

fn shown(db: State, catalog: [Condition], night: Night) -> Logged {
  Logged {
    conditions: if night.is_partial {
      none
    } else {
      conditions.among(catalog, night.entry.conditions)
    },
    timeline: timeline_of(catalog, night),
    came_back: night.entry.came_back.map(number => name_of(db, number)),
    notes: night.entry.notes,
    by: account.byline(db, night.signed),
    signed_off: night.signed_off.map(it => account.byline(db, it)),
  }
}

const marked_times: List<TimeOfDay> =
  [18, 21, 0, 3, 7].map(hour => TimeOfDay.of(hour, 0, 0) else panic("that's an hour"))

fn timeline_of(catalog: [Condition], night: Night) -> Timeline {
  minutes = calendar.minutes_between(night.begins, night.ends)
  rest = Span { from: night.counted().to, to: minutes }
  Timeline {
    minutes,
    marks: marked_times.filter_map(it => some((try calendar.minute_at(night.date, it), it))),
    lanes: conditions.among(catalog, night.entry.conditions).map(condition => Lane {
      condition,
      spans: clock_spans.shown_for(night.date, night.entry.hours, condition.id),
    }),
    uncounted: if rest.minutes() > 0 { clock_spans.shown(night.date, rest) } else { none },
  }
}

pub fn name_of(db: State, number: Int) -> FaultName {
  fault = db.faults.get(number) else panic("`State.invariants` says that it exists")
  FaultName { number, title: fault.report.title }
}

// Nights after the third still test a repair, but listing those would bury the ones that mattered.
fn credits_by_night(db: State, today: Desk) -> Map<Date, List<Credit>> {
  var credits = Map<Date, List<Credit>>()
  for row in db.faults.all() {
    Standing { stage, proofs, .. } =
      desk.case_of(db, row.key(), row.value()).standing(today.log, today.now)
    if stage is :reopened { continue }  // Its quiet nights turned out to prove nothing.
    for i, date in proofs[..min(proofs.size, nights_to_close)] {
      credits.get_or_insert(date, []).push(Credit { fault: name_of(db, row.key()), place: i + 1 })
    }
  }

  credits
}
