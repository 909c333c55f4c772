// The evening's plan: which of the waiting repairs tonight's expected conditions could help to
// prove.
import calls
import time { Date }
import server/backend { Now, Tx, User }
import ../share/vocabulary { nights_to_close, Prospect }
import ./access
import ./account { Byline }
import ./calendar
import ./conditions { Condition }
import ./desk { Desk, Summary }
import ./records { Forecast }
import ./state { stamp, State }

// `missing` has the fault's conditions that aren't expected.
pub data Outlook { fault: Summary, prospect: Prospect, missing: List<Condition> }

pub data Plan {
  date: Date,
  has_begun: Bool,
  expected: List<Int>,
  expected_by: Byline?,
  waiting: List<Outlook>,    // with the nearest to closing first
  to_repair: List<Summary>,  // with the reopened ones first
  unlogged: List<Date>,
}

const nights_to_remind = 7

export query plan(_user: User, db: State, now: Now) -> Plan {
  date = calendar.tonight(now)
  forecast = db.forecasts.get(date)
  expected = forecast?.conditions else []
  faults = Desk(db, now).summaries(db)
  Plan {
    date,
    has_begun: calendar.begins(date) <= now,
    expected,
    expected_by: forecast.map(it => account.byline(db, it.signed)),
    waiting: faults
      .filter(fault => fault.stage is :waiting)
      .sorted_by(fault => -fault.proofs)
      .map(fault => outlook(db, fault, date, expected)),
    to_repair: faults.filter(fault => fault.stage is :reopened)
      + faults.filter(fault => fault.stage is :open),
    unlogged: unlogged_nights(db, faults, date),
  }
}

// This takes one tick at a time, so that two operators can't undo each other's.
export mutation set_expected(
  edit db: State,
  edit tx: Tx,
  condition: Int,
  date: Date,
  is_expected: Bool,
) {
  access.permit(tx.role, :forecast)
  if date != calendar.tonight(tx.now) {
    fail calls.invalid("That plan is for another night. Tick what's expected tonight instead.")
  }

  var ticked = (db.forecasts.get(date)?.conditions else []).filter(id => id != condition)
  if is_expected { ticked.push(condition) }
  db.forecasts.put(date, Forecast { conditions: conditions.checked(db, ticked), signed: stamp(tx) })
}

fn outlook(db: State, fault: Summary, date: Date, expected: [Int]) -> Outlook {
  case = desk.case_of(db, fault.number, desk.fault(db, fault.number))
  missing = conditions.among(fault.conditions, case.missing_from(expected))
  begins = calendar.begins(date)
  prospect: Prospect = if case.is_testable(begins, expected) {
    if fault.proofs == nights_to_close - 1 { :closes } else { :tests }
  } else if not case.is_testable(begins, case.conditions) {
    :too_soon
  } else if missing.all(condition => condition.kind.can_be_arranged) {
    :within_reach
  } else {
    :needs_weather
  }

  Outlook { fault, prospect, missing }
}

// A gap in the log may hide a proof or a recurrence, but not from before there were any faults.
fn unlogged_nights(db: State, faults: [Summary], date: Date) -> List<Date> {
  first_fault = faults.map(fault => fault.first_seen).min() else return []
  calendar.days_after(date, -nights_to_remind)
    .through(calendar.days_after(date, -1))
    .filter(night => night >= first_fault and not db.nights.has(night))
}
