// Saving the conditions that the crew expects tonight, and their hours.
import calls { Edit }
import time { Date }
import server/backend { Tx }
import ./access
import ./calendar
import ./clock_spans { TypedHours }
import ./conditions
import ./hours { Hours }
import ./records { Forecast }
import ./roles { rank }
import ./rulebook
import ./state { stamp, State }

pub data HoursForm { spans: TypedHours = none }

// This takes one tick at a time, so that two operators can't undo each other's.
export mutation set_expected(
  edit db: State,
  edit tx: Tx,
  condition: Int,
  date: Date,
  is_expected: Bool,
) {
  spec was = (old db).forecasts.row(date)?.conditions else []
  claim if rulebook.are_listed(old db, was + [condition]) {
    succeeds == (tx.role == rank(:operator) and date == calendar.tonight(tx.now))
  }

  claim if succeeds {
    db.forecasts.row(date) is some(forecast) and every id: Int {
      forecast.conditions.has(id) == if id == condition { is_expected } else { was.has(id) }
    }
  }

  // A condition loses its hours only when it's unticked.
  claim if succeeds {
    expected_hours(db, date)
      == expected_hours(old db, date).filter(it => is_expected or it.condition != condition)
  }

  // What's expected never finds its way into the log.
  claim identical(db, State { ..old db, forecasts: db.forecasts })

  access.permit(tx.role, :forecast)
  check_tonight(date, tx.now)
  save(edit db, tx, date, condition, if is_expected { :ticked } else { :unticked })
}

// This too takes one condition at a time. It saves the tick with the hours, since an operator may
// choose to keep hers after a colleague has unticked the condition.
export mutation set_hours(
  edit db: State,
  edit tx: Tx,
  condition: Int,
  date: Date,
  change: Edit<HoursForm>,
) -> HoursForm {
  spec was = (old db).forecasts.row(date)?.conditions else []
  claim if change.over(hours_form(date, (old db).forecasts.row(date), condition)) returns typed {
    if rulebook.are_listed(old db, was + [condition]) {
      succeeds
        == (tx.role == rank(:operator)
          and date == calendar.tonight(tx.now)
          and clock_spans.are_fair(date, typed.spans else []))
    }
  }

  claim if succeeds {
    change.over(hours_form(date, (old db).forecasts.row(date), condition)) returns typed
      and clock_spans.is_as_typed(expected_hours(db, date), date, condition, typed.spans else [])
      and db.forecasts.row(date) is some(forecast)
      and every id: Int {
        forecast.conditions.has(id)
          == if id == condition { typed.spans is not none } else { was.has(id) }
      }
  }

  claim if succeeds {
    others_hours(db, date, condition) == others_hours(old db, date, condition)
  }

  claim identical(db, State { ..old db, forecasts: db.forecasts })

  access.permit(tx.role, :forecast)
  check_tonight(date, tx.now)
  typed = change.over(hours_form(date, db.forecasts.get(date), condition))
  own = clock_spans.checked(date, condition, typed.spans else [], "spans")
  save(
    edit db,
    tx,
    date,
    condition,
    if typed.spans is none { :unticked } else { :ticked_with(own) },
  )
  hours_form(date, db.forecasts.get(date), condition)
}

// What an operator says of one condition. A tick keeps any hours that it has.
type Change = unticked | ticked | ticked_with(Hours)

fn save(edit db: State, tx: Tx, date: Date, condition: Int, change: Change) {
  var ticked = expected_conditions(db, date).filter(id => id != condition)
  if change is not :unticked { ticked.push(condition) }
  when = match change {
    :unticked => others_hours(db, date, condition)
    :ticked => expected_hours(db, date)
    :ticked_with(own) => others_hours(db, date, condition) + own
  }

  db.forecasts.put(date, Forecast {
    conditions: conditions.checked(db, ticked),
    signed: stamp(tx),
    hours: when,
  })
}

fn check_tonight(date: Date, now: Moment) {
  if date != calendar.tonight(now) {
    fail calls.invalid("That plan is for another night. Tick what's expected tonight instead.")
  }
}

fn expected_conditions(db: State, date: Date) -> List<Int> {
  db.forecasts.get(date)?.conditions else []
}

pub fn expected_hours(db: State, date: Date) -> Hours { db.forecasts.get(date)?.hours else [] }

fn others_hours(db: State, date: Date, condition: Int) -> Hours {
  expected_hours(db, date).filter(it => it.condition != condition)
}

pub fn hours_form(date: Date, forecast: Forecast?, condition: Int) -> HoursForm {
  saved = forecast else return HoursForm {}
  HoursForm { spans: clock_spans.for_form(date, saved.conditions, saved.hours, condition).spans }
}
