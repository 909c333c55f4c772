// What each of the rules in `State.invariants` means. They say how the rows agree with each other,
// and the screens take them for granted.
import time { Date }
import ./records { Night }
import ./state { State }

// What the rules below come to, for the whole log and not just the rows that a change touches.
pub spec fn is_log_sound(db: State) -> Bool {
  (every date: Date {
    if db.nights.row(date) is some(night) { is_sound(db, date, night) }
  })
    and (every key: (Date, Int) {
      if db.replaced.row(key) is some(night) { is_sound(db, key.0, night) }
    })
}

spec fn is_sound(db: State, date: Date, night: Night) -> Bool {
  night.date == date
    and (every id in night.entry.conditions { db.conditions.row(id) is not none })
    and (every number in night.entry.came_back {
      db.faults.row(number) is some(fault) and fault.first_seen <= date
    })
}

pub proof fn new_log_is_sound() { claim is_log_sound(State {}) }

pub fn nights_could_be_true(before: State, after: State) -> Bool {
  after.nights.all_changes(before.nights, (date, _, night) => could_be_true(after, date, night))
}

pub fn versions_could_be_true(before: State, after: State) -> Bool {
  after.replaced.all_changes(before.replaced, ((date, _), _, night) => {
    // One that has just left the log was tested when it went in.
    night == before.nights.get(date) or could_be_true(after, date, night)
  })
}

fn could_be_true(db: State, date: Date, saved: Night?) -> Bool {
  night = saved else return true
  night.date == date
    and are_listed(db, night.entry.conditions)
    and night.entry.came_back.all(
      number => db.faults.get(number) is some(fault) and fault.first_seen <= date
    )
}

pub fn named_rows_stay(before: State, after: State) -> Bool {
  faults_stay = after.faults.all_changes(before.faults, (_, was, is_now) => {
    was is none or is_now?.first_seen == was?.first_seen
  })

  faults_stay
    and after.conditions.all_changes(before.conditions, (_, _, is_now) => is_now is not none)
}

pub fn ticks_are_listed(before: State, after: State) -> Bool {
  after.faults.all_new_values(
    before.faults,
    it => it.report.conditions,
    ids => are_listed(after, ids),
  )
    and after.forecasts.all_new_values(
      before.forecasts,
      it => it.conditions,
      ids => are_listed(after, ids),
    )
}

fn are_listed(db: State, ids: [Int]) -> Bool { ids.all(id => db.conditions.has(id)) }

// Otherwise the next fault to be given that number would begin life repaired, or withdrawn.
pub fn rows_have_a_fault(before: State, after: State) -> Bool {
  after.repairs.all_changes(before.repairs, ((number, _), _, _) => after.faults.has(number))
    and after.remarks.all_changes(before.remarks, ((number, _), _, _) => after.faults.has(number))
    and after.withdrawals.all_changes(
      before.withdrawals,
      (number, _, _) => after.faults.has(number),
    )
}

pub fn originals_exist(before: State, after: State) -> Bool {
  after.withdrawals.all_changes(before.withdrawals, (number, _, withdrawal) => {
    original = withdrawal?.duplicate_of else return true
    original != number and after.faults.has(original)
  })
}
