// The harm that a fault's summary must never do. These are proofs, and none of them runs.
part of desk

// Nobody stops looking for a fault that has been seen since anyone last worked on it.
pub proof fn recurrence_is_never_hidden(summary: Summary, db: State, now: Moment, date: Date) {
  require summary.is_true(db, now), summary.stage is :closed | :waiting | :withdrawn
  claim if db.nights.row(date) is some(night) and night.entry.came_back.has(summary.number) {
    any key: (Int, Text) {
      key.0 == summary.number
        and db.repairs.row(key) is some(repair)
        and repair.signed.at >= night.ends
    }
  }
}

pub proof fn withdrawal_hides_nothing(summary: Summary, db: State, now: Moment) {
  require summary.is_true(db, now), summary.stage is :withdrawn
  claim every id: Text { db.repairs.row((summary.number, id)) is none }
  claim every date: Date {
    if db.nights.row(date) is some(night) { not night.entry.came_back.has(summary.number) }
  }
}

// No night is credited for conditions that took turns, for less time than the fault has asked for,
// or for minutes that were still to come when it was signed off.
pub proof fn proof_was_witnessed(db: State, number: Int, saved: Fault, night: Night, now: Moment) {
  require rulebook.is_proof(db, number, saved, night, now), night.is_saved_since_hours
  claim any from: Int { was_witnessed(night, saved.report, from) }
  claim any from: Int {
    was_witnessed(night, rulebook.report_at(db, number, saved, night.begins), from)
  }

  needs = rulebook.needs(db, number, saved, night.begins)
  needed = rulebook.minutes_needed(db, number, saved, night.begins)
  prove every from: Int {
    if 0 <= from
        and from + needed <= rulebook.minutes_that_count(night)
        and hours.is_unbroken(night.entry.hours, needs, from, from + needed) {
      was_witnessed(night, saved.report, from)
        and was_witnessed(night, rulebook.report_at(db, number, saved, night.begins), from)
    }
  }
}

spec fn was_witnessed(night: Night, report: Report, from: Int) -> Bool {
  sign_off = night.signed_off else return false
  to = from + report.minutes
  0 <= from
    and night.begins.micros() + to * 60_000_000 <= sign_off.at.micros()
    and every id in report.conditions {
      night.entry.conditions.has(id)
        and every minute in from..to { hours.held(night.entry.hours, id, minute) }
    }
}

// However often a night is saved or corrected, it can't stand in for another.
pub proof fn closing_takes_three_dates(summary: Summary, db: State, saved: Fault, now: Moment) {
  require summary.is_true(db, now), summary.stage is :closed, db.faults.row(summary.number) == saved
  claim any dates: (Date, Date, Date) { are_three_proofs(db, summary.number, saved, now, dates) }

  rows = db.nights.entries().filter(row => rulebook.is_proof(db, summary.number, saved, row.1, now))
  prove rows.all_distinct(row => row.0)
  prove are_three_proofs(db, summary.number, saved, now, (rows[0].0, rows[1].0, rows[2].0))
}

spec fn are_three_proofs(
  db: State,
  number: Int,
  saved: Fault,
  now: Moment,
  dates: (Date, Date, Date),
) -> Bool {
  (first, second, third) = dates
  first != second and second != third and first != third and every date in [first, second, third] {
    db.nights.row(date) is some(night) and rulebook.is_proof(db, number, saved, night, now)
  }
}
