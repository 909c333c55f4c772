// The rules in NOTES.md, worded over the saved rows, for the claims about what people are shown.
// None of this runs, and it calls none of the desk's code, so that one slip can't change both. It
// never reads a forecast, so no stage can depend on one.
import time { Date }
import ../share/vocabulary { Stage }
import ./hours { lasted }
import ./records { Fault, Night, Remark, Report }
import ./state { State }

pub spec fn log(db: State) -> List<Night> { db.nights.entries().map(row => row.1) }

pub spec fn is_repaired(db: State, number: Int) -> Bool {
  any key: (Int, Text) { key.0 == number and db.repairs.row(key) is not none }
}

// The fault has been repaired, and its latest repair was before this moment.
pub spec fn is_repaired_before(db: State, number: Int, moment: Moment) -> Bool {
  is_repaired(db, number) and every key: (Int, Text) {
    if key.0 == number and db.repairs.row(key) is some(repair) { repair.signed.at < moment }
  }
}

// This user recorded the fault's latest repair. Later repairs have later ids.
pub spec fn is_repairer(db: State, number: Int, user_id: Str) -> Bool {
  any key: (Int, Text) {
    key.0 == number
      and db.repairs.row(key)?.signed.user_id == user_id
      and every other: (Int, Text) {
        if other.0 == number and db.repairs.row(other) is not none { other <= key }
      }
  }
}

pub type RemarkRow = ((Int, Text), Remark)

pub spec fn is_amendment_since(row: RemarkRow, number: Int, moment: Moment) -> Bool {
  (key, remark) = row
  key.0 == number and remark.kind is :amended(_, _) and remark.signed.at >= moment
}

// The report that was replaced by the fault's first amendment at or after this moment.
pub spec fn replaced_since(remarks: [RemarkRow], number: Int, moment: Moment) -> Report? {
  first = remarks.first_where(row => is_amendment_since(row, number, moment))
  some(:amended(was, _)) = first?.1.kind else return none
  was
}

// The fault's report just before this moment.
pub spec fn report_at(db: State, number: Int, fault: Fault, moment: Moment) -> Report {
  replaced_since(db.remarks.entries(), number, moment) else fault.report
}

// The conditions that a night needs if it begins then, and for how many minutes.
pub spec fn needs(db: State, number: Int, fault: Fault, begins: Moment) -> List<Int> {
  fault.report.conditions + report_at(db, number, fault, begins).conditions
}

pub spec fn minutes_needed(db: State, number: Int, fault: Fault, begins: Moment) -> Int {
  max(Int(fault.report.minutes), Int(report_at(db, number, fault, begins).minutes))
}

// How many of the night's whole minutes came before its sign-off. An old log counts in full.
pub spec fn minutes_that_count(night: Night) -> Int {
  signed = if night.is_saved_since_hours {
    night.signed_off?.at else night.ends
  } else {
    night.ends
  }

  max(0, min(signed.micros(), night.ends.micros()) - night.begins.micros()) / 60_000_000
}

pub spec fn is_proof(db: State, number: Int, fault: Fault, night: Night, now: Moment) -> Bool {
  opaque

  is_repaired_before(db, number, night.begins)
    and (every id in needs(db, number, fault, night.begins) { night.entry.conditions.has(id) })
    and lasted(
      night.entry.hours,
      needs(db, number, fault, night.begins),
      minutes_needed(db, number, fault, night.begins),
      0,
      minutes_that_count(night),
    )
    and not night.entry.came_back.has(number)
    and night.ends <= now
    and night.signed_off is some(sign_off)
    and not is_repairer(db, number, sign_off.user_id)
}

pub spec fn proof_count(db: State, number: Int, fault: Fault, now: Moment) -> Int {
  log(db).count(night => is_proof(db, number, fault, night, now))
}

pub spec fn has_ever_come_back(db: State, number: Int) -> Bool {
  any night in log(db) { night.entry.came_back.has(number) }
}

pub spec fn has_repair_failed(db: State, number: Int) -> Bool {
  any night in log(db) {
    night.entry.came_back.has(number) and is_repaired_before(db, number, night.ends)
  }
}

pub spec fn stage(db: State, number: Int, fault: Fault, now: Moment) -> Stage {
  if not is_repaired(db, number) {
    is_withdrawn = db.withdrawals.row(number) is not none and not has_ever_come_back(db, number)
    return if is_withdrawn { :withdrawn } else { :open }
  }

  if has_repair_failed(db, number) { return :reopened }
  if proof_count(db, number, fault, now) >= 3 { :closed } else { :waiting }
}

// The fault that a report is shown as a duplicate of.
pub spec fn duplicate_of(db: State, number: Int) -> Int? {
  if is_repaired(db, number) or has_ever_come_back(db, number) { return none }
  db.withdrawals.row(number)?.duplicate_of
}

// ## What may be saved

pub spec fn are_listed(db: State, ids: [Int]) -> Bool {
  every id in ids { db.conditions.row(id) is not none }
}

pub spec fn had_been_seen(db: State, numbers: [Int], date: Date) -> Bool {
  every number in numbers {
    db.faults.row(number) is some(fault) and fault.first_seen <= date
  }
}

// Their order and any repeats don't matter.
pub spec fn are_same_ticks(saved: [Int], typed: [Int]) -> Bool {
  (every id in saved { typed.has(id) }) and every id in typed { saved.has(id) }
}
