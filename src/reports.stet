// An operator's report of a fault.
import calls { Edit, Seen }
import time { Date }
import server/backend { Now, Tx, User }
import ./access
import ./calendar
import ./conditions
import ./desk { Desk, Summary }
import ./log_versions
import ./records { Explanation, Fault, Remark, Report, Triggers, Withdrawal }
import ./references
import ./roles { rank }
import ./rulebook { are_listed, are_same_ticks }
import ./state { stamp, State }

// The night that a new report is most likely about. Refusing it keeps other roles off the form.
export query usual_night(user: User, now: Now) -> Date {
  access.permit(user.role, :report)
  calendar.latest_night(now)
}

pub data NewFault { report: Report, first_seen: Date }

// Returns the new fault's number.
export mutation add(edit db: State, edit tx: Tx, typed: NewFault) -> Int {
  claim succeeds
    == (tx.role == rank(:operator)
      and typed.first_seen <= calendar.latest_night(tx.now)
      and are_listed(old db, typed.report.conditions))
  claim if succeeds {
    is_saved(db, result, typed.report) and db.faults.row(result)?.first_seen == typed.first_seen
  }

  claim if succeeds {
    (old db).faults.row(result) is none and changes_only(old db, db, result)
  }

  access.permit(tx.role, :report)
  NewFault { report, first_seen } = typed
  if first_seen > calendar.latest_night(tx.now) {
    fail calls.invalid(
      "That night hasn't begun. Give the date of its evening.",
      field: "first_seen",
    )
  }

  number = db.faults.size() + 1
  db.faults.insert(number, Fault { report: checked(db, report), first_seen, signed: stamp(tx) })
  number
}

// A condition or a minute that's added is asked of every night since the latest repair. One that's
// taken off is still asked of the nights that have begun, so the remark says what the report was.
export mutation amend(edit db: State, edit tx: Tx, number: Int, change: Edit<Report>) -> Report {
  claim if (old db).faults.row(number) is some(was) and change.over(was.report) returns typed {
    succeeds
        == (tx.role == rank(:operator)
          and are_listed(old db, typed.conditions)
          and (not rulebook.is_repairer(old db, number, tx.user_id)
            or (typed.minutes >= was.report.minutes
              and every id in was.report.conditions { typed.conditions.has(id) })))
      and if succeeds { is_saved(db, number, typed) }
  }

  // A night that began while the report stood as it was still needs what the report had.
  claim if succeeds
      and (old db).faults.row(number) is some(was)
      and db.faults.row(number) is some(saved) {
    every begins: Moment {
      if begins <= tx.now
          and rulebook.replaced_since((old db).remarks.entries(), number, begins) is none {
        rulebook.report_at(db, number, saved, begins) == was.report
      }
    }
  }

  // A screen that's behind saves nothing.
  claim if succeeds {
    (old db).faults.row(number) is some(was)
      and change.over(was.report) returns _
      and changes_only(old db, db, number)
  }

  access.permit(tx.role, :report)
  saved = desk.fault(db, number)
  report = checked(db, change.over(saved.report))
  if saved.report.conditions.any(id => not report.conditions.has(id)) {
    access.check_not_repairer(db, tx.user_id, number, "take a condition off it")
  }

  if report.minutes < saved.report.minutes {
    access.check_not_repairer(db, tx.user_id, number, "shorten its test")
  }

  if report != saved.report {
    remark = Remark { kind: :amended(saved.report, report), signed: stamp(tx) }
    db.remarks.insert((number, tx.new_id()), remark)
    db.faults.put(number, Fault { ..saved, report })
  }

  report
}

// A duplicate is a sighting of the fault that it duplicates, so that's logged as coming back.
export mutation withdraw(
  edit db: State,
  edit tx: Tx,
  seen: Seen<Summary>,
  reason: Explanation,
  duplicate_of: Int? = none,
) {
  claim if duplicate_of is none {
    identical(db, State { ..old db, withdrawals: db.withdrawals })
  }

  claim if succeeds {
    db.withdrawals.row(seen.value.number) == Withdrawal { reason, signed: stamp(tx), duplicate_of }
      and every other: Int {
        other == seen.value.number or db.withdrawals.row(other) == (old db).withdrawals.row(other)
      }
  }

  // The recurrence is all that's added to the log, which stays as it is if it has that already.
  claim if succeeds and duplicate_of is some(original) {
    (old db).faults.row(seen.value.number) is some(saved)
      and log_versions.only_adds_recurrence(
        State { ..old db, withdrawals: db.withdrawals },
        db,
        saved.first_seen,
        original,
      )
      and if (old db).nights.row(saved.first_seen)?.entry.came_back.has(original) == true {
        identical(db, State { ..old db, withdrawals: db.withdrawals })
      } else {
        db.nights.row(saved.first_seen)?.signed == stamp(tx)
      }
  }

  // No third fault gains or loses a recurrence, or a night of proof.
  claim if succeeds {
    every other: Int {
      if other != duplicate_of and (old db).faults.row(other) is some(fault) {
        every date: Date { says_the_same(old db, db, other, fault, date) }
      }
    }
  }

  // It's refused for just the reasons in NOTES.md, or for a screen that's behind.
  claim if succeeds {
    tx.role == rank(:operator) and may_withdraw(old db, seen.value.number, duplicate_of, tx.now)
  }

  claim if tx.role == rank(:operator)
      and may_withdraw(old db, seen.value.number, duplicate_of, tx.now)
      and references.is_log_sound(old db)
      and (old db).faults.row(seen.value.number) is some(saved)
      and calendar.begins(saved.first_seen) <= tx.now
      and seen.check_unchanged(
        Desk(old db, tx.now).summary(old db, seen.value.number, saved)
      ) returns _ {
    succeeds
  }

  access.permit(tx.role, :report)
  number = seen.value.number
  first_seen = check_withdrawal(db, seen, duplicate_of, tx.now)
  if duplicate_of is some(original) { log_sighting(edit db, tx, first_seen, original) }

  prove every date: Date { db.nights.row(date)?.entry.came_back.has(number) != true }
  prove db.nights.all().values().all(night => not night.entry.came_back.has(number))
  db.withdrawals.insert(number, Withdrawal { reason, signed: stamp(tx), duplicate_of })
}

// A log that has the recurrence already stays as it is.
fn log_sighting(edit db: State, tx: Tx, night: Date, original: Int) {
  if log_versions.saved_entry(db, night).came_back.has(original) { return }
  log_versions.add_recurrence(edit db, tx, night, original)
}

// Returns the night on which the report was first seen.
fn check_withdrawal(db: State, seen: Seen<Summary>, duplicate_of: Int?, now: Moment) -> Date {
  claim if succeeds {
    may_withdraw(db, seen.value.number, duplicate_of, now)
      and db.faults.row(seen.value.number)?.first_seen == result
  }

  claim if may_withdraw(db, seen.value.number, duplicate_of, now)
      and db.faults.row(seen.value.number) is some(saved)
      and seen.check_unchanged(Desk(db, now).summary(db, seen.value.number, saved)) returns _ {
    succeeds
  }

  number = seen.value.number
  (saved, today) = (desk.fault(db, number), Desk(db, now))
  if not desk.is_only_a_report(db, today.log, number) {
    fail calls.invalid(
      "This fault has been repaired or has come back, so only three nights of proof can close it."
    )
  }

  if db.withdrawals.has(number) {
    fail calls.invalid("This report has already been withdrawn.")
  }

  seen.check_unchanged(today.summary(db, number, saved))
  if duplicate_of is some(original) {
    check_original(db, today, original, number, saved.first_seen)
  }

  saved.first_seen
}

// A new version of a log takes its dusk and dawn from the calendar, so that has to be unchanged.
spec fn says_the_same(before: State, after: State, number: Int, fault: Fault, date: Date) -> Bool {
  (was, night) = (before.nights.row(date), after.nights.row(date))
  (was?.entry.came_back.has(number) == true) == (night?.entry.came_back.has(number) == true)
    and if was is none
        or (was?.begins == calendar.begins(date) and was?.ends == calendar.ends(date)) {
          every now: Moment {
            (was is some(it) and rulebook.is_proof(before, number, fault, it, now))
              == (night is some(it) and rulebook.is_proof(after, number, fault, it, now))
          }
        }
}

spec fn may_withdraw(db: State, number: Int, duplicate_of: Int?, now: Moment) -> Bool {
  db.faults.row(number) is some(report)
    and db.withdrawals.row(number) is none
    and not rulebook.is_repaired(db, number)
    and not rulebook.has_ever_come_back(db, number)
    and if duplicate_of is some(original) {
      original != number
        and db.faults.row(original) is some(fault)
        and fault.first_seen <= report.first_seen
        and rulebook.stage(db, original, fault, now) is not :withdrawn
    }
}

fn check_original(db: State, today: Desk, original: Int, duplicate: Int, night: Date) {
  proved require today.is_read_from(db)

  if original == duplicate {
    fail calls.invalid("A report can't be a duplicate of itself.")
  }

  saved = desk.fault(db, original)
  if today.summary(db, original, saved).stage is :withdrawn {
    fail calls.invalid("F-{original} has been withdrawn. Choose another fault, or none.")
  }

  // No fault comes back before it was first seen, and that night never changes.
  if night < saved.first_seen {
    fail calls.invalid(
      "F-{duplicate} was seen before F-{original}, so it can't be that fault coming back. Choose another fault, or none."
    )
  }
}

// A condition that was dropped on the way would make the fault's repair easier to prove.
spec fn is_saved(db: State, number: Int, typed: Report) -> Bool {
  db.faults.row(number) is some(fault)
    and fault.report.title == typed.title
    and fault.report.details == typed.details
    and fault.report.minutes == typed.minutes
    and are_same_ticks(fault.report.conditions, typed.conditions)
}

// A change to any other fault's conditions could close that one.
spec fn changes_only(before: State, after: State, number: Int) -> Bool {
  identical(after, State { ..before, faults: after.faults, remarks: after.remarks })
    and every other: Int {
      other == number or after.faults.row(other) == before.faults.row(other)
    }
}

fn checked(db: State, report: Report) -> Report {
  triggers = Triggers.of(conditions.checked(db, report.conditions)) else panic("one was ticked")
  Report { ..report, conditions: triggers }
}
