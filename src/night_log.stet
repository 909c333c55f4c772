// Writing the night log, which only operators may do.
import calls { Edit }
import time { Date }
import server/backend { Tx }
import ./access
import ./calendar
import ./desk
import ./log_form { are_as_typed, are_fair, form_for, LogForm }
import ./log_versions {
  can_be_logged, changes_only, check_begun, is_logged, only_adds_recurrence, saved_entry, sign_off,
}
import ./records { Entry, Explanation }
import ./roles { rank }
import ./rulebook { had_been_seen }
import ./state { stamp, State }

export mutation save(edit db: State, edit tx: Tx, date: Date, change: Edit<LogForm>) -> LogForm {
  spec was = saved_entry(old db, date)
  claim if change.over(form_for(old db, date, was)) returns typed {
    succeeds
        == (tx.role == rank(:operator)
          and can_be_logged(old db, date, typed.without_hours(), tx.now)
          and are_fair(date, typed.ticks)
          and adds_no_duplicate(old db, was, typed.came_back)
          and may_strike(old db, tx.user_id, was, typed))
      and if succeeds { is_logged(db, date, typed.without_hours()) }
  }

  claim if succeeds and change.over(form_for(old db, date, was)) returns typed {
    are_as_typed(saved_entry(db, date).hours, date, typed.ticks)
  }

  // The reason that was typed is the one on record.
  claim if succeeds and change.over(form_for(old db, date, was)) returns typed {
    every number in was.came_back {
      typed.came_back.has(number) or db.nights.row(date)?.reason == typed.reason
    }
  }

  // From 05:00 on, any save signs the night off as of that moment, and before that none does.
  claim if succeeds {
    db.nights.row(date)?.is_saved_since_hours == true
      and sign_off(db, date)
        == if tx.now >= calendar.sign_off_opens(date) { some(stamp(tx)) } else { none }
  }

  // A screen that's behind saves nothing.
  claim if succeeds {
    change.over(form_for(old db, date, was)) returns _ and changes_only(old db, db, date)
  }

  access.permit(tx.role, :log_night)
  saved = saved_entry(db, date)
  typed = change.over(form_for(db, date, saved))
  check_begun(calendar.begins(date), tx.now)
  check_no_duplicate(db, saved, typed.came_back)
  reason = reason_to_strike(db, tx.user_id, saved, typed)
  corrected = log_form.with_hours(date, typed)
  prove can_be_logged(db, date, corrected, tx.now)
    == can_be_logged(db, date, typed.without_hours(), tx.now)
  written = log_versions.save_form(edit db, tx, date, corrected, reason)
  form_for(db, date, written)
}

// This only adds to the log, so it can't undo what a colleague has saved meanwhile.
export mutation add_recurrence(edit db: State, edit tx: Tx, date: Date, number: Int) {
  spec was = (old db).nights.row(date)?.entry else Entry {}
  claim if succeeds { only_adds_recurrence(old db, db, date, number) }
  claim succeeds
    == (tx.role == rank(:operator)
      and can_be_logged(old db, date, was, tx.now)
      and had_been_seen(old db, [number], date)
      and adds_no_duplicate(old db, was, [number]))

  access.permit(tx.role, :log_night)
  check_no_duplicate(db, saved_entry(db, date), [number])
  log_versions.add_recurrence(edit db, tx, date, number)
}

// Returns none if the form strikes out no recurrence.
fn reason_to_strike(db: State, user_id: Str, saved: Entry, typed: LogForm) -> Explanation? {
  claim succeeds == may_strike(db, user_id, saved, typed)
  claim if succeeds {
    every number in saved.came_back { typed.came_back.has(number) or result == typed.reason }
  }

  struck = saved.came_back.filter(number => not typed.came_back.has(number))
  if struck.is_empty() { return none }
  for number in struck {
    access.check_not_repairer(db, user_id, number, "strike out its recurrence")
  }

  Explanation.of(typed.reason)
    else fail calls.invalid("Give a reason for striking out a recurrence.", field: "reason")
}

spec fn may_strike(db: State, user_id: Str, was: Entry, typed: LogForm) -> Bool {
  every number in was.came_back {
    typed.came_back.has(number)
      or not (typed.reason.is_blank() or rulebook.is_repairer(db, number, user_id))
  }
}

// A recurrence that's already saved may stay, whatever it's of.
fn check_no_duplicate(db: State, saved: Entry, came_back: [Int]) {
  claim succeeds == adds_no_duplicate(db, saved, came_back)

  number = came_back.first_where(
    it => not saved.came_back.has(it) and desk.duplicate_of(db, it) is not none
  ) else return
  remedy = if desk.logged_as(db, number) is some(original) {
    "Log F-{original} {desk.fault(db, original).report.title} in its place."
  } else {
    "If it wasn't one after all, report it afresh."
  }

  fail calls.invalid("F-{number} has been withdrawn as a duplicate. {remedy}")
}

spec fn adds_no_duplicate(db: State, was: Entry, came_back: [Int]) -> Bool {
  every number in came_back {
    was.came_back.has(number) or rulebook.duplicate_of(db, number) is none
  }
}
