// Writing the night log, which only operators may do.
import calls { Edit }
import time { Date }
import server/backend { Now, Tx, User }
import ./access
import ./calendar
import ./clock_spans { Tick }
import ./conditions
import ./desk { Desk }
import ./hours { Hours }
import ./log_versions {
  can_be_logged, changes_only, check_begun, is_logged, only_adds_recurrence, saved_entry, sign_off,
}
import ./records { Entry, Explanation, Notes }
import ./roles { rank }
import ./rulebook { are_listed, are_same_ticks, had_been_seen }
import ./state { stamp, State }

// A form has a row for every condition, in order, even for one that's unticked. If a colleague's
// untick removed the row, a half-written log that had changed its hours couldn't be reopened.
pub type Ticks = List<Tick> where every i in 1..it.size { it[i - 1].condition < it[i].condition }

// A night's entry, and the reason for any recurrences that it strikes out. That's asked afresh of
// each correction, and is here so that it stays on the device with the rest of a half-written log.
pub data LogForm { ticks: Ticks, came_back: List<Int> = [], notes: Notes = "", reason: Notes = "" }

fn form_for(db: State, date: Date, saved: Entry) -> LogForm {
  claim result.came_back == saved.came_back and result.notes == saved.notes
  claim if are_listed(db, saved.conditions) {
    are_same_ticks(result.without_hours().conditions, saved.conditions)
  }

  ids = db.conditions.all().keys()
  LogForm {
    ticks: ids.map(id => clock_spans.for_form(date, saved.conditions, saved.hours, id)),
    came_back: saved.came_back,
    notes: saved.notes,
  }
}

fn LogForm.without_hours(self) -> Entry {
  claim succeeds and result.hours.is_empty()
  claim result.came_back == @came_back and result.notes == @notes
  claim every id: Int {
    result.conditions.has(id)
      == any tick in @ticks { tick.condition == id and tick.spans is not none }
  }

  ticked = @ticks.filter(tick => tick.spans is not none).map(tick => tick.condition)
  Entry { conditions: ticked, came_back: @came_back, notes: @notes }
}

spec fn are_fair(date: Date, ticks: [Tick]) -> Bool {
  every tick in ticks {
    if tick.spans is some(spans) { clock_spans.are_fair(date, spans) }
  }
}

spec fn are_as_typed(saved: Hours, date: Date, ticks: [Tick]) -> Bool {
  every tick in ticks {
    if tick.spans is some(spans) { clock_spans.is_as_typed(saved, date, tick.condition, spans) }
  }
}

// What the form begins from, which is blank for a night that hasn't been logged.
export query entry(user: User, db: State, now: Now, date: Date) -> LogForm {
  access.permit(user.role, :log_night)
  check_begun(calendar.begins(date), now)
  form_for(db, date, saved_entry(db, date))
}

// Whether saving the form now would leave the night still to be signed off.
export query is_too_early(user: User, now: Now, date: Date) -> Bool {
  access.permit(user.role, :log_night)
  check_begun(calendar.begins(date), now)
  now < calendar.sign_off_opens(date)
}

// Whether saving the form now would leave some of the night uncounted.
export query is_under_way(user: User, now: Now, date: Date) -> Bool {
  access.permit(user.role, :log_night)
  check_begun(calendar.begins(date), now)
  now < calendar.ends(date)
}

// The conditions that waiting repairs still need of this night, though their faults have lost them.
// The form has to offer those even if they've been retired.
export query still_needed(user: User, db: State, now: Now, date: Date) -> List<Int> {
  access.permit(user.role, :log_night)
  (today, begins) = (Desk(db, now), calendar.begins(date))
  db.faults.all().to_list().flat_map(((number, saved)) => {
    case = desk.case_of(db, number, saved)
    lost = case.lost_since(begins)
    if lost.is_empty() or not case.is_repaired_before(begins) { return [] }
    if case.standing(today.log, now).stage is :waiting { lost } else { [] }
  })
}

export mutation save(edit db: State, edit tx: Tx, date: Date, change: Edit<LogForm>) -> LogForm {
  spec was = saved_entry(old db, date)
  claim if change.over(form_for(old db, date, was)) returns typed {
    succeeds
        == (tx.role == rank(:operator)
          and can_be_logged(old db, date, typed.without_hours(), tx.now)
          and are_fair(date, typed.ticks)
          and adds_no_duplicate(old db, was, typed.came_back)
          and may_strike(old db, tx.user_id, was, typed))
      and if succeeds { is_logged(db, date, typed.without_hours()) }
  }

  claim if succeeds and change.over(form_for(old db, date, was)) returns typed {
    are_as_typed(saved_entry(db, date).hours, date, typed.ticks)
  }

  // The reason that was typed is the one on record.
  claim if succeeds and change.over(form_for(old db, date, was)) returns typed {
    every number in was.came_back {
      typed.came_back.has(number) or db.nights.row(date)?.reason == typed.reason
    }
  }

  // From 05:00 on, any save signs the night off as of that moment, and before that none does.
  claim if succeeds {
    db.nights.row(date)?.is_timed == true
      and sign_off(db, date)
        == if tx.now >= calendar.sign_off_opens(date) { some(stamp(tx)) } else { none }
  }

  // A screen that's behind saves nothing.
  claim if succeeds {
    change.over(form_for(old db, date, was)) returns _ and changes_only(old db, db, date)
  }

  access.permit(tx.role, :log_night)
  saved = saved_entry(db, date)
  typed = change.over(form_for(db, date, saved))
  check_begun(calendar.begins(date), tx.now)
  check_no_duplicate(db, saved, typed.came_back)
  reason = reason_to_strike(db, tx.user_id, saved, typed)
  corrected = with_hours(date, typed)
  prove can_be_logged(db, date, corrected, tx.now)
    == can_be_logged(db, date, typed.without_hours(), tx.now)
  written = log_versions.save_form(edit db, tx, date, corrected, reason)
  form_for(db, date, written)
}

fn with_hours(date: Date, typed: LogForm) -> Entry {
  claim succeeds == are_fair(date, typed.ticks)
  claim if succeeds {
    result.conditions == typed.without_hours().conditions
      and result.came_back == typed.came_back
      and result.notes == typed.notes
      and are_as_typed(result.hours, date, typed.ticks)
  }

  proof earlier_ticks_are_others(typed.ticks)
  var hours = Hours()
  for i, tick in typed.ticks {
    invariant are_fair(date, typed.ticks[..i]) and are_as_typed(hours, date, typed.ticks[..i])
    invariant every it in hours {
      any done in typed.ticks[..i] { done.condition == it.condition and done.spans is not none }
    }

    spans = tick.spans else continue
    hours.append(clock_spans.checked(date, tick.condition, spans, "ticks[{i}].spans"))
  }

  Entry { ..typed.without_hours(), hours }
}

proof fn earlier_ticks_are_others(ticks: [Tick]) {
  require every i in 1..ticks.size { ticks[i - 1].condition < ticks[i].condition }
  claim every j in 0..ticks.size {
    every i in 0..j { ticks[i].condition < ticks[j].condition }
  }

  if ticks.size > 1 { earlier_ticks_are_others(ticks[..ticks.size - 1]) }
}

// Returns none if the form strikes out no recurrence.
fn reason_to_strike(db: State, user_id: Str, saved: Entry, typed: LogForm) -> Explanation? {
  claim succeeds == may_strike(db, user_id, saved, typed)
  claim if succeeds {
    every number in saved.came_back { typed.came_back.has(number) or result == typed.reason }
  }

  struck = saved.came_back.filter(number => not typed.came_back.has(number))
  if struck.is_empty() { return none }
  for number in struck {
    access.check_not_repairer(db, user_id, number, "strike out its recurrence")
  }

  Explanation.of(typed.reason)
    else fail calls.invalid("Give a reason for striking out a recurrence.", field: "reason")
}

spec fn may_strike(db: State, user_id: Str, was: Entry, typed: LogForm) -> Bool {
  every number in was.came_back {
    typed.came_back.has(number)
      or not (typed.reason.is_blank() or rulebook.is_repairer(db, number, user_id))
  }
}

// A recurrence that's already saved may stay, whatever it's of.
fn check_no_duplicate(db: State, saved: Entry, came_back: [Int]) {
  claim succeeds == adds_no_duplicate(db, saved, came_back)

  number = came_back.first_where(
    it => not saved.came_back.has(it) and desk.duplicate_of(db, it) is not none
  ) else return
  remedy = if desk.logged_as(db, number) is some(original) {
    "Log F-{original} {desk.fault(db, original).report.title} in its place."
  } else {
    "If it wasn't one after all, report it afresh."
  }

  fail calls.invalid("F-{number} has been withdrawn as a duplicate. {remedy}")
}

spec fn adds_no_duplicate(db: State, was: Entry, came_back: [Int]) -> Bool {
  every number in came_back {
    was.came_back.has(number) or rulebook.duplicate_of(db, number) is none
  }
}

// This only adds to the log, so it can't undo what a colleague has saved meanwhile.
export mutation add_recurrence(edit db: State, edit tx: Tx, date: Date, number: Int) {
  spec was = (old db).nights.row(date)?.entry else Entry {}
  claim if succeeds { only_adds_recurrence(old db, db, date, number) }
  claim succeeds
    == (tx.role == rank(:operator)
      and can_be_logged(old db, date, was, tx.now)
      and had_been_seen(old db, [number], date)
      and adds_no_duplicate(old db, was, [number]))

  access.permit(tx.role, :log_night)
  check_no_duplicate(db, saved_entry(db, date), [number])
  log_versions.add_recurrence(edit db, tx, date, number)
}
