// The form in which a night is logged: its shape, what it reads, and the entry that it comes to.
import time { Date }
import server/backend { Now, User }
import ./access
import ./calendar
import ./clock_spans { Tick }
import ./desk { Desk }
import ./hours { Hours }
import ./log_versions { check_begun, saved_entry }
import ./records { Entry, Notes }
import ./rulebook { are_listed, are_same_ticks }
import ./state { State }

// A form has a row for every condition, in order, even for one that's unticked. If a colleague's
// untick removed the row, a half-written log that had changed its hours couldn't be reopened.
pub type Ticks = List<Tick> where every i in 1..it.size { it[i - 1].condition < it[i].condition }

// A night's entry, and the reason for any recurrences that it strikes out. That's asked afresh of
// each correction, and is here so that it stays on the device with the rest of a half-written log.
pub data LogForm { ticks: Ticks, came_back: List<Int> = [], notes: Notes = "", reason: Notes = "" }

// What saving the form now would do for a night's sign-off.
pub type Phase =
  | too_early  // The night would still have to be signed off.
  | under_way  // It would be signed off, with the rest of it uncounted.
  | over

// ## What the form reads

// What the form begins from, which is blank for a night that hasn't been logged.
export query entry(user: User, db: State, now: Now, date: Date) -> LogForm {
  access.permit(user.role, :log_night)
  check_begun(calendar.begins(date), now)
  form_for(db, date, saved_entry(db, date))
}

export query phase(user: User, now: Now, date: Date) -> Phase {
  access.permit(user.role, :log_night)
  check_begun(calendar.begins(date), now)
  if now < calendar.sign_off_opens(date) { return :too_early }
  if now < calendar.ends(date) { :under_way } else { :over }
}

// The conditions that waiting repairs still need of this night, though their faults have lost them.
// The form has to offer those even if they've been retired.
export query still_needed(user: User, db: State, now: Now, date: Date) -> List<Int> {
  access.permit(user.role, :log_night)
  (today, begins) = (Desk(db, now), calendar.begins(date))
  var needed = List<Int>()
  for row in db.faults.all() {
    case = desk.case_of(db, row.key(), row.value())
    lost = case.lost_since(begins)
    if lost.is_empty() or not case.is_repaired_before(begins) { continue }
    if case.standing(today.log, now).stage is :waiting { needed.append(lost) }
  }

  needed
}

// ## From an entry to a form, and back

pub fn form_for(db: State, date: Date, saved: Entry) -> LogForm {
  claim result.came_back == saved.came_back and result.notes == saved.notes
  claim if are_listed(db, saved.conditions) {
    are_same_ticks(result.without_hours().conditions, saved.conditions)
  }

  ids = db.conditions.all().keys()
  LogForm {
    ticks: ids.map(id => clock_spans.for_form(date, saved.conditions, saved.hours, id)),
    came_back: saved.came_back,
    notes: saved.notes,
  }
}

pub fn LogForm.without_hours(self) -> Entry {
  claim succeeds and result.hours.is_empty()
  claim result.came_back == @came_back and result.notes == @notes
  claim every id: Int {
    result.conditions.has(id)
      == any tick in @ticks { tick.condition == id and tick.spans is not none }
  }

  ticked = @ticks.filter(tick => tick.spans is not none).map(tick => tick.condition)
  Entry { conditions: ticked, came_back: @came_back, notes: @notes }
}

pub fn with_hours(date: Date, typed: LogForm) -> Entry {
  claim succeeds == are_fair(date, typed.ticks)
  claim if succeeds {
    result.conditions == typed.without_hours().conditions
      and result.came_back == typed.came_back
      and result.notes == typed.notes
      and are_as_typed(result.hours, date, typed.ticks)
  }

  proof earlier_ticks_are_others(typed.ticks)
  var hours = Hours()
  for i, tick in typed.ticks {
    invariant are_fair(date, typed.ticks[..i]) and are_as_typed(hours, date, typed.ticks[..i])
    invariant every it in hours {
      any done in typed.ticks[..i] { done.condition == it.condition and done.spans is not none }
    }

    spans = tick.spans else continue
    hours.append(clock_spans.checked(date, tick.condition, spans, "ticks[{i}].spans"))
  }

  Entry { ..typed.without_hours(), hours }
}

pub spec fn are_fair(date: Date, ticks: [Tick]) -> Bool {
  every tick in ticks {
    if tick.spans is some(spans) { clock_spans.are_fair(date, spans) }
  }
}

pub spec fn are_as_typed(saved: Hours, date: Date, ticks: [Tick]) -> Bool {
  every tick in ticks {
    if tick.spans is some(spans) { clock_spans.is_as_typed(saved, date, tick.condition, spans) }
  }
}

proof fn earlier_ticks_are_others(ticks: [Tick]) {
  require every i in 1..ticks.size { ticks[i - 1].condition < ticks[i].condition }
  claim every j in 0..ticks.size {
    every i in 0..j { ticks[i].condition < ticks[j].condition }
  }

  if ticks.size > 1 { earlier_ticks_are_others(ticks[..ticks.size - 1]) }
}
