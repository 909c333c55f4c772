// A night's log gets a new version in one of two ways: its form is saved, or a recurrence is added.
import calls
import time { Date }
import server/backend { Tx }
import ./calendar
import ./conditions
import ./desk
import ./records { Entry, Explanation, Night, Stamp }
import ./rulebook { are_listed, are_same_ticks, had_been_seen }
import ./state { stamp, State }

// The form gives the whole entry, and from 05:00 on signs the night off. `reason` is for any
// recurrences that it strikes out. Returns the entry as it was saved.
pub fn save_form(edit db: State, tx: Tx, date: Date, typed: Entry, reason: Explanation?) -> Entry {
  proved require calendar.begins(date) <= tx.now
  claim succeeds == can_be_logged(old db, date, typed, tx.now)
  claim if succeeds {
    is_logged(db, date, typed)
      and saved_entry(db, date).hours == typed.hours
      and sign_off(db, date)
        == (if tx.now >= calendar.sign_off_opens(date) { some(stamp(tx)) } else { none })
      and db.nights.row(date)?.is_saved_since_hours == true
      and changes_only(old db, db, date)
  }

  claim if succeeds {
    every number in saved_entry(old db, date).came_back {
      typed.came_back.has(number) or db.nights.row(date)?.reason == reason
    }
  }

  claim if succeeds { identical(db, old db) or is_by(db, tx, date) }

  entry = checked(db, date, typed)
  write(edit db, Night {
    ..next_version(db, tx, date),
    entry,
    reason,
    is_partial: false,
    signed_off: if tx.now < calendar.sign_off_opens(date) { none } else { some(stamp(tx)) },
    is_saved_since_hours: true,
  })

  entry
}

// This keeps the rest of the log, and its sign-off.
pub fn add_recurrence(edit db: State, tx: Tx, date: Date, number: Int) {
  claim succeeds
    == (can_be_logged(old db, date, saved_entry(old db, date), tx.now)
      and had_been_seen(old db, [number], date))
  claim if succeeds { only_adds_recurrence(old db, db, date, number) }
  claim if succeeds { identical(db, old db) or is_by(db, tx, date) }

  check_begun(calendar.begins(date), tx.now)
  var longer = saved_entry(db, date)
  longer.came_back.push(number)
  entry = checked(db, date, longer)
  write(edit db, Night { ..next_version(db, tx, date), entry })
}

// A new version that says just what the last one did. A night with no log begins as partial.
fn next_version(db: State, tx: Tx, date: Date) -> Night {
  saved = db.nights.get(date)
  Night {
    date,
    begins: calendar.begins(date),
    ends: calendar.ends(date),
    entry: saved?.entry else Entry {},
    signed: stamp(tx),
    version: (saved?.version else 0) + 1,
    is_partial: saved?.is_partial else true,
    signed_off: saved?.signed_off,
    is_saved_since_hours: saved?.is_saved_since_hours else true,
  }
}

// Keeps the version that this one replaces. If it says nothing new, nothing is written.
fn write(edit db: State, take night: Night) {
  if db.nights.get(night.date) is some(earlier) {
    is_same_log = earlier.entry == night.entry and earlier.is_partial == night.is_partial
    is_same_sign_off = earlier.signed_off == night.signed_off
      and earlier.is_saved_since_hours == night.is_saved_since_hours
    if is_same_log and is_same_sign_off { return }
    db.replaced.insert((night.date, earlier.version), earlier)
  }

  db.nights.put(night.date, night)
}

pub fn saved_entry(db: State, date: Date) -> Entry { db.nights.get(date)?.entry else Entry {} }

pub fn check_begun(begins: Moment, now: Moment) {
  if now < begins {
    fail calls.invalid("That night hasn't begun. Its log opens at 18:00 in Chile.")
  }
}

// Returns the entry with its ticks in order and without repeats.
fn checked(db: State, date: Date, typed: Entry) -> Entry {
  claim succeeds == (are_listed(db, typed.conditions) and had_been_seen(db, typed.came_back, date))
  claim if succeeds {
    are_same_ticks(result.conditions, typed.conditions)
      and are_same_ticks(result.came_back, typed.came_back)
      and result.hours == typed.hours
      and result.notes == typed.notes
  }

  var came_back = List<Int>()
  for number in Set.of(typed.came_back) {
    fault = desk.fault(db, number)
    if date < fault.first_seen {
      fail calls.invalid(
        "F-{number} wasn't seen until {fault.first_seen}, so it can't have come back that night."
      )
    }

    came_back.push(number)
  }

  came_back.sort()
  Entry { ..typed, conditions: conditions.checked(db, typed.conditions), came_back }
}

// ## What the claims mean

pub spec fn sign_off(db: State, date: Date) -> Stamp? { db.nights.row(date)?.signed_off }

pub spec fn can_be_logged(db: State, date: Date, typed: Entry, now: Moment) -> Bool {
  calendar.begins(date) <= now
    and are_listed(db, typed.conditions)
    and had_been_seen(db, typed.came_back, date)
}

// No tick is lost, and none is made up.
pub spec fn is_logged(db: State, date: Date, typed: Entry) -> Bool {
  db.nights.row(date) is some(night)
    and are_same_ticks(night.entry.conditions, typed.conditions)
    and are_same_ticks(night.entry.came_back, typed.came_back)
    and night.entry.notes == typed.notes
    and not night.is_partial
}

// The night's log has the fault coming back, and says nothing else that it didn't say before.
pub spec fn only_adds_recurrence(before: State, after: State, date: Date, number: Int) -> Bool {
  was = before.nights.row(date)?.entry else Entry {}
  after.nights.row(date) is some(night)
    and are_same_ticks(night.entry.came_back, was.came_back + [number])
    and are_same_ticks(night.entry.conditions, was.conditions)
    and night.entry.hours == was.hours
    and night.entry.notes == was.notes
    and night.is_partial == (before.nights.row(date)?.is_partial != false)
    and night.is_saved_since_hours == (before.nights.row(date)?.is_saved_since_hours != false)
    and sign_off(after, date) == sign_off(before, date)
    and changes_only(before, after, date)
}

// Writing any other night could make up a proof, or drop a recurrence.
pub spec fn changes_only(before: State, after: State, date: Date) -> Bool {
  identical(after, State { ..before, nights: after.nights, replaced: after.replaced })
    and every other: Date {
      other == date or after.nights.row(other) == before.nights.row(other)
    }
}

// The night's latest version is in this writer's name, with the calendar's dusk and dawn.
spec fn is_by(db: State, tx: Tx, date: Date) -> Bool {
  db.nights.row(date) is some(night)
    and night.signed == stamp(tx)
    and night.begins == calendar.begins(date)
    and night.ends == calendar.ends(date)
}
