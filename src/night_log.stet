// Writing the night log, which only operators may do.
import calls { Edit }
import time { Date }
import server/backend { Now, Tx, User }
import ./access
import ./calendar
import ./conditions
import ./desk
import ./records { Entry, Night }
import ./state { stamp, State }

// What the form begins from, which is blank for a night that hasn't been logged.
export query entry(user: User, db: State, now: Now, date: Date) -> Entry {
  access.permit(user.role, :log_night)
  check_begun(calendar.begins(date), now)
  saved_entry(db, date)
}

export mutation save(edit db: State, edit tx: Tx, date: Date, change: Edit<Entry>) -> Entry {
  access.permit(tx.role, :log_night)
  typed = change.over(saved_entry(db, date))
  write(edit db, tx, date, typed)
}

// This only adds to the log, so it can't undo what a colleague has saved meanwhile.
export mutation add_recurrence(edit db: State, edit tx: Tx, date: Date, number: Int) {
  access.permit(tx.role, :log_night)
  var longer = saved_entry(db, date)
  longer.came_back.push(number)
  _ = write(edit db, tx, date, longer)
}

fn saved_entry(db: State, date: Date) -> Entry { db.nights.get(date)?.entry else Entry {} }

// Returns the entry as it was saved.
fn write(edit db: State, tx: Tx, date: Date, typed: Entry) -> Entry {
  begins = calendar.begins(date)
  check_begun(begins, tx.now)
  (saved, new_entry) = (db.nights.get(date), checked(db, date, typed))
  if saved is some(earlier) {
    if earlier.entry == new_entry { return new_entry }
    db.replaced.insert((date, earlier.version), earlier)
  }

  version = (saved?.version else 0) + 1
  ends = calendar.ends(date)
  db.nights.put(date, Night { date, begins, ends, entry: new_entry, signed: stamp(tx), version })
  new_entry
}

fn check_begun(begins: Moment, now: Moment) {
  if now < begins {
    fail calls.invalid("That night hasn't begun. Its log opens at 18:00 in Chile.")
  }
}

// Returns the entry with its ticks in order and without repeats.
fn checked(db: State, date: Date, typed: Entry) -> Entry {
  var came_back = List<Int>()
  for number in Set.of(typed.came_back) {
    fault = desk.fault(db, number)
    if date < fault.first_seen {
      fail calls.invalid(
        "F-{number} wasn't seen until {fault.first_seen}, so it can't have come back that night."
      )
    }

    came_back.push(number)
  }

  came_back.sort()
  Entry { conditions: conditions.checked(db, typed.conditions), came_back, notes: typed.notes }
}
