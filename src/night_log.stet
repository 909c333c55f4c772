// Writing the night log, which only operators may do.
import calls { Edit }
import time { Date }
import server/backend { Now, Tx, User }
import ./access
import ./calendar
import ./conditions
import ./desk
import ./records { Entry, Night }
import ./state { stamp, State }

// What the form begins from, which is blank for a night that hasn't been logged.
export query entry(user: User, db: State, now: Now, date: Date) -> Entry {
  access.permit(user.role, :log_night)
  check_begun(calendar.begins(date), now)
  db.nights.get(date)?.entry else Entry {}
}

export mutation save(edit db: State, edit tx: Tx, date: Date, change: Edit<Entry>) -> Entry {
  access.permit(tx.role, :log_night)
  begins = calendar.begins(date)
  check_begun(begins, tx.now)

  saved = db.nights.get(date)
  new_entry = checked(db, date, change.over(saved?.entry else Entry {}))
  if saved is some(earlier) {
    if earlier.entry == new_entry { return new_entry }
    db.replaced.insert((date, earlier.version), earlier)
  }

  version = (saved?.version else 0) + 1
  ends = calendar.ends(date)
  db.nights.put(date, Night { date, begins, ends, entry: new_entry, signed: stamp(tx), version })
  new_entry
}

fn check_begun(begins: Moment, now: Moment) {
  if now < begins {
    fail calls.invalid("That night hasn't begun. Its log opens at 18:00 in Chile.")
  }
}

// Returns the entry with its ticks in order and without repeats.
fn checked(db: State, date: Date, typed: Entry) -> Entry {
  var came_back = List<Int>()
  for number in Set.of(typed.came_back) {
    fault = desk.fault(db, number)
    if date < fault.first_seen {
      fail calls.invalid(
        "F-{number} wasn't seen until {fault.first_seen}, so it can't have come back that night."
      )
    }

    came_back.push(number)
  }

  came_back.sort()
  Entry { conditions: conditions.checked(db, typed.conditions), came_back, notes: typed.notes }
}
