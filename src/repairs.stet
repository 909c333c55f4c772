// An engineer's record of a repair.
import calls { Seen }
import server/backend { Tx }
import ./access
import ./calendar
import ./desk { Desk, Summary }
import ./records { Explanation, Repair }
import ./roles { rank }
import ./rulebook
import ./state { stamp, State }

// `seen` is the fault as the engineer was shown it, so that they can't unknowingly set aside a
// colleague's repair or a night of proof.
export mutation add(edit db: State, edit tx: Tx, seen: Seen<Summary>, work: Explanation) {
  // It's saved under the fault that was asked for, which was neither closed nor withdrawn.
  claim if succeeds {
    (any id: Text {
      db.repairs.row((seen.value.number, id)) == Repair { work, signed: stamp(tx) }
    })
      and (old db).faults.row(seen.value.number) is some(saved)
      and rulebook.stage(old db, seen.value.number, saved, tx.now) is :open | :waiting | :reopened
  }

  // No other fault's count starts again.
  claim identical(db, State { ..old db, repairs: db.repairs })
  claim every key: (Int, Text) {
    key.0 == seen.value.number or db.repairs.row(key) == (old db).repairs.row(key)
  }

  // An engineer is refused only for one of the reasons in NOTES.md, or for a screen that's behind.
  claim if tx.role == rank(:engineer)
      and (old db).faults.row(seen.value.number) is some(saved)
      and rulebook.stage(old db, seen.value.number, saved, tx.now) is :open | :waiting | :reopened
      and (old db).nights.row(calendar.tonight(tx.now))?.entry.came_back.has(seen.value.number)
        != true
      and seen.check_unchanged(
        Desk(old db, tx.now).summary(old db, seen.value.number, saved)
      ) returns _ {
    succeeds
  }

  access.permit(tx.role, :repair)
  number = seen.value.number
  fault = Desk(db, tx.now).summary(db, number, desk.fault(db, number))
  if fault.stage is :closed | :withdrawn {
    fail calls.invalid("This fault is {fault.stage.name}, so it needs no repair.")
  }

  // Tonight's recurrence would count against this repair at once. Waiting costs no night of proof.
  if db.nights.get(calendar.tonight(tx.now)) is some(night) and night.entry.came_back.has(number) {
    fail calls.invalid(
      "This fault came back tonight. Record the repair after 07:00, when the night is over."
    )
  }

  seen.check_unchanged(fault)
  db.repairs.insert((number, tx.new_id()), Repair { work, signed: stamp(tx) })
}
