// A fault's story, gathered from its report, its repairs, its remarks and the night log.
import time { Date }
import ../share/vocabulary { nights_to_close }
import ./account { byline, Byline }
import ./conditions { Condition }
import ./desk { Desk }
import ./proving { Case }
import ./records { Fault, Night, Report }
import ./state { State }

pub type Happening =
  | reported
  | amended
  | commented
  | withdrawn
  | repaired
  | came_back(night: Date)
  | closed(night: Date)

pub data Event { what: Happening, text: Text = "", by: Byline }

// Oldest first. A night may be logged days later, so its events go by when it ended.
pub fn of(db: State, today: Desk, case: Case, fault: Fault) -> List<Event> {
  original = replaced_reports(db, case.number).first() else fault.report
  reported = Event { what: :reported, text: original.details, by: byline(db, fault.signed) }
  timed =
    night_events(db, today, case) + written_events(db, today, case.number).map(it => (it.by.at, it))
  [reported] + timed.sorted_by(it => it.0).map(it => it.1)
}

// What each amendment replaced, oldest first.
fn replaced_reports(db: State, number: Int) -> List<Report> {
  db.remarks.all().under(number).values().filter_map(remark => {
    :amended(was, _) = remark.kind else return none
    some(copy was)
  })
}

fn night_events(db: State, today: Desk, case: Case) -> List<(Moment, Event)> {
  var timed = closing_nights(today, case).map(night => {
    (night.ends, Event { what: :closed(night.date), by: byline(db, night.signed) })
  })

  for night in today.log {
    if not night.entry.came_back.has(case.number) { continue }
    event = Event {
      what: :came_back(night.date),
      text: night.entry.notes,
      by: byline(db, night.signed),
    }

    timed.push((min(night.ends, night.signed.at), event))
  }

  timed
}

fn written_events(db: State, today: Desk, number: Int) -> List<Event> {
  var events = List<Event>()
  for repair in db.repairs.all().under(number).values() {
    events.push(Event { what: :repaired, text: repair.work, by: byline(db, repair.signed) })
  }

  for remark in db.remarks.all().under(number).values() {
    by = byline(db, remark.signed)
    events.push(match remark.kind {
      :comment(text) => Event { what: :commented, text, by }
      :amended(was, became) => Event {
        what: :amended,
        text: changes(today.catalog, was, became),
        by,
      }
    })
  }

  if db.withdrawals.get(number) is some(withdrawal) {
    by = byline(db, withdrawal.signed)
    events.push(Event { what: :withdrawn, text: withdrawal.reason, by })
  }

  events
}

// Judges each repair by the nights until the next, since a fault may have been closed several
// times.
fn closing_nights(today: Desk, case: Case) -> List<Night> {
  var closing = List<Night>(), so_far = Case { ..case, repairs: [] }
  for i, repaired in case.repairs {
    so_far.repairs.push(repaired)
    standing = so_far.standing(today.log, case.repairs.get(i + 1) else today.now)
    third = standing.proofs.get(nights_to_close - 1) else continue
    if standing.recurrences.all(date => date > third) {
      closing.append(today.log.filter(night => night.date == third))
    }
  }

  closing
}

fn changes(catalog: [Condition], was: Report, became: Report) -> Text {
  var lines = List<Text>()
  for condition in catalog {
    match (was.conditions.has(condition.id), became.conditions.has(condition.id)) {
      (false, true) => lines.push("Added {condition.name}.")
      (true, false) => lines.push("Removed {condition.name}.")
      else => {}
    }
  }

  if was.title != became.title {
    lines.push("Changed the title from “{was.title}” to “{became.title}”.")
  }

  if was.details != became.details {
    lines.push(match (was.details.is_blank(), became.details.is_blank()) {
      (true, false) => "Added the details “{became.details}”."
      (false, true) => "Removed the details “{was.details}”."
      else => "Changed the details from “{was.details}” to “{became.details}”."
    })
  }

  lines.join("\n")
}
