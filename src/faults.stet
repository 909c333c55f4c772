// What the screens read about faults.
import time { Date }
import server/backend { Now, User }
import ./account { byline, Byline }
import ./calendar
import ./desk { Desk, Summary }
import ./records { Fault, Report }
import ./state { State }

pub type Happening = reported | repaired

pub data Event { what: Happening, text: Text, by: Byline }

pub data FaultFile {
  summary: Summary,
  report: Report,
  counts_from: Date?,  // the first night that follows the latest repair
  history: List<Event>,
}

export query all(_user: User, db: State, now: Now) -> List<Summary> { Desk(db, now).summaries(db) }

export query one(_user: User, db: State, now: Now, number: Int) -> FaultFile {
  saved = desk.fault(db, number)
  summary = Desk(db, now).summary(db, number, saved)
  FaultFile {
    summary,
    report: saved.report,
    counts_from: summary.repaired.map(at => calendar.next_night(at)),
    history: history(db, number, saved),
  }
}

// Oldest first.
fn history(db: State, number: Int, saved: Fault) -> List<Event> {
  var events: List<Event> = [
    Event { what: :reported, text: saved.report.details, by: byline(db, saved.signed) },
  ]

  for repair in db.repairs.all().under(number).values() {
    events.push(Event { what: :repaired, text: repair.work, by: byline(db, repair.signed) })
  }

  events
}
