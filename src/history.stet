// A fault's story, gathered from its report, its repairs, its remarks and the night log.
import time { Date }
import ../share/vocabulary { nights_to_close }
import ./account { byline, Byline }
import ./conditions { Condition }
import ./desk { Desk }
import ./proving { Case }
import ./records { Fault, Night, Report }
import ./state { State }

pub type Happening =
  | reported
  | amended
  | commented
  | repaired
  | came_back(night: Date)
  | closed(night: Date)

pub data Event { what: Happening, text: Text = "", by: Byline }

// Oldest first. A night may be logged days later, so its events go by when it ended.
pub fn of(db: State, today: Desk, case: Case, fault: Fault) -> List<Event> {
  var timed = List<(Moment, Event)>()
  for night in closing_nights(today, case) {
    timed.push((night.ends, Event { what: :closed(night.date), by: byline(db, night.signed) }))
  }

  for night in today.log {
    if not night.entry.came_back.has(case.number) { continue }
    by = byline(db, night.signed)
    timed.push(
      (min(night.ends, by.at), Event { what: :came_back(night.date), text: night.entry.notes, by })
    )
  }

  for repair in db.repairs.all().under(case.number).values() {
    by = byline(db, repair.signed)
    timed.push((by.at, Event { what: :repaired, text: repair.work, by }))
  }

  for remark in db.remarks.all().under(case.number).values() {
    by = byline(db, remark.signed)
    timed.push(
      (
        by.at,
        match remark.kind {
          :comment(text) => Event { what: :commented, text, by }
          :amended(was, became) => Event {
            what: :amended,
            text: changes(today.catalog, was, became),
            by,
          }
        },
      )
    )
  }

  reported = Event { what: :reported, text: fault.report.details, by: byline(db, fault.signed) }
  [reported] + timed.sorted_by(it => it.0).map(it => it.1)
}

// Judges each repair by the nights until the next, since a fault may have been closed several
// times.
fn closing_nights(today: Desk, case: Case) -> List<Night> {
  var closing = List<Night>(), so_far = Case { ..case, repairs: [] }
  for i, repaired in case.repairs {
    so_far.repairs.push(repaired)
    standing = so_far.standing(today.log, case.repairs.get(i + 1) else today.now)
    third = standing.proofs.get(nights_to_close - 1) else continue
    if standing.recurrences.all(date => date > third) {
      closing.append(today.log.filter(night => night.date == third))
    }
  }

  closing
}

fn changes(catalog: [Condition], was: Report, became: Report) -> Text {
  var lines = List<Text>()
  for condition in catalog {
    match (was.conditions.has(condition.id), became.conditions.has(condition.id)) {
      (false, true) => lines.push("Added {condition.name}.")
      (true, false) => lines.push("Removed {condition.name}.")
      else => {}
    }
  }

  if was.title != became.title { lines.push("The title was “{was.title}”.") }
  if was.details != became.details {
    lines.push(
      if was.details.is_blank() { "Added details." } else { "The details were “{was.details}”." }
    )
  }

  lines.join("\n")
}
