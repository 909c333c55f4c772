// A fault's story, gathered from its report, its repairs, its remarks and the night log.
import time { Date }
import ../share/vocabulary { in_minutes, nights_to_close }
import ./account { byline, Byline }
import ./conditions { Condition }
import ./desk { Desk }
import ./nights { FaultName, name_of }
import ./proving { Case }
import ./records { Explanation, Fault, Night, Report }
import ./state { State }

pub type Happening =
  | reported
  | amended
  | commented
  | withdrawn(duplicate_of: FaultName?)
  | duplicated_by(FaultName)  // a report that was withdrawn as a duplicate of this fault
  | repaired
  | came_back(night: Date)
  | struck_out(night: Date)  // a recurrence that a correction removed
  | closed(night: Date)

// The correction that struck out a recurrence. One from before reasons were asked for has none.
pub data Strike { by: Byline, reason: Explanation? }

pub data Event {
  what: Happening,
  text: Text = "",
  by: Byline,
  // A recurrence's text is its night's notes, and this is who last changed them.
  notes_by: Byline? = none,
  strike: Strike? = none,
}

// If the night's log has the fault coming back, so do the events. If only an earlier version has,
// they show it as struck out.
pub spec fn keeps_recurrence(events: [Event], db: State, number: Int, night: Night) -> Bool {
  if night.entry.came_back.has(number) { return tells(events, :came_back(night.date)) }
  every version: Int {
    if db.replaced.row((night.date, version)) is some(earlier)
        and earlier.entry.came_back.has(number) {
      tells(events, :struck_out(night.date))
    }
  }
}

spec fn tells(events: [Event], what: Happening) -> Bool {
  any event in events { event.what == what }
}

// Oldest first. A night may be logged days later, so its events go by when it ended.
pub fn of(db: State, today: Desk, case: Case, fault: Fault) -> List<Event> {
  claim every night in today.log { keeps_recurrence(result, db, case.number, night) }

  original = case.amendments.first()?.had else case.report
  reported = Event { what: :reported, text: original.details, by: byline(db, fault.signed) }
  timed = closings(db, today, case)
    + recurrences_in_log(db, case.number, today.log)
    + written_events(db, today, case.number).map(it => (it.by.at, it))
  events = [reported] + timed.sorted_by(it => it.0).map(it => it.1)
  spec logged = recurrences_in_log(db, case.number, today.log)
  prove every it in logged { events.has(it.1) }
  prove every what: Happening {
    not tells(logged.map(it => it.1), what) or tells(events, what)
  }

  events
}

fn closings(db: State, today: Desk, case: Case) -> List<(Moment, Event)> {
  closing_nights(db, today, case).map(night => {
    sign_off = night.signed_off else panic("it's proof")
    (night.ends, Event { what: :closed(night.date), by: byline(db, sign_off) })
  })
}

fn recurrences_in_log(db: State, number: Int, log: [Night]) -> List<(Moment, Event)> {
  claim every night in log { keeps_recurrence(result.map(it => it.1), db, number, night) }

  log.flat_map(night => recurrences_in(db, number, night))
}

fn recurrences_in(db: State, number: Int, night: Night) -> List<(Moment, Event)> {
  claim keeps_recurrence(result.map(it => it.1), db, number, night)

  versions = db.replaced.all().under(night.date).values() + [night]
  recurrences(db, number, night.date, versions).map(event => (min(night.ends, event.by.at), event))
}

// Who saved each version that added the recurrence to the log, or added it again.
spec fn loggers(db: State, number: Int, versions: [Night]) -> List<Byline> {
  latest = versions.last() else return []
  earlier = versions[..versions.size - 1]
  is_new =
    latest.entry.came_back.has(number) and earlier.last()?.entry.came_back.has(number) != true
  loggers(db, number, earlier) + if is_new { [byline(db, latest.signed)] } else { [] }
}

// Each time that a night's log has said that the fault came back. The versions are oldest first.
fn recurrences(db: State, number: Int, date: Date, versions: [Night]) -> List<Event> {
  spec stands = versions.last()?.entry.came_back.has(number) == true
  claim tells(result, :came_back(date)) == stands
  claim stands
    or tells(result, :struck_out(date)) == any it in versions { it.entry.came_back.has(number) }

  // Each keeps the name and time of whoever logged it, struck out or not.
  claim result.map(it => it.by) == loggers(db, number, versions)

  var events = List<Event>(), standing: Event? = none, notes_by: Byline? = none
  for i, version in versions {
    invariant (standing is not none) == (i > 0 and versions[i - 1].entry.came_back.has(number))
    invariant standing is none or standing?.what == :came_back(date)
    invariant every event in events { event.what == :struck_out(date) }
    invariant (standing is not none or events.size > 0)
      == any it in versions[..i] { it.entry.came_back.has(number) }
    invariant loggers(db, number, versions[..i])
      == events.map(it => it.by) + if standing is some(event) { [event.by] } else { [] }

    (notes, by) = (version.entry.notes, byline(db, version.signed))
    if i == 0 or versions[i - 1].entry.notes != notes {
      notes_by = if notes.is_blank() { none } else { by }
    }

    if version.entry.came_back.has(number) {
      standing = Event { what: :came_back(date), text: notes, by: standing?.by else by, notes_by }
    } else if standing.take() is some(struck) {
      events.push(Event {
        ..struck,
        what: :struck_out(date),
        strike: Strike { by, reason: version.reason },
      })
    }
  }

  if standing is some(event) { events.push(event) }
  events
}

fn written_events(db: State, today: Desk, number: Int) -> List<Event> {
  var events = List<Event>()
  for repair in db.repairs.all().under(number).values() {
    events.push(Event { what: :repaired, text: repair.work, by: byline(db, repair.signed) })
  }

  for remark in db.remarks.all().under(number).values() {
    by = byline(db, remark.signed)
    events.push(match remark.kind {
      :comment(text) => Event { what: :commented, text, by }
      :amended(was, became) => Event {
        what: :amended,
        text: changes(today.catalog, was, became),
        by,
      }
    })
  }

  for row in db.withdrawals.all() {
    withdrawn = row.key()
    withdrawal = row.value()
    what: Happening = if withdrawn == number {
      :withdrawn(withdrawal.duplicate_of.map(original => name_of(db, original)))
    } else if withdrawal.duplicate_of == number {
      :duplicated_by(name_of(db, withdrawn))
    } else {
      continue
    }

    events.push(Event { what, text: withdrawal.reason, by: byline(db, withdrawal.signed) })
  }

  events
}

// A fault may have been closed several times. So this judges each repair as things stood when the
// next was recorded, by the conditions and length that the fault had then.
fn closing_nights(db: State, today: Desk, case: Case) -> List<Night> {
  repairs = db.repairs.all().under(case.number).to_list()
  var closing = List<Night>()
  for i, (_, repair) in repairs {
    (report, until) = match repairs.get(i + 1) {
      some(((_, id), next)) => (report_before(case, id), next.signed.at)
      none => (copy case.report, today.now)
    }

    as_it_stood = Case {
      number: case.number,
      report,
      amendments: case.amendments,
      repairs: [repair.signed.at],
      repairer: repair.signed.user_id,
    }

    if closing_night(as_it_stood, today.log, until) is some(night) { closing.push(night) }
  }

  closing
}

// The fault's report when the repair with this id was recorded.
fn report_before(case: Case, repair_id: Str) -> Report {
  case.amendments.first_where(it => it.id > repair_id)?.had else case.report
}

// The night that had closed the fault by this moment, even if it has come back since.
fn closing_night(case: Case, log: [Night], until: Moment) -> Night? {
  // Later nights can't have closed it, and judging each for every repair would be slow.
  nights_over = log[..log.partition_point(night => night.ends <= until)]
  standing = case.standing(nights_over, until)
  third = try standing.proofs.get(nights_to_close - 1)
  if standing.recurrences.any(date => date <= third) { return none }
  nights_over.first_where(night => night.date == third)
}

fn changes(catalog: [Condition], was: Report, became: Report) -> Text {
  var lines = List<Text>()
  for condition in catalog {
    match (was.conditions.has(condition.id), became.conditions.has(condition.id)) {
      (false, true) => lines.push("Added {condition.name}.")
      (true, false) => lines.push("Removed {condition.name}.")
      else => {}
    }
  }

  if was.minutes != became.minutes {
    lines.push("Changed the test length from {was.minutes} to {in_minutes(became.minutes)}.")
  }

  if was.title != became.title {
    lines.push("Changed the title from “{was.title}” to “{became.title}”.")
  }

  if was.details != became.details {
    lines.push(match (was.details.is_blank(), became.details.is_blank()) {
      (true, false) => "Added the details “{became.details}”."
      (false, true) => "Removed the details “{was.details}”."
      else => "Changed the details from “{was.details}” to “{became.details}”."
    })
  }

  lines.join("\n")
}
