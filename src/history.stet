// A fault's story, gathered from its report, its repairs, its remarks and the night log.
import time { Date }
import ../share/vocabulary { nights_to_close }
import ./account { byline, Byline }
import ./conditions { Condition }
import ./desk { Desk }
import ./proving { Case }
import ./records { Explanation, Fault, Night, Report }
import ./state { State }

pub type Happening =
  | reported
  | amended
  | commented
  | withdrawn
  | repaired
  | came_back(night: Date)
  | struck_out(night: Date)  // a recurrence that a correction removed
  | closed(night: Date)

// The correction that struck out a recurrence. One from before reasons were asked for has none.
pub data Strike { by: Byline, reason: Explanation? }

pub data Event { what: Happening, text: Text = "", by: Byline, strike: Strike? = none }

// Oldest first. A night may be logged days later, so its events go by when it ended.
pub fn of(db: State, today: Desk, case: Case, fault: Fault) -> List<Event> {
  original = amendments(db, case.number).first()?.was else fault.report
  reported = Event { what: :reported, text: original.details, by: byline(db, fault.signed) }
  timed =
    night_events(db, today, case) + written_events(db, today, case.number).map(it => (it.by.at, it))
  [reported] + timed.sorted_by(it => it.0).map(it => it.1)
}

// The report that an amendment replaced. Its id sorts after that of any earlier remark or repair.
data Amendment { id: Text, was: Report }

fn amendments(db: State, number: Int) -> List<Amendment> {
  db.remarks.all().under(number).to_list().filter_map(((key, remark)) => {
    :amended(was, _) = remark.kind else return none
    some(Amendment { id: key.1, was })
  })
}

fn night_events(db: State, today: Desk, case: Case) -> List<(Moment, Event)> {
  var timed = closing_nights(db, today, case).map(night => {
    sign_off = night.signed_off else panic("it's proof")
    (night.ends, Event { what: :closed(night.date), by: byline(db, sign_off) })
  })

  for night in today.log {
    versions = db.replaced.all().under(night.date).values() + [night]
    for event in recurrences(db, case.number, night.date, versions) {
      timed.push((min(night.ends, event.by.at), event))
    }
  }

  timed
}

// Each time that a night's log has said that the fault came back. The versions are oldest first.
fn recurrences(db: State, number: Int, date: Date, versions: [Night]) -> List<Event> {
  var events = List<Event>(), standing: Night? = none
  for version in versions {
    if version.entry.came_back.has(number) {
      // Signing off a colleague's log doesn't put one's name on their words.
      if standing?.entry != version.entry { standing = version }
    } else if standing.take() is some(struck) {
      strike = Strike { by: byline(db, version.signed), reason: version.reason }
      events.push(Event { ..as_logged(db, :struck_out(date), struck), strike })
    }
  }

  if standing is some(night) { events.push(as_logged(db, :came_back(date), night)) }
  events
}

fn as_logged(db: State, what: Happening, night: Night) -> Event {
  Event { what, text: night.entry.notes, by: byline(db, night.signed) }
}

fn written_events(db: State, today: Desk, number: Int) -> List<Event> {
  var events = List<Event>()
  for repair in db.repairs.all().under(number).values() {
    events.push(Event { what: :repaired, text: repair.work, by: byline(db, repair.signed) })
  }

  for remark in db.remarks.all().under(number).values() {
    by = byline(db, remark.signed)
    events.push(match remark.kind {
      :comment(text) => Event { what: :commented, text, by }
      :amended(was, became) => Event {
        what: :amended,
        text: changes(today.catalog, was, became),
        by,
      }
    })
  }

  if db.withdrawals.get(number) is some(withdrawal) {
    by = byline(db, withdrawal.signed)
    events.push(Event { what: :withdrawn, text: withdrawal.reason, by })
  }

  events
}

// A fault may have been closed several times. So this judges each repair as things stood when the
// next was recorded, by the conditions that the fault had then.
fn closing_nights(db: State, today: Desk, case: Case) -> List<Night> {
  (repairs, amended) = (db.repairs.all().under(case.number).to_list(), amendments(db, case.number))
  var closing = List<Night>(), as_it_stood = copy case
  for i, (_, repair) in repairs {
    as_it_stood.conditions = case.conditions
    as_it_stood.repairs = [repair.signed.at]
    as_it_stood.repairer = repair.signed.user_id

    var until = today.now
    if repairs.get(i + 1) is some(((_, next_id), next)) {
      until = next.signed.at
      if amended.first_where(it => it.id > next_id) is some(later) {
        as_it_stood.conditions = later.was.conditions
      }
    }

    // Later nights can't have closed it, and judging each for every repair would be slow.
    nights_over = today.log.partition_point(night => night.ends <= until)
    standing = as_it_stood.standing(today.log[..nights_over], until)
    third = standing.proofs.get(nights_to_close - 1) else continue
    if standing.recurrences.all(date => date > third) {
      closing.append(today.log.filter(night => night.date == third))
    }
  }

  closing
}

fn changes(catalog: [Condition], was: Report, became: Report) -> Text {
  var lines = List<Text>()
  for condition in catalog {
    match (was.conditions.has(condition.id), became.conditions.has(condition.id)) {
      (false, true) => lines.push("Added {condition.name}.")
      (true, false) => lines.push("Removed {condition.name}.")
      else => {}
    }
  }

  if was.title != became.title {
    lines.push("Changed the title from “{was.title}” to “{became.title}”.")
  }

  if was.details != became.details {
    lines.push(match (was.details.is_blank(), became.details.is_blank()) {
      (true, false) => "Added the details “{became.details}”."
      (false, true) => "Removed the details “{was.details}”."
      else => "Changed the details from “{was.details}” to “{became.details}”."
    })
  }

  lines.join("\n")
}
