// Brings the saved rows to the rule in proving.stet, and sums up each fault for the screens.
import calls
import time { Date }
import ../share/vocabulary { Stage }
import ./calendar
import ./conditions { Condition }
import ./proving { Case }
import ./records { Fault, Night }
import ./state { State }

// The first night that can count for a repair, and the first that can count against it. They differ
// if it was recorded during a night.
pub data LatestRepair { at: Moment, counts_from: Date, fails_from: Date }

pub data Summary {
  key number: Int,
  title: Text,
  conditions: List<Condition>,
  first_seen: Date,
  repaired: LatestRepair?,
  stage: Stage,
  proofs: Int,  // how many nights have proved the latest repair
}

// What every fault is judged against. A query reads it once, however many faults it shows.
pub data Desk { catalog: List<Condition>, log: List<Night>, now: Moment }

pub fn Desk.new(db: State, now: Moment) -> Desk {
  Desk { catalog: conditions.catalog(db), log: db.nights.all().values(), now }
}

pub fn fault(db: State, number: Int) -> Fault {
  db.faults.get(number) else fail calls.not_found("There's no fault with that number.")
}

pub fn case_of(db: State, number: Int, saved: Fault) -> Case {
  repairs = db.repairs.all().under(number).map(row => row.value().signed.at)
  Case { number, conditions: saved.report.conditions, repairs }
}

// A fault that has been repaired or seen again is real, so it can't be or stay withdrawn.
pub fn Desk.is_only_a_report(self, db: State, number: Int) -> Bool {
  db.repairs.count_under(number) == 0 and not @log.any(night => night.entry.came_back.has(number))
}

pub fn Desk.summary(self, db: State, number: Int, saved: Fault) -> Summary {
  case = case_of(db, number, saved)
  standing = case.standing(@log, @now)
  Summary {
    number,
    title: saved.report.title,
    conditions: conditions.among(@catalog, saved.report.conditions),
    first_seen: saved.first_seen,
    repaired: case.repairs.max().map(at => LatestRepair {
      at,
      counts_from: calendar.next_night(at),
      fails_from: calendar.tonight(at),
    }),
    stage: if db.withdrawals.has(number) and @is_only_a_report(db, number) {
      :withdrawn
    } else {
      standing.stage
    },
    proofs: standing.proofs.size,
  }
}

pub fn Desk.summaries(self, db: State) -> List<Summary> {
  db.faults.all().map(row => @summary(db, row.key(), row.value()))
}
