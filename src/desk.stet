// Brings the saved rows to the rule in proving.stet, and sums up each fault for the screens.
part desk_harms

import calls
import time { Date }
import ../share/sightings
import ../share/vocabulary { Stage }
import ./amendments
import ./calendar
import ./conditions { Condition }
import ./hours
import ./proving { Case }
import ./records { Fault, Night, Report, Withdrawal }
import ./rulebook
import ./state { State }

// `counts_from` is the first night from which the fault's present test is always enough, and
// `was_harder` says that an earlier one followed the repair but needed more. `fails_from` is the
// first night that can count against the repair, which may be the one in which it was recorded.
pub data LatestRepair { at: Moment, counts_from: Date, was_harder: Bool = false, fails_from: Date }

pub data Summary {
  key number: Int,
  title: Text,
  conditions: List<Condition>,
  minutes: Int,  // its test length
  first_seen: Date,
  repaired: LatestRepair?,
  stage: Stage,
  proofs: Int,                // how many nights have proved the latest repair
  duplicate_of: Int? = none,  // only while its stage is `withdrawn`
}

// The summary is of a saved fault, and shows the stage, count, conditions, length and duplicated
// fault that the rows call for.
pub spec fn Summary.is_true(self, db: State, now: Moment) -> Bool {
  db.faults.row(@number) is some(saved)
    and @stage == rulebook.stage(db, @number, saved, now)
    and @proofs == rulebook.proof_count(db, @number, saved, now)
    and conditions.are_just(db, @conditions, saved.report.conditions)
    and @minutes == saved.report.minutes
    and @duplicate_of
      == if @stage is :withdrawn { db.withdrawals.row(@number)?.duplicate_of } else { none }
}

// What every fault is judged against. A query reads it once, however many faults it shows.
pub data Desk { catalog: List<Condition>, log: List<Night>, now: Moment }

pub spec fn Desk.is_read_from(self, db: State) -> Bool {
  @log == rulebook.log(db) and conditions.is_catalog(db, @catalog)
}

pub fn Desk.new(db: State, now: Moment) -> Desk {
  claim result.is_read_from(db) and result.now == now

  Desk { catalog: conditions.catalog(db), log: db.nights.all().values(), now }
}

pub fn fault(db: State, number: Int) -> Fault {
  db.faults.get(number) else fail calls.not_found("There's no fault with that number.")
}

// The user who recorded the fault's latest repair.
pub fn repairer(db: State, number: Int) -> Text? {
  claim every user_id: Text {
    (result == user_id) == rulebook.is_repairer(db, number, user_id)
  }

  db.repairs.all().under(number).to_list().last()?.1.signed.user_id
}

pub fn case_of(db: State, number: Int, saved: Fault) -> Case {
  claim result.number == number and result.report == saved.report
  claim result.repairer == repairer(db, number)
  claim every moment: Moment {
    proving.had_at(result, moment) == rulebook.report_at(db, number, saved, moment)
  }

  claim result.repairs.is_empty() == not rulebook.is_repaired(db, number)
  claim every moment: Moment {
    rulebook.is_repaired_before(db, number, moment)
      == (result.repairs.size > 0 and every at in result.repairs { at < moment })
  }

  repairs = db.repairs.all().under(number).to_list().map(row => row.1.signed.at)
  prove every key: (Int, Text) {
    if key.0 == number and db.repairs.row(key) is some(repair) { repairs.has(repair.signed.at) }
  }

  prove every at in repairs {
    any key: (Int, Text) { key.0 == number and db.repairs.row(key)?.signed.at == at }
  }

  Case {
    number,
    report: saved.report,
    amendments: Frozen.of(amendments.of(db, number)),
    repairs,
    repairer: repairer(db, number),
  }
}

// A fault that has been repaired or seen again is real, so it can't be or stay withdrawn.
pub fn is_only_a_report(db: State, log: [Night], number: Int) -> Bool {
  proved require log == rulebook.log(db)
  claim result == not (rulebook.is_repaired(db, number) or rulebook.has_ever_come_back(db, number))

  db.repairs.count_under(number) == 0 and not log.any(night => night.entry.came_back.has(number))
}

// A report's withdrawal, for as long as it's shown as withdrawn.
fn withdrawal_in_force(db: State, log: [Night], number: Int) -> Withdrawal? {
  proved require log == rulebook.log(db)

  withdrawal = try db.withdrawals.get(number)
  if is_only_a_report(db, log, number) { withdrawal } else { none }
}

// The fault that a report is shown as a duplicate of.
pub fn duplicate_of(db: State, number: Int) -> Int? {
  claim result == rulebook.duplicate_of(db, number)

  // Few reports are duplicates, and reading the whole log for each would be slow.
  if db.withdrawals.get(number)?.duplicate_of is none { return none }
  withdrawal_in_force(db, db.nights.all().values(), number)?.duplicate_of
}

// The fault that's logged when this one is seen.
pub fn logged_as(db: State, number: Int) -> Int? {
  sightings.logged_as(number, it => duplicate_of(db, it))
}

pub fn Desk.summary(self, db: State, number: Int, saved: Fault) -> Summary {
  proved require @is_read_from(db) and db.faults.row(number) == saved
  claim result.number == number and result.is_true(db, @now)

  case = case_of(db, number, saved)
  standing = case.standing(@log, @now)
  prove every night in @log {
    proving.is_proof(case, night, @now) == rulebook.is_proof(db, number, saved, night, @now)
  }

  prove standing.proofs.size == rulebook.proof_count(db, number, saved, @now)
  prove (standing.stage is :reopened) == rulebook.has_repair_failed(db, number)
  withdrawal = withdrawal_in_force(db, @log, number)
  Summary {
    number,
    title: saved.report.title,
    conditions: conditions.among(@catalog, saved.report.conditions),
    minutes: saved.report.minutes,
    first_seen: saved.first_seen,
    repaired: latest_repair(case),
    stage: if withdrawal is none { standing.stage } else { :withdrawn },
    proofs: standing.proofs.size,
    duplicate_of: withdrawal?.duplicate_of,
  }
}

fn latest_repair(case: Case) -> LatestRepair? {
  at = try case.repairs.max()
  first = calendar.next_night(at)

  // A test lasts until the night that had begun when it was amended, so only those need trying.
  amended = Set.of(case.amendments.map(it => calendar.latest_night(it.at)))
  var counts_from = first
  for night in amended {
    if night >= counts_from and case.is_harder_at(calendar.begins(night)) {
      counts_from = calendar.days_after(night, 1)
    }
  }

  LatestRepair {
    at,
    counts_from,
    was_harder: counts_from > first,
    fails_from: calendar.tonight(at),
  }
}

pub fn Desk.summaries(self, db: State) -> List<Summary> {
  proved require @is_read_from(db)
  claim result.map(it => it.number) == db.faults.entries().map(row => row.0)
  claim every summary in result { summary.is_true(db, @now) }

  db.faults.all().to_list().map(((number, saved)) => @summary(db, number, saved))
}
