// The rule that the desk exists for: which nights prove a repair, and where that leaves a fault.
import time { Date }
import ../share/vocabulary { nights_to_close, Stage, Verdict }
import ./hours { lasted, Span }
import ./records { Night, Report, TestLength }
import ./rulebook { minutes_that_count }

// When a fault's report was amended, and what it was until then. The id sorts after that of any
// earlier remark or repair.
pub data Amendment { id: Text, at: Moment, had: Report }

// All that the rule needs to know about a fault. `repairs` has their times, in any order, and
// `repairer` is the user who recorded the latest.
pub data Case {
  number: Int,
  report: Report,
  amendments: Frozen<List<Amendment>>,  // oldest first, and shared by the cases of earlier repairs
  repairs: List<Moment>,
  repairer: Text?,
}

// The nights that have proved the latest repair, and those on which the fault has come back since.
pub data Standing { stage: Stage, proofs: List<Date>, recurrences: List<Date> }

// ## The rule as NOTES.md words it
// The claims use these and the code doesn't, so that one slip can't change both.

pub spec fn is_proof(case: Case, night: Night, now: Moment) -> Bool {
  case.repairs.size > 0
    and (every repaired in case.repairs { repaired < night.begins })
    and (every condition in case.report.conditions { night.entry.conditions.has(condition) })
    and (every condition in had_at(case, night.begins).conditions {
      night.entry.conditions.has(condition)
    })
    and lasted(
      night.entry.hours,
      case.report.conditions + had_at(case, night.begins).conditions,
      max(Int(case.report.minutes), Int(had_at(case, night.begins).minutes)),
      0,
      minutes_that_count(night),
    )
    and not night.entry.came_back.has(case.number)
    and night.ends <= now
    and is_vouched_for(case, night)
}

pub spec fn had_at(case: Case, moment: Moment) -> Report {
  case.amendments.first_where(it => it.at >= moment)?.had else case.report
}

spec fn is_vouched_for(case: Case, night: Night) -> Bool {
  night.signed_off is some(sign_off) and case.repairer != sign_off.user_id
}

spec fn is_recurrence(case: Case, night: Night) -> Bool {
  case.repairs.size > 0
    and (every repaired in case.repairs { repaired < night.ends })
    and night.entry.came_back.has(case.number)
}

// ## The code

// The fault's conditions that aren't among these.
pub fn Case.missing_from(self, conditions: [Int]) -> List<Int> {
  @report.conditions.filter(condition => not conditions.has(condition))
}

// The fault's report when a night began. An amendment at that very moment came too late.
fn Case.report_at(self, begins: Moment) -> read Report {
  claim result == had_at(self, begins)

  for amendment in @amendments {
    if amendment.at >= begins { return amendment.had }
  }

  @report
}

// All that a night needs if it begins then. A condition may be listed twice.
pub fn Case.needs(self, begins: Moment) -> List<Int> {
  @report.conditions + @report_at(begins).conditions
}

// For how long a night needs all of that together, if it begins then.
pub fn Case.minutes_needed(self, begins: Moment) -> TestLength {
  claim result == max(Int(@report.minutes), Int(had_at(self, begins).minutes))

  max(@report.minutes, @report_at(begins).minutes)
}

// The conditions that a night still needs if it begins then, though the fault has since lost them.
pub fn Case.lost_since(self, begins: Moment) -> List<Int> {
  @report_at(begins).conditions.filter(id => not @report.conditions.has(id))
}

// Whether a night that begins then needs more than the fault's present test.
pub fn Case.is_harder_at(self, begins: Moment) -> Bool {
  @minutes_needed(begins) > @report.minutes or not @lost_since(begins).is_empty()
}

// The longest stretch of all that the night needs, in this part of it, given that each is ticked.
pub fn Case.minutes_together(self, night: Night, within: Span) -> Int {
  claim every minutes: Int {
    minutes < 1
      or (minutes <= result) == lasted(
        night.entry.hours,
        @report.conditions + had_at(self, night.begins).conditions,
        minutes,
        within.from,
        within.to,
      )
  }

  if night.entry.hours.is_empty() {
    spec ids = @report.conditions + had_at(self, night.begins).conditions
    prove every minutes: Int {
      minutes < 1
        or (minutes <= within.to - within.from)
          == lasted(night.entry.hours, ids, minutes, within.from, within.to)
    } by {
      hours.all_night_lasts(night.entry.hours, ids, within, minutes)
    }

    return within.minutes()
  }

  hours.longest(night.entry.hours, @needs(night.begins), within).minutes()
}

// Whether a night that begins then follows the latest repair.
pub fn Case.is_repaired_before(self, begins: Moment) -> Bool {
  @repairs.max() is some(repaired) and repaired < begins
}

pub fn Case.verdict(self, night: Night, now: Moment) -> Verdict {
  claim (result is :proof) == is_proof(self, night, now)
  claim (result is :came_back) == is_recurrence(self, night)

  repaired = @repairs.max() else return :before_repair

  // The log doesn't say at what hour a fault came back. So a night in which a repair was made can
  // count against that repair, though never for it.
  if repaired < night.ends and night.entry.came_back.has(@number) { return :came_back }
  if night.begins <= repaired { return :before_repair }
  if not @report.conditions.all(condition => night.entry.conditions.has(condition)) {
    return :no_test
  }

  if not @report_at(night.begins).conditions
      .all(condition => night.entry.conditions.has(condition)) {
    return :lacked_then
  }

  if @minutes_together(night, night.counted()) < @minutes_needed(night.begins) { return :too_short }
  sign_off = night.signed_off else return :not_signed_off
  if @repairer == sign_off.user_id { return :signed_by_repairer }
  if now < night.ends { :under_way } else { :proof }
}

pub fn Case.standing(self, log: [Night], now: Moment) -> Standing {
  spec proof_count = log.count(night => is_proof(self, night, now))
  spec has_recurred = any night in log { is_recurrence(self, night) }
  claim result.proofs == log.filter(night => is_proof(self, night, now)).map(night => night.date)
  claim result.recurrences
    == log.filter(night => is_recurrence(self, night)).map(night => night.date)
  claim result.proofs.size == proof_count
  claim (result.stage is :closed) == (proof_count >= 3 and not has_recurred)
  claim (result.stage is :reopened) == has_recurred
  claim (result.stage is :open) == @repairs.is_empty()

  // The harm: a fault is never called closed, or left waiting, when it has been seen and nobody has
  // worked on it since.
  claim if result.stage is :closed | :waiting {
    every night in log {
      if night.entry.came_back.has(@number) {
        any repaired in @repairs { repaired >= night.ends }
      }
    }
  }

  // Nor does one night ever count twice.
  claim if log.all_distinct(night => night.date) { result.proofs.all_distinct(date => date) }

  var proofs = List<Date>(), recurrences = List<Date>()
  for night in log {
    match @verdict(night, now) {
      :proof => proofs.push(night.date)
      :came_back => recurrences.push(night.date)
      else => {}
    }
  }

  stage = stage_after(@repairs.size, recurrences.size, proofs.size >= nights_to_close)
  Standing { stage, proofs, recurrences }
}

table stage_after(repairs: Int, recurrences: Int, has_enough_proof: Bool) -> Stage {
  0 | _ | _     => :open
  _ | 0 | true  => :closed
  _ | 0 | false => :waiting
  _ | _ | _     => :reopened
}
