// What the screens read about faults.
import time { Date, TimeOfDay }
import server/backend { Now, User }
import ../share/vocabulary { nights_to_close, Verdict }
import ./calendar
import ./conditions { Condition }
import ./desk { Desk, Summary }
import ./history { Event }
import ./hours { Span }
import ./proving { Case }
import ./records { Night, Report }
import ./rulebook
import ./state { State }

// Says that saving a night's form again would make it count.
pub data SecondChance {
  from: TimeOfDay?,     // none if there's no need to wait, other than until 05:00
  needs_another: Bool,  // The repairer signed it off.
}

// A night that has been logged since the latest repair, and the fault's conditions that it lacked.
pub data Trial {
  key date: Date,
  verdict: Verdict,
  missing: List<Int>,
  missing_then: List<Condition> = [],  // for `lacked_then`, those that it had when the night began
  is_partial: Bool = false,
  minutes: Int = 0,  // its longest stretch that counts
  needed: Int = 0,
  lost: List<Condition> = [],  // for `too_short`, those that the fault had then and has since lost
  second_chance: SecondChance? = none,
}

pub data FaultFile {
  summary: Summary,
  report: Report,
  trial_count: Int,
  trials: List<Trial>,  // just those that are worth showing
  history: List<Event>,
  can_be_withdrawn: Bool,
  latest_night: Date,   // where a recurrence would most likely be logged
  logged_as: Summary?,  // what “It came back” logs, which for a duplicate is another fault
}

const recent_trials = 12

export query all(_user: User, db: State, now: Now) -> List<Summary> {
  claim succeeds and result.map(it => it.number) == db.faults.entries().map(row => row.0)
  claim succeeds and every summary in result { summary.is_true(db, now) }

  Desk(db, now).summaries(db)
}

export query one(_user: User, db: State, now: Now, number: Int) -> FaultFile {
  claim succeeds == (db.faults.row(number) is not none)
  claim if succeeds {
    result.summary.number == number and result.summary.is_true(db, now)
  }

  // No recurrence that was ever logged is missing from its history.
  claim if succeeds {
    every night in rulebook.log(db) { history.keeps_recurrence(result.history, db, number, night) }
  }

  (saved, today) = (desk.fault(db, number), Desk(db, now))
  case = desk.case_of(db, number, saved)
  summary = today.summary(db, number, saved)
  trials = trials_of(today, case)
  FaultFile {
    summary,
    report: saved.report,
    trial_count: trials.size,
    trials: worth_showing(trials),
    history: history.of(db, today, case, saved),
    can_be_withdrawn: summary.stage is :open and desk.is_only_a_report(db, today.log, number),
    latest_night: calendar.latest_night(now),
    logged_as: desk.logged_as(db, number).map(it => {
      if it == number { return summary }
      today.summary(db, it, db.faults.get(it) else panic("`State.invariants` says that it exists"))
    }),
  }
}

fn trials_of(today: Desk, case: Case) -> List<Trial> {
  today.log.filter_map(night => {
    verdict = case.verdict(night, today.now)
    if verdict is :before_repair { return none }
    var trial = Trial {
      date: night.date,
      verdict,
      missing: case.missing_from(night.entry.conditions),
      is_partial: night.is_partial,
      needed: case.minutes_needed(night.begins),
    }

    lost = case.lost_since(night.begins)
    lacked = lost.filter(id => not night.entry.conditions.has(id))
    if trial.missing.is_empty() and lacked.is_empty() {
      trial.minutes = case.minutes_together(night, night.counted())
    }

    if verdict is :lacked_then { trial.missing_then = conditions.among(today.catalog, lacked) }
    if verdict is :too_short { trial.lost = conditions.among(today.catalog, lost) }
    if verdict is :too_short | :not_signed_off {
      trial.second_chance = second_chance(case, night, today.now)
    }

    some(trial)
  })
}

// Tries a sign-off at each minute that's left of the night, and at its end.
fn second_chance(case: Case, night: Night, now: Moment) -> SecondChance? {
  last = calendar.minutes_between(night.begins, night.ends)
  soonest = max(now, calendar.sign_off_opens(night.date))
  first = min(calendar.minutes_between(night.begins, soonest), last)
  for to in first..=last {
    if case.minutes_together(night, Span { from: 0, to }) >= case.minutes_needed(night.begins) {
      return SecondChance {
        from: if to > first { calendar.clock_at(night.date, to) } else { none },
        needs_another: night.signed_off is some(sign_off) and case.repairer == sign_off.user_id,
      }
    }
  }

  none
}

// A repair can wait all summer for a cold night. So this keeps the latest nights, and from before
// them only those that decided something, or that had its conditions and still don't count.
fn worth_showing(trials: [Trial]) -> List<Trial> {
  var kept = List<Trial>(), proofs = 0
  for i, trial in trials {
    if trial.verdict is :proof { proofs += 1 }
    is_decisive =
      trial.verdict is :came_back or (trial.verdict is :proof and proofs <= nights_to_close)
    needs_explaining =
      trial.verdict is :lacked_then | :too_short | :not_signed_off | :signed_by_repairer
    if is_decisive or needs_explaining or i >= trials.size - recent_trials { kept.push(trial) }
  }

  kept
}
