// What the screens read about faults.
import time { Date }
import server/backend { Now, User }
import ../share/vocabulary { nights_to_close, Verdict }
import ./calendar
import ./conditions { Condition }
import ./desk { Desk, Summary }
import ./history { Event }
import ./proving { Case }
import ./records { Report }
import ./rulebook
import ./state { State }

// A night that has been logged since the latest repair, and the fault's conditions that it lacked.
pub data Trial {
  key date: Date,
  verdict: Verdict,
  missing: List<Int>,
  missing_then: List<Condition> = [],  // for `lacked_then`, those that it had when the night began
  is_partial: Bool = false,
}

pub data FaultFile {
  summary: Summary,
  report: Report,
  trial_count: Int,
  trials: List<Trial>,  // just those that are worth showing
  history: List<Event>,
  can_be_withdrawn: Bool,
  latest_night: Date,  // where a recurrence would most likely be logged
}

const recent_trials = 12

export query all(_user: User, db: State, now: Now) -> List<Summary> {
  claim succeeds and result.map(it => it.number) == db.faults.entries().map(row => row.0)
  claim succeeds and every summary in result { summary.is_true(db, now) }

  Desk(db, now).summaries(db)
}

export query one(_user: User, db: State, now: Now, number: Int) -> FaultFile {
  claim succeeds == (db.faults.row(number) is not none)
  claim if succeeds {
    result.summary.number == number and result.summary.is_true(db, now)
  }

  // No recurrence that was ever logged is missing from its history.
  claim if succeeds {
    every night in rulebook.log(db) { history.keeps_recurrence(result.history, db, number, night) }
  }

  (saved, today) = (desk.fault(db, number), Desk(db, now))
  case = desk.case_of(db, number, saved)
  summary = today.summary(db, number, saved)
  trials = trials_of(today, case)
  FaultFile {
    summary,
    report: saved.report,
    trial_count: trials.size,
    trials: worth_showing(trials),
    history: history.of(db, today, case, saved),
    can_be_withdrawn: summary.stage is :open and today.is_only_a_report(db, number),
    latest_night: calendar.latest_night(now),
  }
}

fn trials_of(today: Desk, case: Case) -> List<Trial> {
  today.log.filter_map(night => {
    verdict = case.verdict(night, today.now)
    if verdict is :before_repair { return none }
    var trial = Trial {
      date: night.date,
      verdict,
      missing: case.missing_from(night.entry.conditions),
      is_partial: night.is_partial,
    }

    if verdict is :lacked_then {
      lacked = case.conditions_at(night.begins).filter(id => not night.entry.conditions.has(id))
      trial.missing_then = conditions.among(today.catalog, lacked)
    }

    some(trial)
  })
}

// A repair can wait all summer for a cold night. So this keeps the latest nights, and from before
// them only those that decided something, or that had its conditions and still don't count.
fn worth_showing(trials: [Trial]) -> List<Trial> {
  var kept = List<Trial>(), proofs = 0
  for i, trial in trials {
    if trial.verdict is :proof { proofs += 1 }
    is_decisive =
      trial.verdict is :came_back or (trial.verdict is :proof and proofs <= nights_to_close)
    needs_explaining = trial.verdict is :lacked_then | :not_signed_off | :signed_by_repairer
    if is_decisive or needs_explaining or i >= trials.size - recent_trials { kept.push(trial) }
  }

  kept
}
