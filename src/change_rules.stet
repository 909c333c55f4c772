// What each of the rules in `State.rules` means. A row's `was` is none if the change adds it, and
// its `is_now` is none if the change removes it.
import server/saved_state { Tx }
import ./calendar
import ./desk
import ./records { RemarkKind }
import ./roles { rank }
import ./state { stamp, State }

pub fn names_are_own(before: State, after: State, tx: Tx) -> Bool {
  tx.role == rank(:admin) or after.names.all_changes(before.names, (id, _, _) => id == tx.user_id)
}

// This is inline so that the prover can follow it through the loop in `conditions.add_usual`.
pub inline fn conditions_stay(before: State, after: State, tx: Tx) -> Bool {
  after.conditions.all_changes(before.conditions, (_, was, is_now) => {
    is_now is not none and (tx.role == rank(:admin) or (was is none and tx.role == rank(:operator)))
  })
}

pub fn operators_report(before: State, after: State, tx: Tx) -> Bool {
  after.faults.all_changes(before.faults, (_, was, is_now) => {
    tx.role == rank(:operator) and is_now?.signed == (was?.signed else stamp(tx))
  })
}

// Moving it later would put a recurrence that's already logged before the fault was first seen.
pub fn first_sighting_stays(before: State, after: State, tx: Tx) -> Bool {
  after.faults.all_changes(before.faults, (_, was, is_now) => {
    fault = is_now else return true
    if was is some(earlier) { return fault.first_seen == earlier.first_seen }
    fault.first_seen <= calendar.latest_night(tx.now)
  })
}

pub fn operators_withdraw(before: State, after: State, tx: Tx) -> Bool {
  after.withdrawals.all_changes(before.withdrawals, (_, was, is_now) => {
    tx.role == rank(:operator) and was is none and is_now?.signed == stamp(tx)
  })
}

pub fn only_reports_are_withdrawn(before: State, after: State) -> Bool {
  after.withdrawals.all_changes(before.withdrawals, (number, _, _) => {
    after.repairs.count_under(number) == 0
      and after.nights.all().values().all(night => not night.entry.came_back.has(number))
  })
}

pub fn duplicates_come_back(before: State, after: State) -> Bool {
  after.withdrawals.all_changes(before.withdrawals, (number, _, withdrawal) => {
    original = withdrawal?.duplicate_of else return true
    duplicate = after.faults.get(number) else return false
    after.nights.get(duplicate.first_seen)?.entry.came_back.has(original) == true
  })
}

pub fn duplicates_gain_no_recurrence(before: State, after: State) -> Bool {
  after.nights.all_changes(before.nights, (_, was, is_now) => {
    night = is_now else return true
    night.entry.came_back.all(
      number => was?.entry.came_back.has(number) == true
        or desk.duplicate_of(before, number) is none
    )
  })
}

pub fn engineers_repair(before: State, after: State, tx: Tx) -> Bool {
  after.repairs.all_changes(before.repairs, (_, was, is_now) => {
    tx.role == rank(:engineer) and was is none and is_now?.signed == stamp(tx)
  })
}

pub fn remarks_stay(before: State, after: State, tx: Tx) -> Bool {
  after.remarks.all_changes(before.remarks, (_, was, is_now) => {
    tx.role != rank(:viewer) and was is none and is_now?.signed == stamp(tx)
  })
}

pub fn amendments_are_told(before: State, after: State) -> Bool {
  after.faults.all_changes(before.faults, (number, was, is_now) => {
    (some(earlier), some(fault)) = (was, is_now) else return true
    is_left_out = after.remarks.all_changes(before.remarks, (key, _, remark) => {
      key.0 != number or remark?.kind != RemarkKind.amended(earlier.report, fault.report)
    })

    earlier.report == fault.report or not is_left_out
  })
}

pub fn amendments_are_true(before: State, after: State) -> Bool {
  after.remarks.all_changes(before.remarks, ((number, _), _, remark) => {
    some(:amended(was, became)) = remark?.kind else return true
    before.faults.get(number)?.report == was and after.faults.get(number)?.report == became
  })
}

pub fn operators_log(before: State, after: State, tx: Tx) -> Bool {
  is_untouched = after.nights.all_changes(before.nights, (_, _, _) => false)
    and after.replaced.all_changes(before.replaced, (_, _, _) => false)
  is_untouched or tx.role == rank(:operator)
}

pub fn nights_have_begun(before: State, after: State, tx: Tx) -> Bool {
  after.nights.all_changes(before.nights, (date, _, is_now) => {
    night = is_now else return false
    has_its_hours = night.begins == calendar.begins(date) and night.ends == calendar.ends(date)
    night.date == date and has_its_hours and night.begins <= tx.now and night.signed == stamp(tx)
  })
}

// A sign-off outlasts a later version only if that adds no condition, changes no hours and drops no
// recurrence. Only a sign-off from before there were hours may count in full.
pub fn sign_offs_are_true(before: State, after: State, tx: Tx) -> Bool {
  after.nights.all_changes(before.nights, (date, was, is_now) => {
    night = is_now else return true
    sign_off = night.signed_off else return true
    if sign_off == stamp(tx)
        and calendar.sign_off_opens(date) <= tx.now
        and night.is_saved_since_hours {
      return true
    }

    earlier = was else return false
    earlier.signed_off == sign_off
      and night.is_saved_since_hours == earlier.is_saved_since_hours
      and night.entry.hours == earlier.entry.hours
      and night.entry.conditions.all(id => earlier.entry.conditions.has(id))
      and earlier.entry.came_back.all(number => night.entry.came_back.has(number))
  })
}

pub fn strikes_have_reasons(before: State, after: State) -> Bool {
  after.nights.all_changes(before.nights, (_, was, is_now) => {
    (some(earlier), some(night)) = (was, is_now) else return true
    night.reason is not none
      or earlier.entry.came_back.all(number => night.entry.came_back.has(number))
  })
}

pub fn repairers_ease_nothing(before: State, after: State, tx: Tx) -> Bool {
  recurrences_stay = after.nights.all_changes(before.nights, (_, was, is_now) => {
    (some(earlier), some(night)) = (was, is_now) else return true
    earlier.entry.came_back.all(
      number => night.entry.came_back.has(number) or desk.repairer(before, number) != tx.user_id
    )
  })

  triggers_stay = after.faults.all_changes(before.faults, (number, was, is_now) => {
    (some(earlier), some(fault)) = (was, is_now) else return true
    is_as_hard = earlier.report.minutes <= fault.report.minutes
      and earlier.report.conditions.all(id => fault.report.conditions.has(id))
    is_as_hard or desk.repairer(before, number) != tx.user_id
  })

  recurrences_stay and triggers_stay
}

pub fn versions_stay(before: State, after: State) -> Bool {
  is_kept = after.nights.all_changes(before.nights, (date, was, is_now) => {
    night = was else return true
    after.replaced.get((date, night.version)) == night and is_now?.version == night.version + 1
  })

  is_genuine = after.replaced.all_changes(before.replaced, ((date, version), was, is_now) => {
    was is none
      and is_now?.version == version
      and is_now == before.nights.get(date)
      and is_now != after.nights.get(date)
  })

  is_kept and is_genuine
}

pub fn operators_forecast(before: State, after: State, tx: Tx) -> Bool {
  after.forecasts.all_changes(before.forecasts, (_, _, _) => tx.role == rank(:operator))
}
