// What each of the rules in `State.rules` means. A row's `was` is none if the change adds it, and
// its `is_now` is none if the change removes it.
import server/saved_state { Tx }
import ./calendar
import ./roles { rank }
import ./state { stamp, State }

pub fn names_are_own(before: State, after: State, tx: Tx) -> Bool {
  tx.role == rank(:admin) or after.names.all_changes(before.names, (id, _, _) => id == tx.user_id)
}

// This is inline so that the prover can follow it through the loop in `conditions.add_usual`.
pub inline fn conditions_stay(before: State, after: State, tx: Tx) -> Bool {
  after.conditions.all_changes(before.conditions, (_, was, is_now) => {
    is_now is not none and (tx.role == rank(:admin) or (was is none and tx.role == rank(:operator)))
  })
}

pub fn operators_report(before: State, after: State, tx: Tx) -> Bool {
  after.faults.all_changes(before.faults, (_, was, is_now) => {
    tx.role == rank(:operator) and is_now?.signed == (was?.signed else stamp(tx))
  })
}

pub fn withdrawn_unrepaired(before: State, after: State, tx: Tx) -> Bool {
  after.withdrawals.all_changes(before.withdrawals, (number, _, _) => {
    tx.role == rank(:operator) and after.repairs.count_under(number) == 0
  })
}

pub fn engineers_repair(before: State, after: State, tx: Tx) -> Bool {
  after.repairs.all_changes(before.repairs, (_, was, is_now) => {
    tx.role == rank(:engineer) and was is none and is_now?.signed == stamp(tx)
  })
}

pub fn history_grows(before: State, after: State, tx: Tx) -> Bool {
  remarks_stay = after.remarks.all_changes(before.remarks, (_, was, is_now) => {
    was is none and is_now?.signed == stamp(tx)
  })

  changes_are_remarked = after.faults.all_changes(before.faults, (number, was, _) => {
    was is none or after.remarks.count_under(number) > before.remarks.count_under(number)
  })

  remarks_stay and changes_are_remarked
}

pub fn operators_log(before: State, after: State, tx: Tx) -> Bool {
  is_untouched = after.nights.all_changes(before.nights, (_, _, _) => false)
    and after.replaced.all_changes(before.replaced, (_, _, _) => false)
  is_untouched or tx.role == rank(:operator)
}

pub fn nights_have_begun(before: State, after: State, tx: Tx) -> Bool {
  after.nights.all_changes(before.nights, (date, _, is_now) => {
    night = is_now else return false
    has_its_hours = night.begins == calendar.begins(date) and night.ends == calendar.ends(date)
    night.date == date and has_its_hours and night.begins <= tx.now and night.signed == stamp(tx)
  })
}

pub fn versions_stay(before: State, after: State) -> Bool {
  is_kept = after.nights.all_changes(before.nights, (date, was, _) => {
    night = was else return true
    after.replaced.get((date, night.version)) == night
  })

  is_kept and after.replaced.all_old_rows(before.replaced, _ => false)
}

pub fn operators_forecast(before: State, after: State, tx: Tx) -> Bool {
  after.forecasts.all_changes(before.forecasts, (_, _, _) => tx.role == rank(:operator))
}
