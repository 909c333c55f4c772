// What the server saves, and the rules that every change has to follow. Rows are held in memory,
// and each change is synced to a log on disk before the reply is sent.
import time { Date }
import server/members
import server/saved_state
import server/store
import ./records { Condition, Fault, Forecast, Night, Remark, Repair, Stamp, UserName, Withdrawal }
import ./roles { rank }

pub type State {
  // By user id. These are shown to others, and email addresses aren't.
  pub names: store.Table<Text, UserName> = store.Table(),
  pub conditions: store.Table<Int, Condition> = store.Table(),    // numbered from 1
  pub faults: store.Table<Int, Fault> = store.Table(),            // numbered from 1
  pub withdrawals: store.Table<Int, Withdrawal> = store.Table(),  // by the fault's number

  // By the fault's number and then an id, so each fault's are together and in order.
  pub repairs: store.Table<(Int, Text), Repair> = store.Table(),
  pub remarks: store.Table<(Int, Text), Remark> = store.Table(),

  // The night log, and by date and version whatever its corrections have replaced.
  pub nights: store.Table<Date, Night> = store.Table(),
  pub replaced: store.Table<(Date, Int), Night> = store.Table(),

  pub forecasts: store.Table<Date, Forecast> = store.Table(),
}

pub State is store.Tables

pub const database = saved_state.Database<State>.new()

// Users sign in with an email address that they've shown is theirs. Their session is in a cookie.
pub const store_options: saved_state.Options = saved_state.Options {
  members: members.Options {
    token_transport: :cookie,
    names: :confirmed_emails,
    top_role: rank(:admin),  // so that an admin who leaves can be removed by another
  },
}

pub State is saved_state.Stored {
  keeps_members = true
  keeps_jobs = true
  staff_role = rank(:admin)  // The lowest rank for an export that takes `Staff`.

  // This runs after every change, and nothing is saved if a rule is broken. `stet prove` also shows
  // that no mutation breaks one that says `keeps_rule`.
  fn rules(before: State, after: State, edit tx: saved_state.Tx) {
    State {
      names,
      conditions,
      faults,
      withdrawals,
      repairs,
      remarks,
      nights,
      replaced,
      forecasts,
    } = after

    is_operator = tx.role == rank(:operator)

    only_own_name = names.all_changes(before.names, (member_id, _, _) => member_id == tx.user_id)
    tx.guard_rule(
      "only the admin can set someone else's name",
      only_own_name or tx.role == rank(:admin),
    )

    conditions_stay = conditions.all_changes(before.conditions, (_, was, is_now) => {
      is_now is not none and (tx.role == rank(:admin) or (was is none and is_operator))
    })

    kept_conditions = tx.keeps_rule(
      "operators add conditions, only the admin changes one, and none is removed",
      conditions_stay,
    )
    proved require kept_conditions

    operators_report = faults.all_changes(before.faults, (_, was, is_now) => {
      is_operator and is_now is some(fault) and fault.signed == (was?.signed else stamp(tx))
    })

    kept_reports = tx.keeps_rule(
      "only operators report a fault or change one, and none is removed",
      operators_report,
    )
    proved require kept_reports

    unrepaired = withdrawals.all_changes(
      before.withdrawals,
      (number, _, _) => is_operator and repairs.count_under(number) == 0,
    )
    kept_withdrawals =
      tx.keeps_rule("only operators withdraw a report, and never after a repair", unrepaired)
    proved require kept_withdrawals

    engineers_repair = repairs.all_changes(before.repairs, (_, was, is_now) => {
      tx.role == rank(:engineer) and was is none and is_now?.signed == stamp(tx)
    })

    kept_repairs = tx.keeps_rule(
      "only engineers record a repair, and it's never backdated, changed or removed",
      engineers_repair,
    )
    proved require kept_repairs

    history_grows = remarks.all_changes(
      before.remarks,
      (_, was, is_now) => was is none and is_now?.signed == stamp(tx),
    )
      and faults.all_changes(before.faults, (number, was, _) => {
        was is none or remarks.count_under(number) > before.remarks.count_under(number)
      })

    kept_history =
      tx.keeps_rule("a change to a report leaves a signed remark, and remarks stay", history_grows)
    proved require kept_history

    operators_log = nights.all_changes(before.nights, (_, _, _) => is_operator)
      and replaced.all_changes(before.replaced, (_, _, _) => is_operator)
    kept_log = tx.keeps_rule("only operators write the night log", operators_log)
    proved require kept_log

    has_begun = nights.all_changes(before.nights, (date, _, is_now) => {
      is_now is some(night)
        and night.date == date
        and night.begins <= tx.now
        and night.signed == stamp(tx)
    })

    kept_nights = tx.keeps_rule(
      "a night is logged once it has begun, is signed, and is never removed",
      has_begun,
    )
    proved require kept_nights

    versions_stay = replaced.all_old_rows(before.replaced, _ => false)
      and nights.all_changes(before.nights, (date, was, _) => {
        night = was else return true
        replaced.get((date, night.version)) == night
      })

    kept_versions = tx.keeps_rule("a correction keeps what it replaced", versions_stay)
    proved require kept_versions

    operators_forecast = forecasts.all_changes(before.forecasts, (_, _, _) => is_operator)
    kept_forecasts = tx.keeps_rule("only operators say what's expected", operators_forecast)
    proved require kept_forecasts
  }
}

// Signs a row for whoever is making this change.
pub fn stamp(tx: saved_state.Tx) -> Stamp {
  // The rules and the mutations both call this, so only this claim would notice a mistake in it.
  claim result.user_id == tx.user_id and result.at == tx.now

  Stamp { user_id: tx.user_id, at: tx.now }
}
