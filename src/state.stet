// What the server saves, and the rules that every change has to follow. Rows are held in memory,
// and each change is synced to a log on disk before the reply is sent.
import time { Date }
import server/members
import server/saved_state
import server/store
import ./change_rules
import ./records { Condition, Fault, Forecast, Night, Remark, Repair, Stamp, UserName, Withdrawal }
import ./references
import ./roles { rank }

pub type State {
  // By user id. These are shown to others, and email addresses aren't.
  pub names: store.Table<Text, UserName> = store.Table(),
  pub conditions: store.Table<Int, Condition> = store.Table(),    // numbered from 1
  pub faults: store.Table<Int, Fault> = store.Table(),            // numbered from 1
  pub withdrawals: store.Table<Int, Withdrawal> = store.Table(),  // by the fault's number

  // By the fault's number and then an id, so each fault's are together and in order.
  pub repairs: store.Table<(Int, Text), Repair> = store.Table(),
  pub remarks: store.Table<(Int, Text), Remark> = store.Table(),

  // The night log, and by date and version whatever its corrections have replaced.
  pub nights: store.Table<Date, Night> = store.Table(),
  pub replaced: store.Table<(Date, Int), Night> = store.Table(),

  pub forecasts: store.Table<Date, Forecast> = store.Table(),
}

pub State is store.Tables

pub const database = saved_state.Database<State>.new()

// Users sign in with an email address that they've shown is theirs. Their session is in a cookie.
pub const store_options: saved_state.Options = saved_state.Options {
  members: members.Options {
    token_transport: :cookie,
    names: :confirmed_emails,
    top_role: rank(:admin),  // so that an admin who leaves can be removed by another
  },
}

pub State is saved_state.Stored {
  keeps_members = true
  keeps_jobs = true
  staff_role = rank(:admin)  // The lowest rank for an export that takes `Staff`.

  // This runs after every change, and nothing is saved if a rule is broken. `stet prove` also shows
  // that no mutation breaks one.
  fn rules(before: State, after: State, edit tx: saved_state.Tx) {
    kept_names = tx.keeps_rule(
      "only the admin can set someone else's name",
      change_rules.names_are_own(before, after, tx),
    )
    proved require kept_names

    kept_conditions = tx.keeps_rule(
      "operators add conditions, only the admin changes one, and none is removed",
      change_rules.conditions_stay(before, after, tx),
    )
    proved require kept_conditions

    kept_reports = tx.keeps_rule(
      "only operators report a fault or change one, and none is removed",
      change_rules.operators_report(before, after, tx),
    )
    proved require kept_reports

    kept_sightings = tx.keeps_rule(
      "a fault was first seen on a night that has begun, and that never changes",
      change_rules.first_sighting_stays(before, after, tx),
    )
    proved require kept_sightings

    kept_withdrawals = tx.keeps_rule(
      "only operators withdraw a report, and a withdrawal is signed and stays",
      change_rules.operators_withdraw(before, after, tx),
    )
    proved require kept_withdrawals

    kept_real_faults = tx.keeps_rule(
      "a fault isn't withdrawn after a repair or a recurrence",
      change_rules.only_reports_are_withdrawn(before, after),
    )
    proved require kept_real_faults

    kept_duplicates = tx.keeps_rule(
      "a withdrawal as a duplicate is saved with its recurrence, on the night it was first seen",
      change_rules.duplicates_come_back(before, after),
    )
    proved require kept_duplicates

    kept_withdrawn = tx.keeps_rule(
      "no new recurrence is logged against a report while it shows as a duplicate",
      change_rules.duplicates_gain_no_recurrence(before, after),
    )
    proved require kept_withdrawn

    kept_repairs = tx.keeps_rule(
      "only engineers record a repair, and it's never backdated, changed or removed",
      change_rules.engineers_repair(before, after, tx),
    )
    proved require kept_repairs

    kept_remarks = tx.keeps_rule(
      "a remark is signed, isn't a viewer's, and is never changed or removed",
      change_rules.remarks_stay(before, after, tx),
    )
    proved require kept_remarks

    kept_history = tx.keeps_rule(
      "a change to a report leaves a remark that says what it was and what it became",
      change_rules.amendments_are_told(before, after),
    )
    proved require kept_history

    kept_amendments = tx.keeps_rule(
      "no remark tells of an amendment that wasn't made",
      change_rules.amendments_are_true(before, after),
    )
    proved require kept_amendments

    kept_log = tx.keeps_rule(
      "only operators write the night log",
      change_rules.operators_log(before, after, tx),
    )
    proved require kept_log

    kept_nights = tx.keeps_rule(
      "a night is logged once it has begun, is signed, and is never removed",
      change_rules.nights_have_begun(before, after, tx),
    )
    proved require kept_nights

    kept_sign_offs = tx.keeps_rule(
      "a night is signed off in the signer's own name, and not before 05:00",
      change_rules.sign_offs_are_true(before, after, tx),
    )
    proved require kept_sign_offs

    kept_reasons = tx.keeps_rule(
      "a recurrence is struck out only with a reason",
      change_rules.strikes_have_reasons(before, after),
    )
    proved require kept_reasons

    kept_evidence = tx.keeps_rule(
      "a fault's repairer can't strike out its recurrence, take a condition off it or shorten its test",
      change_rules.repairers_ease_nothing(before, after, tx),
    )
    proved require kept_evidence

    kept_versions = tx.keeps_rule(
      "a correction keeps what it replaced, and no earlier version is made up",
      change_rules.versions_stay(before, after),
    )
    proved require kept_versions

    kept_forecasts = tx.keeps_rule(
      "only operators say what's expected",
      change_rules.operators_forecast(before, after, tx),
    )
    proved require kept_forecasts
  }

  // These are proved too, and a new release also tests them on the rows that it starts with.
  fn invariants(before: State, after: State, edit checks: saved_state.Checks) {
    kept_nights = checks.keeps_rule(
      "a night names only listed conditions, and faults that had been seen by then",
      references.nights_could_be_true(before, after),
    )
    proved require kept_nights

    kept_versions = checks.keeps_rule(
      "a night's earlier versions name only listed conditions, and faults that had been seen",
      references.versions_could_be_true(before, after),
    )
    proved require kept_versions

    kept_named = checks.keeps_rule(
      "the faults and conditions that a night may name stay",
      references.named_rows_stay(before, after),
    )
    proved require kept_named

    kept_ticks = checks.keeps_rule(
      "a report or a forecast names only listed conditions",
      references.ticks_are_listed(before, after),
    )
    proved require kept_ticks

    kept_owners = checks.keeps_rule(
      "a repair, a remark or a withdrawal is of a fault that exists",
      references.rows_have_a_fault(before, after),
    )
    proved require kept_owners

    kept_originals = checks.keeps_rule(
      "a duplicate is of another fault that exists",
      references.originals_exist(before, after),
    )
    proved require kept_originals

    proved require if references.is_log_sound(before) and checks.have_passed() {
      references.is_log_sound(after)
    }
  }
}

// Signs a row for whoever is making this change.
pub fn stamp(tx: saved_state.Tx) -> Stamp {
  // The rules and the mutations both call this, so only this claim would notice a mistake in it.
  claim result.user_id == tx.user_id and result.at == tx.now

  Stamp { user_id: tx.user_id, at: tx.now }
}
