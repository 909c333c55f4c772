// What the server saves, and the rules that every change has to follow. Rows are held in memory,
// and each change is synced to a log on disk before the reply is sent.
import server/members
import server/saved_state
import server/store
import ./records { Condition, UserName }
import ./roles { rank }

pub type State {
  // By user id. These are shown to others, and email addresses aren't.
  pub names: store.Table<Text, UserName> = store.Table(),
  pub conditions: store.Table<Int, Condition> = store.Table(),  // numbered from 1
}

pub State is store.Tables

pub const database = saved_state.Database<State>.new()

// Users sign in with an email address that they've shown is theirs. Their session is in a cookie.
pub const store_options: saved_state.Options = saved_state.Options {
  members: members.Options {
    token_transport: :cookie,
    names: :confirmed_emails,
    top_role: rank(:admin),  // so that an admin who leaves can be removed by another
  },
}

pub State is saved_state.Stored {
  keeps_members = true
  keeps_jobs = true
  staff_role = rank(:admin)  // The lowest rank for an export that takes `Staff`.

  // This runs after every change, and nothing is saved if a rule is broken. `stet prove` also shows
  // that no mutation breaks one that says `keeps_rule`.
  fn rules(before: State, after: State, edit tx: saved_state.Tx) {
    State { names, conditions } = after

    only_own_name = names.all_changes(before.names, (member_id, _, _) => member_id == tx.user_id)
    tx.guard_rule(
      "only the admin can set someone else's name",
      only_own_name or tx.role == rank(:admin),
    )

    conditions_stay = conditions.all_changes(before.conditions, (_, was, is_now) => {
      is_now is not none
        and (tx.role == rank(:admin) or (was is none and tx.role == rank(:operator)))
    })

    kept_conditions = tx.keeps_rule(
      "operators add conditions, only the admin changes one, and none is removed",
      conditions_stay,
    )
    proved require kept_conditions
  }
}
