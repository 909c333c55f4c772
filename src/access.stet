// Who may do what. Everyone who is signed in reads the same desk, so this is all about changes.
// Each of the desk's mutations asks `permit` first, and `State.rules` stops one that doesn't.
import calls
import ../share/vocabulary { Action, Role }
import ./desk
import ./roles
import ./rulebook
import ./state { State }

table may(role: Role, action: Action) -> Bool {
  :operator           | :report        => true
  :engineer           | :repair        => true
  :operator           | :log_night     => true
  :operator           | :forecast      => true
  :viewer             | _              => false
  _                   | :comment       => true
  :operator or :admin | :add_condition => true
  :admin              | :manage        => true
  _                   | _              => false
}

// No role can both make a repair and write the evidence for it. Someone whose role is changed
// could, so `check_not_repairer` and the rule in proving.stet hold them back.
claim every role: Role {
  if may(role, :repair) { not may(role, :log_night) and not may(role, :report) }
}

table refusal(action: Action) -> Str {
  :report        => "Only night operators can report a fault or change a report."
  :repair        => "Only day engineers can record a repair."
  :log_night     => "Only night operators can write the night log."
  :forecast      => "Only night operators can say what's expected tonight."
  :comment       => "Viewers can read the desk, but can't write on it."
  :add_condition => "Only night operators and the admin can add a condition."
  :manage        => "Only the admin can do that."
}

// The page offers just these, so it never tests a role itself.
pub fn allowed(rank: Int) -> List<Action> {
  Action.all.filter(action => may(roles.with_rank(rank), action))
}

pub fn permit(rank: Int, action: Action) {
  if not may(roles.with_rank(rank), action) { fail calls.forbidden(refusal(action)) }
}

// Whoever recorded a fault's latest repair may not make it easier to prove, whatever their role.
pub fn check_not_repairer(db: State, user_id: Str, number: Int, deed: Str) {
  claim fails == rulebook.is_repairer(db, number, user_id)

  if desk.repairer(db, number) == user_id {
    fail calls.invalid("You recorded F-{number}'s latest repair, so another operator must {deed}.")
  }
}
