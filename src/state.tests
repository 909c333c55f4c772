// These tests break each rule in `State.rules` on purpose. The mutations never do, so nothing else
// would notice if a rule were weakened or removed.
import ../share/vocabulary { Role }

const cold = Condition { name: "Deep cold", kind: :weather }

fn sample_state() -> State {
  var sample = State {}
  sample.conditions.insert(1, cold)
  sample
}

// Returns the roles in which the rules let Ann make this edit.
fn roles_allowed(make_edit: fn(edit State)) -> List<Role> {
  Role.all.filter(role => {
    before = sample_state()
    var after = copy before, tx = saved_state.fake_tx("ann", Moment.epoch(), rank(role))
    make_edit(edit after)
    saved_state.run_rules(before, after, edit tx)
    tx.broken_rule is none
  })
}

test "only the admin can set someone else's name" {
  expect roles_allowed(db => db.names.put("ann", "Ann")) == Role.all
  expect roles_allowed(db => db.names.put("bo", "Bo")) == [:admin]
}

test "operators add conditions, only the admin changes one, and none is removed" {
  wind = Condition { name: "High wind", kind: :weather }
  expect roles_allowed(db => db.conditions.put(2, wind)) == [:operator, :admin]
  expect roles_allowed(db => db.conditions.put(1, wind)) == [:admin]
  expect roles_allowed(db => db.conditions.remove(1)).is_empty()
}
