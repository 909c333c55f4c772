// The list of conditions that faults and nights are ticked against.
import calls { Edit }
import unicode
import server/backend { Tx, User }
import ../share/vocabulary { ConditionKind }
import ./access
import ./records { ConditionName }
import ./rulebook
import ./state { State }

pub data Condition { key id: Int, name: ConditionName, kind: ConditionKind, is_retired: Bool }

const usual_conditions: List<records.Condition> = [
  records.Condition { name: "Deep cold", kind: :weather },
  records.Condition { name: "High wind", kind: :weather },
  records.Condition { name: "High humidity", kind: :weather },
  records.Condition { name: "Bright Moon", kind: :weather },
  records.Condition { name: "Spectrograph", kind: :instrument },
  records.Condition { name: "Infrared camera", kind: :instrument },
  records.Condition { name: "Wide-field imager", kind: :instrument },
  records.Condition { name: "Dome open", kind: :operation },
  records.Condition { name: "Low elevation", kind: :operation },
  records.Condition { name: "Laser guide star", kind: :operation },
]

fn shown(id: Int, saved: records.Condition) -> Condition {
  Condition { id, name: saved.name, kind: saved.kind, is_retired: saved.is_retired }
}

spec fn Condition.is_saved(self, db: State) -> Bool {
  db.conditions.row(@id) is some(saved) and @name == saved.name and @kind == saved.kind
}

pub spec fn is_catalog(db: State, list: [Condition]) -> Bool {
  (every condition in list { condition.is_saved(db) }) and every id: Int {
    db.conditions.row(id) is none or any condition in list { condition.id == id }
  }
}

// The list has each saved condition that has one of these ids, and nothing else.
pub spec fn are_just(db: State, list: [Condition], ids: [Int]) -> Bool {
  (every condition in list { condition.is_saved(db) and ids.has(condition.id) })
    and every id in ids {
      db.conditions.row(id) is none or any condition in list { condition.id == id }
    }
}

// Every condition, by kind and then from the oldest.
pub fn catalog(db: State) -> List<Condition> {
  claim is_catalog(db, result)

  db.conditions.all().to_list().map(((id, saved)) => shown(id, saved)).sorted_by(it => Int(it.kind))
}

// The conditions that have these ids, in the catalog's order.
pub fn among(all: [Condition], ids: [Int]) -> List<Condition> {
  all.filter(condition => ids.has(condition.id))
}

// Returns the ids in order and without repeats, so that two sets of ticks can be compared.
pub fn checked(db: State, ids: [Int]) -> List<Int> {
  claim succeeds == rulebook.are_listed(db, ids)
  claim if succeeds { rulebook.are_same_ticks(result, ids) }

  if not ids.all(id => db.conditions.has(id)) {
    fail calls.invalid("One of those conditions isn't on the list.")
  }

  db.conditions.all().keys().filter(id => ids.has(id))
}

export query list(_user: User, db: State) -> List<Condition> { catalog(db) }

export mutation add(edit db: State, edit tx: Tx, name: ConditionName, kind: ConditionKind) {
  access.permit(tx.role, :add_condition)
  id = db.conditions.size() + 1
  check_name(db, id, name)
  db.conditions.insert(id, records.Condition { name, kind })
}

export mutation update(edit db: State, edit tx: Tx, id: Int, change: Edit<Condition>) -> Condition {
  access.permit(tx.role, :manage)
  saved = db.conditions.get(id) else fail calls.not_found("That condition isn't on the list.")
  Condition { name, kind, is_retired, .. } = change.over(shown(id, saved))
  updated = records.Condition { name, kind, is_retired }
  check_name(db, id, name)
  db.conditions.put(id, updated)
  shown(id, updated)
}

// Gives a new desk a list to begin from.
export mutation add_usual(edit db: State, edit tx: Tx) {
  access.permit(tx.role, :add_condition)
  for condition in usual_conditions {
    if named(db, condition.name) is none {
      db.conditions.insert(db.conditions.size() + 1, condition)
    }
  }
}

fn check_name(db: State, id: Int, name: Str) {
  if named(db, name) is some(twin) and twin.id != id {
    fail calls.invalid("“{twin.name}” is already on the list.", field: "name")
  }
}

// Two spellings of one condition would split its nights between them, so names are compared
// loosely.
fn named(db: State, name: Str) -> Condition? {
  catalog(db).first_where(other => name_key(other.name) == name_key(name))
}

fn name_key(name: Str) -> Text {
  visible = unicode.split_where(name, unicode.is_default_ignorable).join("")
  unicode.words(unicode.name_key(visible)).join("")
}
