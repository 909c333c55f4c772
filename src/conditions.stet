// The list of conditions that faults and nights are ticked against.
import calls
import unicode
import server/backend { Tx, User }
import ../share/vocabulary { ConditionKind }
import ./access
import ./records { ConditionName }
import ./state { State }

pub data Condition { key id: Int, name: Text, kind: ConditionKind }

const usual_conditions: List<records.Condition> = [
  records.Condition { name: "Deep cold", kind: :weather },
  records.Condition { name: "High wind", kind: :weather },
  records.Condition { name: "High humidity", kind: :weather },
  records.Condition { name: "Bright Moon", kind: :weather },
  records.Condition { name: "Spectrograph", kind: :instrument },
  records.Condition { name: "Infrared camera", kind: :instrument },
  records.Condition { name: "Wide-field imager", kind: :instrument },
  records.Condition { name: "Dome open", kind: :operation },
  records.Condition { name: "Low elevation", kind: :operation },
  records.Condition { name: "Laser guide star", kind: :operation },
]

// Every condition, by kind and then from the oldest.
pub fn catalog(db: State) -> List<Condition> {
  db.conditions.all()
    .map(row => Condition { id: row.key(), name: row.value().name, kind: row.value().kind })
    .sorted_by(condition => Int(condition.kind))
}

// The conditions that have these ids, in the catalog's order.
pub fn among(all: [Condition], ids: [Int]) -> List<Condition> {
  all.filter(condition => ids.has(condition.id))
}

// Returns the ids in order and without repeats, so that two sets of ticks can be compared.
pub fn checked(db: State, ids: [Int]) -> List<Int> {
  if not ids.all(id => db.conditions.has(id)) {
    fail calls.invalid("One of those conditions isn't on the list.")
  }

  db.conditions.all().keys().filter(id => ids.has(id))
}

export query list(_user: User, db: State) -> List<Condition> { catalog(db) }

export mutation add(edit db: State, edit tx: Tx, name: ConditionName, kind: ConditionKind) {
  access.permit(tx.role, :add_condition)
  if named(db, name) is some(twin) {
    fail calls.invalid("“{twin.name}” is already on the list.", field: "name")
  }

  db.conditions.insert(db.conditions.size() + 1, records.Condition { name, kind })
}

// Gives a new desk a list to begin from.
export mutation add_usual(edit db: State, edit tx: Tx) {
  access.permit(tx.role, :add_condition)
  for condition in usual_conditions {
    if named(db, condition.name) is none {
      db.conditions.insert(db.conditions.size() + 1, condition)
    }
  }
}

// Two spellings of one condition would split its nights between them, so names are compared
// loosely.
fn named(db: State, name: Str) -> Condition? {
  catalog(db).first_where(other => name_key(other.name) == name_key(name))
}

fn name_key(name: Str) -> Text { unicode.name_key(name).replace(" ", "") }
