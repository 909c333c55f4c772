// Boxes to tick conditions in, grouped by kind.
import ../../share/vocabulary { ConditionKind }
import ../../src/conditions { Condition }
import ../../src/desk { Summary }
import ./labels { KindIcon }

// `checkbox` draws one condition's box, since each screen keeps its ticks in its own way. A retired
// condition is only offered if it's `in_use`, so that no tick is hidden and no repair is stranded.
pub view ConditionPicker(catalog: [Condition], in_use: [Int], checkbox: view(Condition)) {
  offered = catalog.filter(condition => not condition.is_retired or in_use.has(condition.id))

  <div class="picker">
    for kind in ConditionKind.all if offered.any(condition => condition.kind == kind) {
      <div role="group" aria-label={kind.label}>
        <p class="kind"><KindIcon kind={kind}/>{kind.label}</p>
        <div class="choices">
          for condition in offered if condition.kind == kind {
            <label class="choice">checkbox(condition) {condition.name}</label>
          }
        </div>
      </div>
    }
  </div>
}

// The ids of the conditions that some repair is waiting for.
pub fn awaited(faults: [Summary]) -> List<Int> {
  faults
    .filter(fault => fault.stage is :waiting)
    .flat_map(fault => fault.conditions.map(it => it.id))
}
