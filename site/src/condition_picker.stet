// Boxes to tick conditions in, grouped by kind.
import ../../share/vocabulary { ConditionKind }
import ../../src/conditions { Condition }
import ./labels { KindIcon }

// `checkbox` draws one condition's box, since each screen keeps its ticks in its own way.
pub view ConditionPicker(offered: [Condition], checkbox: view(Condition)) {
  <div class="picker">
    for kind in ConditionKind.all if offered.any(condition => condition.kind == kind) {
      <div role="group" aria-label={kind.label}>
        <p class="kind"><KindIcon kind={kind}/>{kind.label}</p>
        <div class="choices">
          for condition in offered if condition.kind == kind {
            <label class="choice">checkbox(condition) {condition.name}</label>
          }
        </div>
      </div>
    }
  </div>
}
