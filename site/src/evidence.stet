// A chart of the nights since a fault's latest repair, with a row for each of its conditions.
import icons { Icon }
import locale
import ../../share/vocabulary { Verdict }
import ../../src/conditions { Condition }
import ../../src/desk { Summary }
import ../../src/faults { FaultFile, Trial }
import ./labels { names, short_date }

pub view Evidence(file: FaultFile) {
  if file.trials.is_empty() {
    <p class="muted">"No night has been logged since the repair."</p>
  } else {
    <div class="chart">
      <div class="rows" aria-hidden="true">
        <span class="date"></span>
        for condition in file.summary.conditions { <span>{condition.name}</span> }
        <span class="verdict">"Counted?"</span>
      </div>
      for trial in file.trials { <NightColumn trial={trial} fault={file.summary}/> }
    </div>
    <p class="legend muted">
      <span><i class="dot met"></i>"Had the condition"</span>
      <span class="proof"><Icon name={icons.moon}/>"Proof"</span>
      <span class="came_back"><Icon name={icons.rotate_ccw}/>"Came back"</span>
      if file.trials.size < file.trial_count {
        <span>"The latest and the deciding nights, of {file.trial_count} logged"</span>
      }
    </p>
  }
}

// Once a repair has failed, its quiet nights no longer count for anything.
view NightColumn(trial: Trial, fault: Summary) {
  is_void = (trial.verdict is :proof | :under_way) and fault.stage is :reopened
  verdict: Verdict = if is_void { :no_test } else { trial.verdict }
  reason = if is_void {
    "quiet, but the repair didn't hold"
  } else {
    explanation(trial, fault.conditions)
  }

  label = "{short_date(trial.date)}: {reason}"

  <a class="night {verdict.name}" href="/nights/{trial.date}" aria-label={label} data-tip={label}>
    <span class="date">
      <small>{locale.date(trial.date, :short_month)}</small>"{trial.date.day}"
    </span>
    for condition in fault.conditions {
      <span><i class="dot" class.met={not trial.missing.has(condition.id)}></i></span>
    }
    <span class="verdict">
      match verdict {
        :proof => <Icon name={icons.moon}/>
        :came_back => <Icon name={icons.rotate_ccw}/>
        :under_way => <Icon name={icons.hourglass}/>
        :no_test | :before_repair => "–"
      }
    </span>
  </a>
}

fn explanation(trial: Trial, needed: [Condition]) -> Text {
  match trial.verdict {
    :proof => "proof"
    :came_back => "the fault came back"
    :under_way => "counts at 07:00 if the fault stays away"
    :no_test if trial.is_partial => "its conditions aren't logged yet"
    :no_test => "lacked {names(needed.filter(condition => trial.missing.has(condition.id)))}"
    :before_repair => "before the repair"
  }
}
