// A chart of the nights since a fault's latest repair, with a row for each of its conditions.
import icons { Icon }
import locale
import ../../src/conditions { Condition }
import ../../src/faults { FaultFile, Trial }
import ./labels { names, short_date }

pub view Evidence(file: FaultFile) {
  needed = file.summary.conditions

  if file.trials.is_empty() {
    <p class="muted">"No night has been logged since the repair."</p>
  } else {
    <div class="chart">
      <div class="rows" aria-hidden="true">
        <span class="date"></span>
        for condition in needed { <span>{condition.name}</span> }
        <span class="verdict">"Counted?"</span>
      </div>
      for trial in file.trials { <NightColumn trial={trial} needed={needed}/> }
    </div>
    <p class="legend muted">
      <span><i class="dot met"></i>"Had the condition"</span>
      <span class="proof"><Icon name={icons.moon}/>"Proof"</span>
      <span class="came_back"><Icon name={icons.rotate_ccw}/>"Came back"</span>
      if file.trials.size < file.trial_count {
        <span>"The latest and the deciding nights, of {file.trial_count} logged"</span>
      }
    </p>
  }
}

view NightColumn(trial: Trial, needed: [Condition]) {
  label = "{short_date(trial.date)}: {explanation(trial, needed)}"

  <a
    class="night {trial.verdict.name}"
    href="/nights/{trial.date}"
    aria-label={label}
    data-tip={label}
  >
    <span class="date">
      <small>{locale.date(trial.date, :short_month)}</small>"{trial.date.day}"
    </span>
    for condition in needed {
      <span><i class="dot" class.met={not trial.missing.has(condition.id)}></i></span>
    }
    <span class="verdict">
      match trial.verdict {
        :proof => <Icon name={icons.moon}/>
        :came_back => <Icon name={icons.rotate_ccw}/>
        :under_way => <Icon name={icons.hourglass}/>
        :no_test | :before_repair => "–"
      }
    </span>
  </a>
}

fn explanation(trial: Trial, needed: [Condition]) -> Text {
  match trial.verdict {
    :proof => "proof"
    :came_back => "the fault came back"
    :under_way => "counts at 07:00 if the fault stays away"
    :no_test => "lacked {names(needed.filter(condition => trial.missing.has(condition.id)))}"
    :before_repair => "before the repair"
  }
}
