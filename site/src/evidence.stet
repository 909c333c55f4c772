// A chart of the nights since a fault's latest repair, with a row for each of its conditions.
import icons { Icon }
import locale
import ../../share/vocabulary { in_minutes, Verdict }
import ../../src/desk { Summary }
import ../../src/faults { FaultFile, Trial }
import ./labels { clock_time, names, short_date }

pub view Evidence(file: FaultFile) {
  if file.trials.is_empty() {
    <p class="muted">"No night has been logged since the repair."</p>
  } else {
    <div class="chart">
      <div class="rows" aria-hidden="true">
        <span class="date"></span>
        for condition in file.summary.conditions { <span>{condition.name}</span> }
        <span class="minutes">"Minutes together"</span>
        <span class="verdict">"Counted?"</span>
      </div>
      for trial in file.trials { <NightColumn trial={trial} fault={file.summary}/> }
    </div>
    <p class="legend muted">
      <span><i class="dot met"></i>"Had the condition"</span>
      <span class="proof"><Icon name={icons.moon}/>"Proof"</span>
      <span class="came_back"><Icon name={icons.rotate_ccw}/>"Came back"</span>
      if file.trials.any(trial => trial.verdict is :not_signed_off | :signed_by_repairer) {
        <span><Icon name={icons.pen_off}/>"Needs a sign-off"</span>
      }
      if file.trials.size < file.trial_count {
        <span>"The latest and the deciding nights, of {file.trial_count} logged"</span>
      }
    </p>
    <Uncounted file={file}/>
  }
}

// A night that had all of the fault's conditions looks like proof, so this says why it isn't.
view Uncounted(file: FaultFile) {
  fault = file.summary
  uncounted = file.trials
    .filter(
      trial => trial.missing.is_empty() and shown_verdict(trial, fault) is not :proof | :came_back
    )
    .map(trial => (trial.date, explanation(trial, fault)))

  if uncounted.is_empty() { return }
  <ul class="uncounted" aria-label="Nights that had its conditions and don't count">
    for reason in Set.of(uncounted.map(it => it.1)) key reason {
      <li>
        for (date, _) in uncounted.filter(it => it.1 == reason) key "{date}" {
          <a href="/nights/{date}">{short_date(date)}</a>
        }
        <span>{reason}</span>
      </li>
    }
  </ul>
}

// Once a repair has failed, its quiet nights no longer count for anything.
fn is_void(trial: Trial, fault: Summary) -> Bool {
  (trial.verdict is :proof | :under_way) and fault.stage is :reopened
}

fn shown_verdict(trial: Trial, fault: Summary) -> Verdict {
  if is_void(trial, fault) { :no_test } else { trial.verdict }
}

view NightColumn(trial: Trial, fault: Summary) {
  verdict = shown_verdict(trial, fault)
  stretch = if trial.minutes > 0 and verdict is not :too_short {
    " ({in_minutes(trial.minutes)} together)"
  } else {
    ""
  }

  label = "{short_date(trial.date)}: {explanation(trial, fault)}{stretch}"

  <a class="night {verdict.name}" href="/nights/{trial.date}" aria-label={label} data-tip={label}>
    <span class="date">
      <small>{locale.date(trial.date, :short_month)}</small>"{trial.date.day}"
    </span>
    for condition in fault.conditions {
      <span><i class="dot" class.met={not trial.missing.has(condition.id)}></i></span>
    }
    <span class="minutes" class.warning={verdict is :too_short}>
      if trial.is_partial { "–" } else { "{trial.minutes}" }
    </span>
    <span class="verdict">
      match verdict {
        :proof => <Icon name={icons.moon}/>
        :came_back => <Icon name={icons.rotate_ccw}/>
        :under_way => <Icon name={icons.hourglass}/>
        :not_signed_off | :signed_by_repairer => <Icon name={icons.pen_off}/>
        :no_test | :lacked_then | :too_short | :before_repair => "–"
      }
    </span>
  </a>
}

fn explanation(trial: Trial, fault: Summary) -> Text {
  if is_void(trial, fault) { return "quiet, but the repair didn't hold" }
  match trial.verdict {
    :proof => "proof"
    :came_back => "the fault came back"
    :under_way => "counts at 07:00 if the fault stays away"
    :no_test if trial.is_partial => "its conditions aren't logged yet"
    :no_test =>
      "lacked {names(fault.conditions.filter(condition => trial.missing.has(condition.id)))}"
    :lacked_then => "lacked {names(trial.missing_then)}, which it needed then"
    :too_short => "{trial.minutes} of {in_minutes(trial.needed)} together{needed_then(trial, fault)}{remedy(trial, fault)}"
    :not_signed_off if trial.second_chance?.from is not none =>
      "not signed off{remedy(trial, fault)}"
    :not_signed_off => "not signed off, which takes a save from 05:00 on"
    :signed_by_repairer => "signed off by its repairer, and not by another operator"
    :before_repair => "before the repair"
  }
}

fn needed_then(trial: Trial, fault: Summary) -> Text {
  var extras = trial.lost.map(it => Text(it.name))
  if trial.needed > fault.minutes { extras.push(in_minutes(trial.needed)) }
  if extras.is_empty() { "" } else { ". It needed {locale.list(extras)} then" }
}

fn remedy(trial: Trial, fault: Summary) -> Text {
  chance = trial.second_chance else return ""
  if fault.stage is :reopened { return "" }
  when = chance.from.map(time => " from {clock_time(time)} on") else ""
  who = if chance.needs_another { ", if someone other than its repairer does it" } else { "" }
  ". Saving again{when} would make the night count{who}"
}
