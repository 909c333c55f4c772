// The small pieces that describe a fault or a night, wherever it's shown.
import icons { Icon }
import locale
import time { TimeOfDay }
import widgets/combobox { Option }
import ../../share/vocabulary { ConditionKind, nights_to_close }
import ../../src/account { Byline }
import ../../src/conditions { Condition }
import ../../src/desk { Summary }
import ../../src/nights { FaultName, Logged }

pub view KindIcon(kind: ConditionKind) {
  match kind {
    :weather => <Icon name={icons.cloud_moon}/>
    :instrument => <Icon name={icons.aperture}/>
    :operation => <Icon name={icons.telescope}/>
  }
}

pub view ConditionTags(conditions: [Condition]) {
  <ul class="tags">
    if conditions.is_empty() { <li class="muted">"None of the conditions"</li> }
    for condition in conditions {
      <li class="tag"><KindIcon kind={condition.kind}/>{condition.name}</li>
    }
  </ul>
}

pub view LoggedConditions(logged: Logged) {
  if logged.conditions is some(conditions) {
    <ConditionTags conditions={conditions}/>
  } else {
    <span class="status warning">"Conditions not logged"</span>
  }
}

pub view StageBadge(fault: Summary) {
  duplicate = fault.duplicate_of.map(original => ", duplicate of F-{original}") else ""

  <span class="badge {fault.stage.tone}">"{fault.stage.label}{duplicate}"</span>
}

pub view FaultLink(fault: FaultName) {
  <a href="/faults/{fault.number}">"F-{fault.number} {fault.title}"</a>
}

// A moon for each of the nights that it takes to close a fault, lit once that night has come.
pub view ProofMoons(proofs: Int) {
  lit = min(proofs, nights_to_close)

  <span class="moons" role="img" aria-label="{lit} of {nights_to_close} nights of proof">
    for night in 0..nights_to_close {
      <span class="moon" class.lit={night < lit}><Icon name={icons.moon}/></span>
    }
  </span>
}

pub view Signature(by: Byline, did: Str = "") {
  <small class="muted">"{did}{by.name} · {chile_time(by.at)}"</small>
}

pub view NotSignedOff() { <span class="status warning">"Not signed off"</span> }

pub fn names(conditions: [Condition]) -> Text { locale.list(conditions.map(it => it.name)) }

pub fn option_for(fault: Summary) -> Option {
  Option { value: "{fault.number}", label: "F-{fault.number} {fault.title}" }
}

// Returns a warning if a recurrence on this night would be from before the latest repair.
pub fn too_early_to_reopen(fault: Summary, night: time.Date) -> Text? {
  first = try fault.repaired?.fails_from
  if night >= first { return none }
  "F-{fault.number} was repaired after that night, so this won't reopen it. If it has come back since, log that for {locale.date(first)} or later."
}

// Such as "Mon, Mar 1".
pub fn short_date(date: time.Date) -> Text {
  "{locale.date(date, :short_weekday)}, {locale.date(date, :month_and_day)}"
}

// The rules go by the observatory's clock, so that's the one to show, wherever the reader is.
fn chile_time(at: Moment) -> Text {
  offset = locale.utc_offset(at, "America/Santiago") else return "{at}"
  "{locale.date(time.date(at + offset))}, {clock_time(time.time_of_day(at + offset))}"
}

pub fn clock_time(clock: TimeOfDay) -> Text {
  "{clock.hour.zero_pad(2)}:{clock.minute.zero_pad(2)}"
}

pub fn span_text(from: TimeOfDay, to: TimeOfDay) -> Text { "{clock_time(from)}–{clock_time(to)}" }

pub fn hours_text(spans: [(TimeOfDay, TimeOfDay)]) -> Text {
  if spans.is_empty() {
    "All night"
  } else {
    spans.map(((from, to)) => span_text(from, to)).join(", ")
  }
}
