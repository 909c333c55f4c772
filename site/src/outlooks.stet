// The lists of faults in tonight's plan.
import ../../share/vocabulary { in_minutes, nights_to_close }
import ../../src/desk { Summary }
import ../../src/tonight { Outlook }
import ./labels { ConditionTags, names, ProofMoons, span_text, StageBadge }

pub view Outlooks(waiting: [Outlook]) {
  <Group
    id="testable"
    title="Tonight can test these"
    outlooks={waiting.filter(it => it.prospect is :closes | :tests)}
  />
  <Group
    id="within-reach"
    title="Within reach, with a change of plan"
    outlooks={waiting.filter(it => it.prospect is :within_reach)}
  />
  <Group
    id="later"
    title="Waiting for another night"
    outlooks={waiting.filter(it => it.prospect is :needs_weather | :too_soon)}
  />
}

view Group(id: HtmlName, title: Str, outlooks: [Outlook]) {
  if outlooks.is_empty() { return }
  <section id={id}>
    <h2>{title}</h2>
    <ul>
      for outlook in outlooks key outlook.fault.number {
        <FaultRow fault={outlook.fault}>
          <ProofMoons proofs={outlook.fault.proofs}/>
          <small class="advice" class.success={outlook.prospect is :closes}>
            {advice(outlook)}
          </small>
          if timing(outlook) is some(text) { <small class="timing muted">{text}</small> }
        </FaultRow>
      }
    </ul>
  </section>
}

fn advice(outlook: Outlook) -> Text {
  match (outlook.prospect, outlook.stretch) {
    (:closes, _) => "A quiet night closes it"
    (:tests, _) => "Would be night {outlook.fault.proofs + 1} of {nights_to_close}"
    (:within_reach, _) => change_of_plan(outlook)
    (:needs_weather, none) =>
      "Needs {names(outlook.missing.filter(it => not it.kind.can_be_arranged))}"
    (:needs_weather, some(stretch)) => "Its weather gives {stretch.span.to - stretch.span.from} of {in_minutes(outlook.needed)} together"
    (:too_soon, _) => "Repaired after tonight began"
  }
}

fn change_of_plan(outlook: Outlook) -> Text {
  (added, extended) = (names(outlook.missing), names(outlook.to_extend))
  if outlook.to_extend.is_empty() { return "Add {added}" }
  if outlook.missing.is_empty() {
    "Extend {extended}"
  } else {
    "Add {added}, and extend {extended}"
  }
}

fn timing(outlook: Outlook) -> Text? {
  if outlook.prospect is :needs_weather { return none }
  stretch = try outlook.stretch
  times = span_text(stretch.from, stretch.to)
  if outlook.prospect is not :within_reach { return "Tested in {times}" }
  "in {times}, for at least {in_minutes(outlook.needed)} together"
}

pub view ToRepair(faults: [Summary]) {
  if faults.is_empty() { return }
  <section id="to-repair">
    <h2>"Still to be repaired"</h2>
    <ul>
      for fault in faults {
        <FaultRow fault={fault}><StageBadge fault={fault}/></FaultRow>
      }
    </ul>
  </section>
}

view FaultRow(fault: Summary, children: view()) {
  <li>
    <div class="about">
      <p>
        <a href="/faults/{fault.number}">{fault.title}</a>
        <small class="muted code">" F-{fault.number}"</small>
      </p>
      <ConditionTags conditions={fault.conditions}/>
    </div>
    <div class="outcome">children()</div>
  </li>
}
