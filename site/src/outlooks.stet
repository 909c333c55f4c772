// The lists of faults in tonight's plan.
import ../../share/vocabulary { nights_to_close }
import ../../src/desk { Summary }
import ../../src/tonight { Outlook }
import ./labels { ConditionTags, names, ProofMoons, StageBadge }

pub view Outlooks(waiting: [Outlook]) {
  <Group
    id="testable"
    title="Tonight can test these"
    outlooks={waiting.filter(it => it.prospect is :closes | :tests)}
  />
  <Group
    id="within-reach"
    title="Within reach, with a change of plan"
    outlooks={waiting.filter(it => it.prospect is :within_reach)}
  />
  <Group
    id="later"
    title="Waiting for another night"
    outlooks={waiting.filter(it => it.prospect is :needs_weather | :too_soon)}
  />
}

view Group(id: HtmlName, title: Str, outlooks: [Outlook]) {
  if outlooks.is_empty() { return }
  <section id={id}>
    <h2>{title}</h2>
    <ul>
      for outlook in outlooks key outlook.fault.number {
        <FaultRow fault={outlook.fault}>
          <ProofMoons proofs={outlook.fault.proofs}/>
          <small class="advice" class.success={outlook.prospect is :closes}>
            {advice(outlook)}
          </small>
        </FaultRow>
      }
    </ul>
  </section>
}

fn advice(outlook: Outlook) -> Text {
  match outlook.prospect {
    :closes => "A quiet night closes it"
    :tests => "Would be night {outlook.fault.proofs + 1} of {nights_to_close}"
    :within_reach => "Add {names(outlook.missing)}"
    :needs_weather => "Needs {names(outlook.missing)}"
    :too_soon => "Repaired after tonight began"
  }
}

pub view ToRepair(faults: [Summary]) {
  if faults.is_empty() { return }
  <section id="to-repair">
    <h2>"Still to be repaired"</h2>
    <ul>
      for fault in faults {
        <FaultRow fault={fault}><StageBadge stage={fault.stage}/></FaultRow>
      }
    </ul>
  </section>
}

view FaultRow(fault: Summary, children: view()) {
  <li>
    <div class="about">
      <p>
        <a href="/faults/{fault.number}">{fault.title}</a>
        <small class="muted code">" F-{fault.number}"</small>
      </p>
      <ConditionTags conditions={fault.conditions}/>
    </div>
    <div class="outcome">children()</div>
  </li>
}
