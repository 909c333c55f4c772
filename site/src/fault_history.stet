// What has happened to a fault, oldest first.
import icons { Icon }
import ../../src/faults { Event }
import ./labels { Signature }

pub view History(events: [Event]) {
  <ol class="history">
    for i, item in events key i {
      <li>
        match item.what {
          :reported => <Heading tone="warning" title="Reported"><Icon name={icons.flag}/></Heading>
          :repaired => <Heading tone="primary" title="Repaired">
            <Icon name={icons.wrench}/>
          </Heading>
        }
        <Signature by={item.by}/>
        if not item.text.is_blank() { <p class="written">{item.text}</p> }
      </li>
    }
  </ol>
}

view Heading(tone: Literal, title: Str, children: view()) {
  <span class="marker {tone}">children()</span>
  <strong>{title}</strong>
}
