// What has happened to a fault, oldest first.
import icons { Icon }
import locale
import time { Date }
import ../../src/history { Event }
import ./labels { Signature }

pub view History(events: [Event]) {
  <ol class="history">
    for i, item in events key i {
      <li>
        match item.what {
          :reported => <Heading tone="warning" title="Reported"><Icon name={icons.flag}/></Heading>
          :repaired => <Heading tone="primary" title="Repaired">
            <Icon name={icons.wrench}/>
          </Heading>
          :came_back(night) => <Heading tone="danger" title="Came back" night={night}>
            <Icon name={icons.rotate_ccw}/>
          </Heading>
          :closed(night) => <Heading tone="success" title="Closed" night={night}>
            <Icon name={icons.check}/>
          </Heading>
        }
        <Signature by={item.by}/>
        if not item.text.is_blank() { <p class="written">{item.text}</p> }
      </li>
    }
  </ol>
}

view Heading(tone: Literal, title: Str, night: Date? = none, children: view()) {
  <span class="marker {tone}">children()</span>
  <strong>
    {title}
    if night is some(date) {
      " on the night of " <a href="/nights/{date}">{locale.date(date)}</a>
    }
  </strong>
}
