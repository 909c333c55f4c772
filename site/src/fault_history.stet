// What has happened to a fault, oldest first.
import icons { Icon }
import locale
import time { Date }
import ../../src/comments
import ../../src/history { Event }
import ../../src/nights { FaultName }
import ./labels { FaultLink, Signature }

pub view History(events: [Event]) {
  <ol class="history">
    for i, item in events key i {
      <li>
        match item.what {
          :reported => <Heading tone="warning" title="Reported"><Icon name={icons.flag}/></Heading>
          :repaired => <Heading tone="primary" title="Repaired">
            <Icon name={icons.wrench}/>
          </Heading>
          :amended => <Heading tone="muted" title="Report amended">
            <Icon name={icons.pencil}/>
          </Heading>
          :commented => <Heading tone="muted" title="Comment">
            <Icon name={icons.message_square}/>
          </Heading>
          :withdrawn(none) => <Heading tone="muted" title="Withdrawn">
            <Icon name={icons.archive}/>
          </Heading>
          :withdrawn(some(original)) => <Heading
            tone="muted"
            title="Withdrawn as a duplicate of"
            fault={original}
          >
            <Icon name={icons.archive}/>
          </Heading>
          :duplicated_by(duplicate) => <Heading
            tone="muted"
            title="Duplicate withdrawn:"
            fault={duplicate}
          >
            <Icon name={icons.files}/>
          </Heading>
          :came_back(night) => <Heading tone="danger" title="Came back" night={night}>
            <Icon name={icons.rotate_ccw}/>
          </Heading>
          :struck_out(night) => <Heading tone="muted" title="Struck out: came back" night={night}>
            <Icon name={icons.eraser}/>
          </Heading>
          :closed(night) => <Heading tone="success" title="Closed" night={night}>
            <Icon name={icons.check}/>
          </Heading>
        }
        <Signature by={item.by} did={if item.strike is none { "" } else { "Logged by " }}/>
        if item.notes_by is some(writer) and writer != item.by {
          <div><Signature by={writer} did="Night's notes by "/></div>
        }
        if not item.text.is_blank() { <p class="written">{item.text}</p> }
        if item.strike is some(strike) {
          <div class="strike">
            <Signature by={strike.by} did="Struck out by "/>
            if strike.reason is some(reason) { <p class="written">{reason}</p> }
          </div>
        }
      </li>
    }
  </ol>
}

view Heading(
  tone: Literal,
  title: Str,
  night: Date? = none,
  fault: FaultName? = none,
  children: view(),
) {
  <span class="marker {tone}">children()</span>
  <strong>
    {title}
    if night is some(date) {
      " on the night of " <a href="/nights/{date}">{locale.date(date)}</a>
    }
    if fault is some(other) { " " <FaultLink fault={other}/> }
  </strong>
}

pub view CommentForm(number: Int) {
  <form
    class="comment"
    on.submit={
      await Server.comments.add(number, form)
      form.reset()
    }
  >
    <div>
      <textarea
        name="text"
        rows="2"
        aria-label="Your comment"
        placeholder="Leave a word for the other shift"
        required
      ></textarea>
    </div>
    <button>"Add comment"</button>
  </form>
}
