// A night's conditions, drawn on one line of time.
import ../../src/hours { Span }
import ../../src/nights { Timeline }
import ./labels { clock_time, ConditionTags, hours_text }

pub view NightTimeline(timeline: Timeline) {
  <div class="timeline" role="group" aria-label="Hours">
    <div class="axis" aria-hidden="true">
      for (minute, time) in timeline.marks key minute {
        <small style.left="{percent(timeline, minute)}%">{clock_time(time)}</small>
      }
    </div>
    for lane in timeline.lanes key lane.condition.id {
      <div class="lane">
        <ConditionTags conditions={[lane.condition]}/>
        <small class="muted">{hours_text(lane.spans.map(it => (it.from, it.to)))}</small>
        <div class="track" aria-hidden="true">
          if lane.spans.is_empty() { <i class="bar" style.left="0" style.width="100%"></i> }
          for it in lane.spans key it.span.from {
            <Bar class="bar" timeline={timeline} span={it.span}/>
          }
          if timeline.uncounted is some(late) {
            <Bar class="late" timeline={timeline} span={late.span}/>
          }
        </div>
      </div>
    }
    if timeline.uncounted is some(late) {
      <small class="muted">
        "The minutes from {clock_time(late.from)} came after the sign-off, and don't count."
      </small>
    }
  </div>
}

view Bar(class: Literal, timeline: Timeline, span: Span) {
  <i
    class={class}
    style.left="{percent(timeline, span.from)}%"
    style.width="{percent(timeline, span.to - span.from)}%"
  ></i>
}

fn percent(timeline: Timeline, minutes: Int) -> F64 { F64(100 * minutes) / F64(timeline.minutes) }
