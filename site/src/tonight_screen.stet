// The first screen, where the evening crew sees what tonight could prove.
import icons { Icon }
import locale
import ../../src/account
import ../../src/conditions { Condition }
import ../../src/forecasts
import ../../src/tonight { Plan }
import ./condition_picker { awaited, ConditionPicker }
import ./expected_hours { ExpectedHours }
import ./labels { short_date, Signature }
import ./layout { Shell }
import ./outlooks { Outlooks, ToRepair }

view TonightScreen() at "/" in Shell {
  live me = await Server.account.me()
  live plan = await Server.tonight.plan()
  live catalog = await Server.conditions.list()

  <title>"Tonight"</title>
  <main class="flow">
    <header class="sky dark">
      <hgroup>
        <p>"Night of {locale.date(@plan.date, :full)}"</p>
        <h1>{headline(@plan)}</h1>
      </hgroup>
      if @me.may.has(:report) {
        <a class="button" href="/report"><Icon name={icons.flag}/>"Report a fault"</a>
      }
      if @me.may.has(:log_night) and @plan.has_begun {
        <a class="button primary" href="/nights/{@plan.date}/log">
          <Icon name={icons.notebook_pen}/>"Log tonight"
        </a>
      }
    </header>
    if not @plan.to_sign_off.is_empty() {
      <p class="alert warning reminder">
        <span>"A night can't count until it's logged and signed off. Still missing:"</span>
        for date in @plan.to_sign_off key "{date}" {
          <a href="/nights/{date}">{short_date(date)}</a>
        }
      </p>
    }
    <div class="board">
      <div class="groups">
        if @plan.waiting.is_empty() { <HowItWorks/> }
        <Outlooks waiting={@plan.waiting}/>
        <ToRepair faults={@plan.to_repair}/>
      </div>
      <Expected plan={@plan} catalog={@catalog} may_change={@me.may.has(:forecast)}/>
    </div>
  </main>
}

fn headline(plan: Plan) -> Text {
  if plan.waiting.is_empty() { return "No repair is awaiting proof" }
  if plan.expected.is_empty() { return "What will tonight bring?" }

  tested = plan.waiting.count(it => it.prospect is :closes | :tests)
  closed = plan.waiting.count(it => it.prospect is :closes)
  if tested == 0 { return "Tonight won't test any repair as planned" }

  tests = "Tonight could test {tested.with_noun("repair", "repairs")}"
  if closed == 0 { return tests }
  if closed < tested { return "{tests} and close {closed} of their faults" }
  if tested == 1 { "{tests} and close its fault" } else { "{tests} and close their faults" }
}

view HowItWorks() {
  <section>
    <h2>"How a fault gets closed"</h2>
    <ol class="steps">
      <li>
        <Icon name={icons.flag}/><strong>"Report"</strong>
        "A night operator reports it, and ticks the conditions that bring it on."
      </li>
      <li>
        <Icon name={icons.wrench}/><strong>"Repair"</strong>
        "A day engineer records a repair, which then waits here."
      </li>
      <li>
        <Icon name={icons.moon}/><strong>"Prove"</strong>
        "Three signed-off nights with those conditions together for long enough close it. Any recurrence reopens it."
      </li>
    </ol>
  </section>
}

view Expected(plan: Plan, catalog: [Condition], may_change: Bool) {
  missing = plan.waiting.flat_map(outlook => outlook.missing.map(it => it.id))

  <div class="card stack">
    <h2>"Expected tonight"</h2>
    if catalog.is_empty() {
      <p><a href="/conditions">"Set up the list of conditions first."</a></p>
    }
    <ConditionPicker
      catalog={catalog}
      in_use={
        plan.expected.map(it => it.condition) + awaited(plan.waiting.map(it => it.fault)) + missing
      }
    >
      view checkbox(condition) {
        <ExpectedBox plan={plan} id={condition.id} disabled={not may_change}/>
      }
    </ConditionPicker>
    <ExpectedHours key="{plan.date}" plan={plan} catalog={catalog} may_change={may_change}/>
    if plan.expected_by is some(by) {
      <Signature by={by}/>
    } else {
      <small class="muted">
        "The night operators tick these from the forecast and the schedule."
      </small>
    }
  </div>
}

// The tick shows at once, and goes back if it can't be saved.
view ExpectedBox(plan: Plan, id: Int, disabled: Bool) {
  live is_expected = Server.forecasts.set_expected.pending_for(id)?.is_expected
    else plan.expected.any(it => it.condition == id)

  <input
    type="checkbox"
    checked={@is_expected}
    disabled={disabled}
    on.change={Server.forecasts.set_expected(id, plan.date, checked)}
  />
}
