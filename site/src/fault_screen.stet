// All that's known about one fault.
import locale
import ../../src/faults
import ./labels { ConditionTags, Signature, StageBadge }
import ./layout { Shell }

view FaultScreen(number: Int) at "/faults/{number}" in Shell {
  live file = await Server.faults.one(number)
  live fault = @file.summary

  <title>"F-{number} {@fault.title}"</title>
  <main class="flow">
    <header>
      <div class="stack heading">
        <hgroup>
          <h1>{@fault.title}</h1>
          <p>"F-{number} · first seen on the night of {locale.date(@fault.first_seen)}"</p>
        </hgroup>
        <div class="row">
          <StageBadge stage={@fault.stage}/>
          <ConditionTags conditions={@fault.conditions}/>
        </div>
      </div>
    </header>
    <p>{@file.report.details}</p>
    <Signature by={@file.reported}/>
  </main>
}
