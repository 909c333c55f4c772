// One night's log, what it proved, and what it said before any corrections.
import locale
import time { Date }
import ../../share/vocabulary { nights_to_close }
import ../../src/account
import ../../src/nights { Logged, NightSheet }
import ./labels { FaultLink, LoggedConditions, NotSignedOff, ProofMoons, Signature }
import ./layout { Shell }
import ./timeline { NightTimeline }

view NightScreen(date: Date) at "/nights/{date}" in Shell {
  live me = await Server.account.me()
  live sheet = await Server.nights.one(date)
  live earlier = await Server.nights.earlier_versions(date)

  <title>"Night of {locale.date(date)}"</title>
  <main class="flow">
    <header>
      <hgroup>
        <h1>"Night of {locale.date(date, :full)}"</h1>
        if not @sheet.is_over { <p>"Under way until 07:00"</p> }
      </hgroup>
      if @me.may.has(:log_night) {
        <a class="button primary" href="/nights/{date}/log">
          if @sheet.logged is none { "Log this night" } else { "Edit the log" }
        </a>
      }
    </header>
    if @sheet.logged is some(logged) {
      <div class="columns">
        <section aria-label="The log">
          <h2>"The log"</h2><LogEntry logged={logged}/>
        </section>
        <section aria-label="Proof">
          <h2>"Counts as proof for"</h2><Credits sheet={@sheet}/>
        </section>
      </div>
    } else {
      <p class="empty">
        "Nobody has logged this night, so it counts neither for a repair nor against one."
      </p>
    }
    if not @earlier.is_empty() {
      <details>
        <summary>{@earlier.size.with_noun("earlier version", "earlier versions")}</summary>
        <div class="stack">
          for i, version in @earlier key i { <div class="card"><LogEntry logged={version}/></div> }
        </div>
      </details>
    }
  </main>
}

view LogEntry(logged: Logged) {
  <div class="stack">
    if logged.timeline.lanes.is_empty() {
      <LoggedConditions logged={logged}/>
    } else {
      <NightTimeline timeline={logged.timeline}/>
    }
    if logged.came_back.is_empty() { <p class="status success">"No known fault came back"</p> }
    for fault in logged.came_back {
      <p class="alert danger"><span>"Came back: " <FaultLink fault={fault}/></span></p>
    }
    if not logged.notes.is_blank() { <p class="written">{logged.notes}</p> }
    if logged.by != logged.signed_off { <Signature by={logged.by}/> }
    if logged.signed_off is some(by) {
      <Signature by={by} did="Signed off by "/>
    } else {
      <NotSignedOff/>
    }
  </div>
}

view Credits(sheet: NightSheet) {
  if not sheet.is_over {
    <p class="muted">"Nothing yet. A night counts once it's over."</p>
  } else if sheet.logged?.signed_off is none {
    <p class="muted">"Nothing yet. A night counts once it's signed off."</p>
  } else if sheet.credits.is_empty() {
    <p class="muted">"No fault's latest repair is credited with this night."</p>
  }
  <ul class="list">
    for credit in sheet.credits key credit.fault.number {
      <li>
        <div>
          <FaultLink fault={credit.fault}/>
          <small>"Night {credit.place} of {nights_to_close}"</small>
        </div>
        <ProofMoons proofs={credit.place}/>
      </li>
    }
  </ul>
}
