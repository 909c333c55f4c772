// Two operators change one night's conditions at once. Whatever each does, a condition has to end
// as one of them had it, and a change may be dropped only by an answer to the form's question.
import test_tabs { BrowserTab, css }
import server/scenarios { TestClient }
import ./clock_spans { add_span, saved_spans }
import ./crew { cold, log, march, on_duty, wind }
import ./forecasts
import ./main { play }
import ./openings { two_nights_proved }
import ./people { invited }
import ./conditions

// What someone says of one condition.
type Said = unticked | all_night | early | late | both | shortened

table spans_of(said: Said) -> List<Text> {
  :unticked or :all_night => []
  :early                  => ["22:00–22:30"]
  :late                   => ["01:00–01:20"]
  :both                   => ["22:00–22:30", "01:00–01:20"]
  :shortened              => ["22:00–22:10"]
}

// One condition as it was saved, as Olga has it in her form, and as Omar then saves it.
data Versions { saved: Said, hers: Said, his: Said }

fn Versions.is_clash(self) -> Bool { @hers != @saved and @his != @saved and @hers != @his }

table Answer | label: Str {
  keep_mine  | "Keep mine"
  use_theirs | "Use theirs"
}

fn Versions.outcome(self, answer: Answer) -> Said {
  if @hers == @saved or (@is_clash() and answer is :use_theirs) { @his } else { @hers }
}

// Makes just the changes that a person would, so that the spans which stay are untouched.
fn change(tab: BrowserTab, name: Str, was: Said, becomes: Said) {
  if (was is :unticked) != (becomes is :unticked) { tab.click(name) }
  if becomes is :unticked { return }
  if was is :early and becomes is :shortened { return tab.type("{name}, span 1, to", "22:10") }

  (had, has) = (spans_of(was), spans_of(becomes))
  for i, span in reverse had {
    if not has.has(span) { tab.click("Remove {name}, span {i + 1}") }
  }

  kept = had.count(span => has.has(span))
  for i, span in has.filter(span => not had.has(span)) {
    times = span.split_text("–")
    add_span(tab, name, kept + i + 1, times[0], times[1])
  }
}

// Saves a form, and gives this answer if it asks whose change to keep. Returns whether it asked.
fn save(tab: BrowserTab, answer: Answer, button: Str = "Save the log") -> Bool {
  tab.click(button)
  is_asked = tab.is_visible(answer.label)
  if is_asked { tab.click(answer.label) }
  if tab.is_visible(button) { tab.click(button) }
  expect not tab.is_visible(button)
  is_asked
}

// How the night log or the plan lists these conditions.
fn listed(conditions: [(Text, Said)]) -> List<Text> {
  conditions.filter(it => it.1 is not :unticked).map(((name, said)) => {
    hours = if said is :all_night { "All night" } else { spans_of(said).join(", ") }
    "{name} {hours}"
  })
}

fn log_said(operator: TestClient, day: Int, of_cold: Said, of_wind: Said) {
  said = [(cold, of_cold), (wind, of_wind)]
  ticked = said.filter(it => it.1 is not :unticked).map(it => it.0)
  spans = said.flat_map(((id, it)) => spans_of(it).map(span => (id, span)))
  log(operator, day, ticked, spans: spans)
}

type Detour = stays_open | link | closed_tab

// Both may change Deep cold, and just one of them changes High wind.
data Correction {
  of_cold: Versions,
  wind_was: Said,
  wind_becomes: Said,
  is_wind_hers: Bool,
  detour: Detour,
  answer: Answer,
}

fn correct(olga: TestClient, omar: TestClient, day: Int, correction: Correction) {
  Correction { of_cold, wind_was, wind_becomes, is_wind_hers, detour, answer } = correction
  address = "/nights/{march(day)}/log"
  log_said(olga, day, of_cold.saved, wind_was)
  var tab = olga.open_tab(address)
  change(tab, "Deep cold", of_cold.saved, of_cold.hers)
  if is_wind_hers { change(tab, "High wind", wind_was, wind_becomes) }
  if detour is :link { tab.click("Tonight") }
  if detour is :closed_tab { tab.close() }

  log_said(omar, day, of_cold.his, if is_wind_hers { wind_was } else { wind_becomes })
  if detour is :link { tab.back() }
  if detour is :closed_tab { tab = olga.open_tab(address) }
  expect save(tab, answer) or not of_cold.is_clash()
  expect tab.texts(css("[aria-label='The log'] .lane"))
    == listed([("Deep cold", of_cold.outcome(answer)), ("High wind", wind_becomes)])
  tab.close()
}

test "each logged condition ends as one of two operators had it" (corrections: [Correction; 4])
    with scenarios, test_tabs {
  set_time_limit(5m)
  play(() => {
    ((olga, _), (omar, _)) = (on_duty(), invited("omar", :operator))
    for i, correction in corrections { correct(olga, omar, -i, correction) }
  })
}

fn forecast_said(operator: TestClient, said: Said) {
  operator.send(Server.forecasts.set_expected(cold, march(0), said is not :unticked))
  if said is not :unticked { crew.expect_hours(operator, 0, cold, spans_of(said)) }
}

// Only an expected condition has a form for its hours, and that form has no box to untick.
type Expected = Said where it is not :unticked

test "an expected condition ends as one of two operators had it" (
  changes: [(Expected, Expected, Said, Answer); 4],
) with scenarios, test_tabs {
  set_time_limit(5m)
  play(() => {
    ((olga, _), (omar, _)) = (on_duty(), invited("omar", :operator))
    for (saved, hers, his, answer) in changes {
      versions = Versions { saved, hers, his }
      forecast_said(olga, saved)
      tab = olga.open_tab("/")
      tab.click("Set the hours of Deep cold")
      change(tab, "Deep cold", saved, hers)
      forecast_said(omar, his)
      expect save(tab, answer, button: "Save the hours") or not versions.is_clash()
      expect tab.texts(css("[aria-label=Hours] li > div"))
        == listed([("Deep cold", versions.outcome(answer))])
      tab.close()
    }
  })
}

test "each condition that both have changed gets its own question" with scenarios, test_tabs {
  play(() => {
    ((olga, _), (omar, _)) = (on_duty(), invited("omar", :operator))
    log_said(olga, 0, :both, :both)
    tab = olga.open_tab("/nights/2027-02-28/log")
    change(tab, "Deep cold", :both, :unticked)
    change(tab, "High wind", :both, :late)
    log_said(omar, 0, :early, :unticked)
    tab.click("Save the log")
    tab.click(css(".picker button", text: "Use theirs"))
    for label in ["Keep mine", "Save the log"] { tab.click(label) }
    expect tab.texts(css("[aria-label='The log'] .lane"))
      == listed([("Deep cold", :early), ("High wind", :late)])
  })
}

test "a blank span stays in sight when a colleague unticks its condition"
    with scenarios, test_tabs {
  play(() => {
    ((olga, _), (omar, _)) = (on_duty(), invited("omar", :operator))
    log_said(olga, 0, :early, :unticked)
    tab = olga.open_tab("/nights/2027-02-28/log")
    tab.click("Add a span to Deep cold")
    log_said(omar, 0, :unticked, :all_night)
    tab.click("Save the log")
    expect tab.count(css(".span .field-error")) == 2

    tab.click("Remove Deep cold, span 2")
    _ = save(tab, :use_theirs)
    expect tab.texts(css("[aria-label='The log'] .lane")) == ["High wind All night"]
  })
}

test "a double click removes one span, and doesn't leave all night" with scenarios, test_tabs {
  play(() => {
    (olga, _) = on_duty()
    log_said(olga, 0, :both, :unticked)
    tab = olga.open_tab("/nights/2027-02-28/log")
    tab.double_click("Remove Deep cold, span 1")
    tab.click("Save the log")
    expect saved_spans(olga, 0) == [(cold, "01:00–01:20")]
  })
}

test "a condition that's added meanwhile can be ticked in a half-written log"
    with scenarios, test_tabs {
  play(() => {
    (olga, _) = on_duty()
    tab = olga.open_tab("/nights/2027-02-28/log")
    change(tab, "Deep cold", :unticked, :early)
    olga.send(Server.conditions.add("Dust", :weather))
    if each(true, false) { scenarios.wait(5s) } else { tab.reload() }
    tab.click("Dust")
    _ = save(tab, :keep_mine)
    expect tab.texts(css("[aria-label='The log'] .lane"))
      == listed([("Deep cold", :early), ("Dust", :all_night)])
  })
}

test "hours that are being typed at dawn aren't offered for the next night"
    with scenarios, test_tabs {
  play(() => {
    (olga, _) = on_duty()
    forecast_said(olga, :all_night)
    crew.wait_until(1, 6, minute: 58)
    tab = olga.open_tab("/")
    tab.click("Set the hours of Deep cold")
    change(tab, "Deep cold", :all_night, :early)
    scenarios.wait(4m)
    expect not tab.is_visible("Save the hours")
  })
}

test "an untick that's taken back doesn't drop a colleague's hours" with scenarios, test_tabs {
  play(() => {
    ((olga, _), (omar, _)) = (on_duty(), invited("omar", :operator))
    log_said(olga, 0, :both, :unticked)
    tab = olga.open_tab("/nights/2027-02-28/log")
    tab.click("Deep cold")
    log_said(omar, 0, :late, :unticked)
    if each(true, false) { scenarios.wait(5s) } else { tab.reload() }
    tab.click("Deep cold")
    _ = save(tab, :use_theirs)
    expect saved_spans(olga, 0) == [(cold, "01:00–01:20")]
  })
}

// ## With a repair at stake

const night_3 = "/nights/2027-03-03/log"

test "a tick and a colleague's untick don't add up to all night" with scenarios, test_tabs {
  play(() => {
    (team, is_reopened) = (two_nights_proved(), each(false, true))
    log(team.olga, 3, [cold], spans: [(cold, "22:00–22:30")])
    tab = team.olga.open_tab(night_3)
    tab.click("High wind")
    if is_reopened { tab.click("Tonight") }
    log(team.omar, 3, [])
    if is_reopened { tab.visit(night_3) }
    is_asked = save(tab, :keep_mine)
    expect team.standing(1) == (:waiting, 2)
    expect team.ticked(3) == [wind] and not is_asked
  })
}

test "of two spans that are each removed, one stays" with scenarios, test_tabs {
  play(() => {
    team = two_nights_proved()
    (answer, kept) = each((Answer.keep_mine, "01:00–01:20"), (Answer.use_theirs, "22:00–22:30"))
    log(team.olga, 3, [cold], spans: [(cold, "22:00–22:30"), (cold, "01:00–01:20")])
    tab = team.olga.open_tab(night_3)
    tab.click("Remove Deep cold, span 1")
    log(team.omar, 3, [cold], spans: [(cold, "22:00–22:30")])
    is_asked = save(tab, answer)
    expect team.standing(1) == (:waiting, 2)
    expect is_asked and saved_spans(team.olga, 3) == [(cold, kept)]
  })
}

test "of two expected spans that are each removed, one stays" with scenarios, test_tabs {
  play(() => {
    team = two_nights_proved()
    (answer, kept) = each((Answer.keep_mine, "01:00–01:20"), (Answer.use_theirs, "22:00–22:30"))
    crew.forecast(team.olga, 4, [cold])
    crew.expect_hours(team.olga, 4, cold, ["22:00–22:30", "01:00–01:20"])
    tab = team.olga.open_tab("/")
    for label in ["Set the hours of Deep cold", "Remove Deep cold, span 1"] { tab.click(label) }
    crew.expect_hours(team.omar, 4, cold, ["22:00–22:30"])
    is_asked = save(tab, answer, button: "Save the hours")
    expect tab.texts(css("[aria-label=Hours] small")) == [kept] and is_asked
  })
}

test "a span that's shortened twice ends as one of the two" with scenarios, test_tabs {
  play(() => {
    team = two_nights_proved()
    (answer, kept) = each((Answer.keep_mine, "22:00–22:40"), (Answer.use_theirs, "22:30–23:10"))
    log(team.olga, 3, [cold], spans: [(cold, "22:00–02:00")])
    tab = team.olga.open_tab(night_3)
    tab.type("Deep cold, span 1, to", "22:40")
    log(team.omar, 3, [cold], spans: [(cold, "22:30–23:10")])
    is_asked = save(tab, answer)
    expect team.standing(1) == (:waiting, 2)
    expect is_asked and saved_spans(team.olga, 3) == [(cold, kept)]
  })
}

test "a tick for all night and a colleague's span on a night that had no log end as one of the two"
    with scenarios, test_tabs {
  play(() => {
    (team, answer) = (two_nights_proved(), each(Answer.keep_mine, :use_theirs))
    tab = team.olga.open_tab(night_3)
    tab.click("Deep cold")
    log(team.omar, 3, [cold], spans: [(cold, "22:00–22:30")])
    expect save(tab, answer)
    if answer is :keep_mine {
      expect tab.texts(css("section .lane")) == ["Deep cold All night"]
      expect team.standing(1) == (:closed, 3)
    } else {
      expect team.chart(1) == ["780", "780", "30"] and team.standing(1) == (:waiting, 2)
    }
  })
}
