import test_tabs { BrowserTab, css }
import server/scenarios { TestClient }
import ./crew { cold, log, march, on_duty, report, wind }
import ./log_form
import ./main { play }
import ./night_log
import ./openings { two_nights_proved }
import ./people

// Adds a condition's span with this number, in a form that's open.
pub fn add_span(tab: BrowserTab, name: Str, place: Int, from: Str, to: Str) {
  tab.click("Add a span to {name}")
  tab.type("{name}, span {place}, from", from)
  tab.type("{name}, span {place}, to", to)
}

// The spans that a night's form begins from.
pub fn saved_spans(operator: TestClient, day: Int) -> List<(Int, Text)> {
  operator.send(Server.log_form.entry(march(day))).ticks
    .flat_map(it => as_text(it.condition, it.spans))
}

pub fn as_text(condition: Int, spans: TypedHours) -> List<(Int, Text)> {
  (spans else []).map(row => (condition, "{row.from}"[..5] + "–" + "{row.to}"[..5]))
}

test "an operator gives a condition spans, is told of each mistake, and takes them off again"
    with scenarios, test_tabs {
  play(() => {
    (olga, _) = on_duty()
    tab = olga.open_tab("/nights/2027-02-28/log")
    expect tab.has_text(css("form"), "A ticked condition lasts all night, unless you give it")
    for label in ["Deep cold", "High wind"] { tab.click(label) }
    add_span(tab, "High wind", 1, "22:15", "01:30")
    add_span(tab, "High wind", 2, "01:30", "07:01")
    tab.click("Save the log")
    expect tab.texts(css(".span .field-error"))
      == ["Give a time in the night, from 18:00 to 07:00."]
    tab.type("High wind, span 2, to", "23:00")
    tab.click("Save the log")
    expect tab.texts(css(".span .field-error")) == ["A span has to end after it starts."]

    tab.type("High wind, span 2, to", "02:00")
    tab.reload()
    tab.click("Save the log")
    expect saved_spans(olga, 0) == [(wind, "22:15–02:00")]

    tab.click("Edit the log")
    expect tab.value("High wind, span 1, to") == "02:00"
    tab.click("Remove High wind, span 1")
    expect tab.texts(css(".spans")) == ["All night", "All night"]
    tab.click("Save the log")
    expect saved_spans(olga, 0).is_empty()
  })
}

test "a blank span stops the form, and an unticked condition's spans aren't saved"
    with scenarios, test_tabs {
  play(() => {
    (olga, _) = on_duty()
    tab = olga.open_tab("/nights/2027-02-28/log")
    tab.click("High wind")
    add_span(tab, "High wind", 1, "22:00", "22:05")
    for label in ["Add a span to High wind", "Save the log"] { tab.click(label) }
    expect tab.address() == "/nights/2027-02-28/log"

    is_ticked_again = each(false, true)
    for _ in 0..=Int(is_ticked_again) { tab.click("High wind") }
    tab.click("Save the log")
    expect tab.address() == "/nights/2027-02-28"
    expect saved_spans(olga, 0) == if is_ticked_again { [(wind, "22:00–22:05")] } else { [] }
  })
}

test "a condition that was saved unticked doesn't get its old span back" with scenarios, test_tabs {
  play(() => {
    (team, is_given_a_span) = (two_nights_proved(), each(false, true))
    log(team.olga, 3, [cold], spans: [(cold, "22:00–22:30")])
    log(team.olga, 3, [])
    tab = team.olga.open_tab("/nights/2027-03-03/log")
    tab.click("Deep cold")
    expect tab.texts(css(".spans")) == ["All night"]

    if is_given_a_span { add_span(tab, "Deep cold", 1, "18:00", "07:00") }
    tab.click("Save the log")
    hours = if is_given_a_span { "18:00–07:00" } else { "All night" }
    expect tab.texts(css("section .lane")) == ["Deep cold {hours}"]
    expect team.standing(1) == (:closed, 3)
  })
}

test "two operators each give hours, and neither's are lost" with scenarios, test_tabs {
  play(() => {
    (olga, _) = on_duty()
    log(olga, 0, [wind])
    tab = olga.open_tab("/nights/2027-02-28/log")
    add_span(tab, "High wind", 1, "22:00", "23:00")
    log(people.invited("pia", :operator).0, 0, [cold, wind], spans: [(cold, "03:00–03:05")])
    for _ in 0..2 { tab.click("Save the log") }
    expect saved_spans(olga, 0) == [(cold, "03:00–03:05"), (wind, "22:00–23:00")]
  })
}

test "“It came back” keeps a night's hours" with scenarios {
  play(() => {
    (olga, _) = on_duty()
    log(olga, 0, [cold], spans: [(cold, "03:00–07:00")])
    olga.send(Server.night_log.add_recurrence(march(0), report(olga, "Dome sticks", [wind])))
    expect saved_spans(olga, 0) == [(cold, "03:00–07:00")]
  })
}
