// Saying what's expected tonight. tonight.tests has what the plan makes of it.
import tasks
import test_tabs { css }
import server/scenarios { TestClient }
import ./crew { cold, march, on_duty, spectrograph, wind }
import ./main { play }
import ./people
import ./tonight

const all_night = HoursForm { spans: some([]) }

fn expected_spans(reader: TestClient) -> List<(Int, Text)> {
  expected = reader.send(Server.tonight.plan()).expected
  expected.flat_map(it => clock_spans.as_text(it.condition, it.hours.spans)).sorted()
}

test "expected hours are joined and checked as logged ones are, and go with their tick"
    with scenarios {
  play(() => {
    (olga, ed) = on_duty()
    unseen_untick = Edit.of(all_night, HoursForm { spans: crew.typed_spans(["22:00–23:00"]) })
    expect olga.send(Server.forecasts.set_hours(cold, march(0), unseen_untick)) fails e
      and e.code == "changed_elsewhere"
    crew.forecast(olga, 0, [cold, wind])
    crew.expect_hours(olga, 0, cold, ["23:00–01:00", "22:00–23:00"])
    crew.expect_hours(olga, 0, wind, ["03:00–04:00"])
    expect crew.expect_hours(olga, 0, cold, ["17:59–20:00"]) fails e and e.kind is :invalid
    expect crew.expect_hours(olga, 1, cold, []) fails e and e.message.contains("another night")
    expect crew.expect_hours(ed, 0, cold, []) fails e and e.kind is :forbidden
    crew.forecast(olga, 0, [cold, spectrograph])
    expect expected_spans(ed) == [(cold, "22:00–01:00"), (wind, "03:00–04:00")]

    for is_expected in [false, true] {
      olga.send(Server.forecasts.set_expected(cold, march(0), is_expected))
    }

    expect expected_spans(ed) == [(wind, "03:00–04:00")]
    crew.expect_hours(olga, 0, wind, [])
    expect expected_spans(ed).is_empty()
  })
}

test "of two operators who give hours at once, neither undoes the other" with scenarios {
  play(() => {
    operators = [on_duty().0, people.invited("pia", :operator).0]
    crew.forecast(operators[0], 0, [cold, wind])
    typed: List<(Int, Text)> = [(cold, "20:00–21:00"), (each(cold, wind), "03:00–04:00")]
    replies = simulate(only: [], () => tasks.map_index(2, i => {
      change = Edit.of(all_night, HoursForm { spans: crew.typed_spans([typed[i].1]) })
      operators[i].post_call(Server.forecasts.set_hours(typed[i].0, march(0), change))
    }))

    saved = [0, 1].filter(i => replies[i].status() == 200).map(i => typed[i])
    expect saved.size == (if typed[1].0 == wind { 2 } else { 1 })
    expect expected_spans(operators[0]) == saved
  })
}

test "an operator gives an expected condition its hours, and the rest of the crew reads them"
    with scenarios, test_tabs {
  play(() => {
    (olga, ed) = on_duty()
    tab = olga.open_tab("/")
    for label in ["Deep cold", "High wind", "Set the hours of High wind"] { tab.click(label) }
    clock_spans.add_span(tab, "High wind", 1, "22:15", "07:30")
    tab.click("Save the hours")
    expect tab.texts(css(".span .field-error"))
      == ["Give a time in the night, from 18:00 to 07:00."]
    tab.type("High wind, span 1, to", "01:30")
    tab.click("Save the hours")
    for label in ["Set the hours of High wind", "Remove High wind, span 1", "Cancel"] {
      tab.click(label)
    }

    tab.click("Set the hours of High wind")
    expect tab.value("High wind, span 1, to") == "01:30"

    workshop = ed.open_tab("/")
    expect workshop.texts(css("[aria-label=Hours] li"))
      == ["Deep cold All night", "High wind 22:15–01:30"]
  })
}
