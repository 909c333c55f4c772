import test_tabs { css }
import server/scenarios { TestClient }
import ./crew {
  camera, cold, Crew, dome_open, log, march, on_duty, repair, report, spectrograph, summary,
  wait_until, wind,
}
import ./main { play }
import ./openings { three_lengths }

// It's 17:00 on March 4. Faults 1 to 4 await proof, and only the dome has any, with two nights.
// Fault 5 has no repair, 6 has come back, and nobody has logged February 28 or March 3.
fn before_dusk() -> (TestClient, TestClient) {
  (olga, ed) = on_duty()
  repair(ed, report(olga, "Oil is slow", [cold]))
  repair(ed, report(olga, "Dome sticks", [cold]))
  repair(ed, report(olga, "Slit jams", [cold, spectrograph]))
  repair(ed, report(olga, "Guider drifts", [wind, spectrograph]))
  _ = report(olga, "Fan rattles", [cold])
  repair(ed, report(olga, "Cable snags", [cold]))
  wait_until(4, 17)
  log(olga, 1, [cold])
  log(olga, 2, [cold], came_back: [6])
  repair(ed, 1)
  (olga, ed)
}

fn prospects(reader: TestClient) -> List<(Int, Prospect)> {
  reader.send(Server.tonight.plan()).waiting.map(it => (it.fault.number, it.prospect))
}

test "the plan says what tonight could do for each waiting repair" with scenarios {
  play(() => {
    (olga, ed) = before_dusk()
    crew.forecast(olga, 4, [cold])
    expect prospects(ed) == [(2, :closes), (1, :tests), (3, :within_reach), (4, :needs_weather)]

    wait_until(4, 19)
    repair(ed, 1)
    expect prospects(ed)[1] == (1, :too_soon)
  })
}

test "what's expected proves nothing, and lasts only until dawn" with scenarios {
  play(() => {
    (olga, ed) = before_dusk()
    crew.forecast(olga, 4, [cold])
    wait_until(5, 6)
    expect ed.send(Server.tonight.plan()).expected.map(it => it.condition) == [cold]
    wait_until(5, 7)
    expect ed.send(Server.tonight.plan()).expected.is_empty() and summary(ed, 2).proofs == 2
    expect crew.forecast(olga, each(4, 6), [wind]) fails e and e.message.contains("another night")
    expect crew.forecast(ed, 5, [wind]) fails e and e.kind is :forbidden
  })
}

test "the crew is reminded of a week's missing logs, but not of tonight's" with scenarios {
  play(() => {
    (olga, _) = before_dusk()
    expect olga.send(Server.tonight.plan()).to_sign_off == [march(0), march(3)]
    wait_until(8, 20)
    expect olga.send(Server.tonight.plan()).to_sign_off == [3, 4, 5, 6, 7].map(march)
  })
}

// ## Through the page

test "an operator ticks what's expected, and the whole crew sees what it could prove"
    with scenarios, test_tabs {
  play(() => {
    (olga, ed) = before_dusk()
    (tab, workshop) = (olga.open_tab("/"), ed.open_tab("/"))
    expect tab.texts(css("h1")) == ["What will tonight bring?"]
    expect tab.texts(css(".reminder a")) == ["Sun, Feb 28", "Wed, Mar 3"]

    tab.click("Deep cold")
    expect tab.texts(css("h1")) == ["Tonight could test 2 repairs and close 1 of their faults"]
    expect tab.texts(css("#testable a")) == ["Dome sticks", "Oil is slow"]
    expect tab.texts(css("#testable .advice"))
      == ["A quiet night closes it", "Would be night 1 of 3"]
    expect tab.count(css("#testable .moon.lit")) == 2
    expect tab.texts(css("#within-reach .advice")) == ["Add Spectrograph"]
    expect tab.texts(css("#later .advice")) == ["Needs High wind"]
    expect tab.texts(css("#to-repair a")) == ["Cable snags", "Fan rattles"]

    tab.click("Spectrograph")
    expect scenarios.becomes_true(
      15s,
      () => workshop.is_visible("Tonight could test 3 repairs and close 1 of their faults"),
    )
    expect workshop.is_checked("Spectrograph") and workshop.is_disabled("Spectrograph")

    tab.click("Deep cold")
    expect tab.texts(css("h1")) == ["Tonight won't test any repair as planned"]
  })
}

// What the plan says of each waiting repair in one of its groups.
pub fn outcomes(reader: TestClient, group: Str) -> List<Text> {
  tab = reader.open_tab("/")
  lines = tab.texts(css("#{group} .outcome"))
  tab.close()
  lines
}

test "the plan says when, and expected hours prove nothing" with scenarios, test_tabs {
  play(() => {
    team = three_lengths()
    wait_until(1, 16)
    crew.forecast(team.olga, 1, [cold, wind, camera, dome_open])
    crew.expect_hours(team.olga, 1, cold, ["22:00–00:00", "02:00–04:00"])
    crew.expect_hours(team.olga, 1, wind, ["03:00–03:45"])
    crew.expect_hours(team.olga, 1, camera, ["18:00–23:00"])
    expect outcomes(team.ed, "later") == [
      "Its weather gives 45 of 60 minutes together",
      "Its weather gives 120 of 180 minutes together",
    ]
    expect outcomes(team.ed, "within-reach")
      == ["Extend Infrared camera in 22:00–00:00, for at least 90 minutes together"]

    crew.expect_hours(team.olga, 1, camera, ["18:00–23:30"])
    expect outcomes(team.ed, "testable") == ["Would be night 1 of 3 Tested in 22:00–23:30"]

    wait_until(2, 7)
    for number in 1..=3 { expect team.standing(number) == (:waiting, 0) }
  })
}

test "a fault with no weather has the whole night, and only what's in the way is asked for"
    with scenarios, test_tabs {
  play(() => {
    (olga, ed) = on_duty()
    repair(ed, report(olga, "Slit jams", [spectrograph, camera, dome_open]))
    wait_until(2, 6)  // The plan still considers the hours that have passed.
    crew.forecast(olga, 1, [dome_open])
    crew.expect_hours(olga, 1, dome_open, ["20:00–06:00"])
    when = "in 18:00–07:00, for at least 60 minutes together"
    expect outcomes(ed, "within-reach") == ["Add Spectrograph and Infrared camera {when}"]

    crew.forecast(olga, 1, [camera])
    crew.expect_hours(olga, 1, camera, ["21:00–21:59"])
    expect outcomes(ed, "within-reach") == ["Add Spectrograph, and extend Infrared camera {when}"]

    crew.forecast(olga, 1, [spectrograph])
    crew.expect_hours(olga, 1, camera, ["18:00–20:59"])
    expect outcomes(ed, "within-reach") == ["Extend Dome open {when}"]
  })
}

test "the headline doesn't count one fault twice" with scenarios, test_tabs {
  play(() => {
    (olga, ed) = on_duty()
    for id in [cold, wind] { repair(ed, report(olga, "Dome sticks", [id])) }
    wait_until(3, 12)
    for day in [1, 2] { log(olga, day, [cold, wind]) }
    tab = olga.open_tab("/")
    tab.click("Deep cold")
    expect tab.texts(css("h1")) == ["Tonight could test 1 repair and close its fault"]
    tab.click("High wind")
    expect tab.texts(css("h1")) == ["Tonight could test 2 repairs and close their faults"]

    // A phone shows them in this order.
    expect tab.texts(css("h2")) == ["Tonight can test these", "Expected tonight"]
  })
}

test "a screen that's left open moves on to the next night at dawn" with scenarios, test_tabs {
  play(() => {
    tab = on_duty().0.open_tab("/")
    expect tab.is_visible("Night of Sunday, February 28, 2027") and tab.is_visible("Log tonight")
    expect tab.is_visible("No repair is awaiting proof") and tab.count(css(".reminder")) == 0
    scenarios.wait(62m)
    expect tab.is_visible("Night of Monday, March 1, 2027") and not tab.is_visible("Log tonight")
  })
}

test "a night that has only had “It came back” is still asked for" with scenarios, test_tabs {
  play(() => {
    (olga, ed) = on_duty()
    for title in ["Dome sticks", "Oil is slow"] { repair(ed, report(olga, title, [cold])) }
    wait_until(2, 8)
    log(olga, 0, [])
    tab = olga.open_tab("/faults/1")
    for label in ["It came back", "Log it", "Cancel", "Tonight"] { tab.click(label) }
    expect tab.texts(css(".reminder a")) == ["Mon, Mar 1"]
    tab.click("Oil is slow")
    expect tab.name_of(css(".night")) == "Mon, Mar 1: its conditions aren't logged yet"
    for address in ["/nights", "/nights/2027-03-01"] {
      tab.visit(address)
      expect tab.is_visible("Conditions not logged")
        and not tab.is_visible("None of the conditions")
    }

    // Saving the form as it stands does say that the night had none of them.
    for label in ["Edit the log", "Save the log"] { tab.click(label) }
    expect tab.is_visible("None of the conditions") and tab.is_visible("Came back: F-1 Dome sticks")
    expect olga.send(Server.tonight.plan()).to_sign_off.is_empty()
  })
}
