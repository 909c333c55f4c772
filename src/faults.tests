import test_tabs { css }
import server/scenarios
import ./crew { cold, log, march, on_duty, repair, report, spectrograph, wait_until, wind }
import ./main { play }
import ./people

test "faults are found by their title, their number or a condition" with scenarios, test_tabs {
  play(() => {
    (olga, ed) = on_duty()
    tab = ed.open_tab("/faults")
    expect tab.is_visible("Nothing needs a repair or is awaiting proof.")
    expect not tab.is_visible("Report a fault")

    _ = report(olga, "Dome sticks", [cold, wind])
    _ = report(olga, "Slit jams", [spectrograph])
    tab.reload()
    expect tab.texts(css(".row-link")) == ["Dome sticks", "Slit jams"]
    tab.type("Search", each("jams", "F-2", "spectro"))
    scenarios.wait(1s)
    expect tab.texts(css(".row-link")) == ["Slit jams"]
  })
}

test "each tab counts and lists the faults at its stages" with scenarios, test_tabs {
  play(() => {
    (olga, ed) = on_duty()
    _ = report(olga, "Fan rattles", [cold])
    repair(ed, report(olga, "Dome sticks", [cold]))
    repair(ed, report(olga, "Guider drifts", [wind]))
    repair(ed, report(olga, "Cable snags", [cold]))
    wait_until(4, 12)
    for day in [1, 2] { log(olga, day, [cold]) }
    log(olga, 3, [cold, wind], came_back: [4])

    tab = ed.open_tab("/faults")
    expect tab.texts(css("[role=tab]"))
      == ["Current 3", "To repair 2", "Awaiting proof 1", "Closed 1", "All 4"]
    expect tab.texts(css(".row-link")) == ["Cable snags", "Fan rattles", "Guider drifts"]
    expect tab.texts(css("td .badge")) == ["Reopened", "Needs repair", "Awaiting proof"]
    expect tab.count(css(".moon.lit")) == 1
    tab.click("Closed 1")
    expect tab.texts(css(".row-link")) == ["Dome sticks"] and tab.count(css(".moon.lit")) == 3
  })
}

test "the chart says why each night since the repair did or didn't count"
    with scenarios, test_tabs {
  play(() => {
    (olga, ed) = on_duty()
    repair(ed, report(olga, "Dome sticks", [cold, wind]))
    wait_until(5, 6)
    for day in [0, 1, 4] { log(olga, day, [cold, wind]) }
    log(olga, 2, [cold, spectrograph])

    tab = ed.open_tab("/faults/1")
    expect tab.count(css(".night")) == 3 and tab.count(css(".night .met")) == 5
    expect tab.name_of(css(".night.proof")) == "Mon, Mar 1: proof (780 minutes together)"
    expect tab.name_of(css(".night.no_test")) == "Tue, Mar 2: lacked High wind"
    expect tab.name_of(css(".night.under_way"))
      == "Thu, Mar 4: counts at 07:00 if the fault stays away (720 minutes together)"
    expect tab.is_visible("2 more nights to go") and tab.count(css(".moon.lit")) == 1
    expect tab.is_visible("This starts the count again, and sets aside 1 night of proof.")

    log(olga, 4, [], came_back: [1])
    tab.reload()
    expect tab.name_of(css(".night.came_back")) == "Thu, Mar 4: the fault came back"
    expect tab.is_visible("Mon, Mar 1: quiet, but the repair didn't hold (780 minutes together)")
    expect tab.count(css(".night.proof")) == 0 and tab.count(css(".moon")) == 0
  })
}

test "the screen says from when another save would make a night count, and only if it would"
    with scenarios, test_tabs {
  play(() => {
    (olga, ed) = on_duty()
    lengths: List<records.TestLength> = [30, 81]
    for minutes in lengths {
      repair(ed, report(olga, "Dome sticks", [cold], minutes: minutes))
    }

    spans: List<(Int, Text)> = [(cold, "04:50–05:35"), (cold, "05:40–07:00")]
    wait_until(2, 4)
    log(olga, 1, [cold], spans: spans)
    expect uncounted(ed, 1)
      == ["Mon, Mar 1 not signed off. Saving again from 05:20 on would make the night count"]
    expect uncounted(ed, 2) == ["Mon, Mar 1 80 of 81 minutes together"]

    wait_until(2, 5, minute: 19)
    log(olga, 1, [cold], spans: spans)
    short = "Mon, Mar 1 29 of 30 minutes together"
    expect uncounted(ed, 1) == ["{short}. Saving again from 05:20 on would make the night count"]
    expect uncounted(ed, 2) == ["Mon, Mar 1 29 of 81 minutes together"]
    wait_until(2, 5, minute: 20)
    expect uncounted(ed, 1) == ["{short}. Saving again would make the night count"]

    wait_until(2, 20)
    log(olga, 2, [], came_back: [1])
    expect uncounted(ed, 1) == [short]
  })
}

test "a repairer isn't told that saving again themselves would do" with scenarios, test_tabs {
  play(() => {
    ((olga, _), (fran, _)) = (on_duty(), people.invited("fran", :engineer))
    repair(fran, report(olga, "Dome sticks", [cold]))
    crew.make_operator("fran")
    wait_until(2, 5)
    log(fran, 1, [cold], spans: [(cold, "04:30–06:00")])
    wait_until(2, 7)
    expect uncounted(fran, 1) == [
      "Mon, Mar 1 30 of 60 minutes together. Saving again would make the night count, if someone other than its repairer does it",
    ]
  })
}

// What a fault's screen says of the nights that had its conditions and don't count.
pub fn uncounted(reader: scenarios.TestClient, number: Int) -> List<Text> {
  tab = reader.open_tab("/faults/{number}")
  lines = tab.texts(css(".uncounted li"))
  tab.close()
  lines
}

test "a long wait is cut down to its deciding nights, its puzzling ones and its latest twelve" {
  trials = List.filled_by(30, day => {
    verdict: Verdict = match day {
      2 | 4 | 6 | 8 => :proof
      10 => :came_back
      11 => :not_signed_off
      12 => :signed_by_repairer
      13 => :lacked_then
      14 => :too_short
      else => :no_test
    }

    Trial { date: march(day), verdict, missing: [] }
  })

  expect worth_showing(trials).map(it => it.date)
    == [2, 4, 6, 10, 11, 12, 13, 14].map(march) + march(18).through(march(29))
}

test "a failed repair isn't sorted as the best proved" with scenarios, test_tabs {
  play(() => {
    (olga, ed) = on_duty()
    repair(ed, report(olga, "Dome sticks", [cold]))
    repair(ed, report(olga, "Guider drifts", [wind]))
    wait_until(4, 12)
    log(olga, 1, [wind], came_back: [1])
    for day in [2, 3] { log(olga, day, [cold]) }

    tab = ed.open_tab("/faults")
    for _ in 0..2 { tab.click(css("th button", text: "Proof")) }
    expect tab.texts(css(".row-link")) == ["Guider drifts", "Dome sticks"]
  })
}

test "the Proof column is sorted by the moons that it shows, at every stage"
    with scenarios, test_tabs {
  play(() => {
    // Condition n comes on n nights. Its three faults are unrepaired, repaired and reopened.
    (olga, ed) = on_duty()
    for id in 1..=4 {
      _ = report(olga, "Fan rattles", [id])
      for _ in 0..2 { repair(ed, report(olga, "Dome sticks", [id])) }
    }

    wait_until(6, 12)
    for day in 1..=4 { log(olga, day, [1, 2, 3, 4].filter(id => id >= day)) }
    log(olga, 5, [], came_back: [3, 6, 9, 12])

    tab = ed.open_tab("/faults?show=every")
    tab.click(css("th button", text: "Proof"))
    expect List.filled_by(12, i => tab.count(css("tbody tr:nth-child({i + 1}) .moon.lit")))
      == [0, 0, 0, 0, 0, 0, 0, 0, 1, 2, 3, 3]
  })
}
