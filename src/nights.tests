import test_tabs { css }
import server/scenarios { TestClient }
import ./crew { cold, log, on_duty, repair, report, wait_until, wind }
import ./faults
import ./main { play }
import ./night_log
import ./records { Report }
import ./reports { NewFault }
import ./tonight

// The dome is proved by March 1, 3 and 4. The guider has one quiet night, and comes back on
// March 5. Nobody logs March 2 or 6. Returns the engineer.
fn first_week() -> TestClient {
  (olga, ed) = on_duty()
  (dome, guider) = (report(olga, "Dome sticks", [cold]), report(olga, "Guider drifts", [wind]))
  for number in [dome, guider] { repair(ed, number) }
  wait_until(7, 12)
  log(olga, 1, [cold, wind])
  for day in [4, 3] { log(olga, day, [cold]) }
  for _ in 0..2 { log(olga, 5, [wind]) }
  log(olga, 5, [cold], came_back: [guider])
  ed
}

test "the month shows each night's conditions, proofs and recurrences, and the gaps"
    with scenarios, test_tabs {
  play(() => {
    tab = first_week().open_tab("/nights")
    expect tab.texts(css(".row-link"))
      == ["Sat, Mar 6", "Fri, Mar 5", "Thu, Mar 4", "Wed, Mar 3", "Tue, Mar 2", "Mon, Mar 1"]
    expect tab.texts(css("td:nth-child(2)"))
      == ["Not logged", "Deep cold", "Deep cold", "Deep cold", "Not logged", "Deep cold High wind"]
    expect tab.texts(css("td:nth-child(3)")) == ["", "", "F-1", "F-1", "", "F-1"]
    expect tab.texts(css("td:nth-child(4)")) == ["", "F-2", "", "", "", ""]
    expect not tab.is_visible("Later")

    tab.click("Earlier")
    expect tab.is_visible("February 2027") and tab.texts(css(".row-link"))[0] == "Sun, Feb 28"
    tab.click("Later")
    expect tab.is_visible("March 2027")
  })
}

test "a night shows what it proved, and what its log said before" with scenarios, test_tabs {
  play(() => {
    tab = first_week().open_tab("/nights/2027-03-03")
    expect tab.texts(css("[aria-label=Proof] a")) == ["F-1 Dome sticks"]
    expect tab.is_visible("Night 2 of 3") and tab.is_visible("No known fault came back")
    expect tab.count(css(".moon.lit")) == 2 and not tab.is_visible("Under way until 07:00")

    tab.visit("/nights/2027-03-05")
    expect tab.is_visible("Came back: F-2 Guider drifts")
    tab.click("2 earlier versions")  // The unchanged save moved the sign-off.
    expect tab.texts(css("details .tag")) == ["High wind", "High wind"]

    tab.visit("/nights/2027-03-02")
    expect tab.has_text(css("main"), "Nobody has logged this night")
    tab.visit("/nights/2027-03-07")
    expect tab.is_visible("That night hasn't begun.")
  })
}

test "a night's conditions are drawn on one timeline, and an earlier version keeps its hours"
    with scenarios, test_tabs {
  play(() => {
    (olga, _) = on_duty()
    wait_until(2, 5, minute: 42)
    log(olga, 1, [cold, wind], spans: [(wind, "00:30–03:45"), (wind, "18:00–19:18")])
    wait_until(2, 7)
    log(olga, 1, [wind], spans: [(wind, "21:15–07:00")])

    tab = olga.open_tab("/nights/2027-03-01")
    expect tab.texts(css("section .lane")) == ["High wind 21:15–07:00"]
    expect tab.texts(css("section .axis small")) == ["18:00", "21:00", "00:00", "03:00", "07:00"]
    expect tab.attribute(css("section .bar"), "style") == "left: 25%; width: 75%;"
    expect tab.count(css("section .late")) == 0

    tab.click("1 earlier version")
    expect tab.texts(css("details .lane"))
      == ["Deep cold All night", "High wind 18:00–19:18, 00:30–03:45"]
    expect tab.attribute(css("details .bar:nth-child(2)"), "style") == "left: 50%; width: 25%;"
    expect tab.is_visible("The minutes from 05:42 came after the sign-off, and don't count.")
  })
}

test "a night that's under way says that it doesn't count yet" with scenarios, test_tabs {
  play(() => {
    (olga, _) = on_duty()
    log(olga, 0, [cold])
    tab = olga.open_tab("/nights/2027-02-28")
    expect tab.is_visible("Nothing yet. A night counts once it's over.")
  })
}

test "the ends of the calendar can be asked for" with scenarios, test_tabs {
  play(() => {
    tab = on_duty().0.open_tab("/nights?month=9999-12")
    expect tab.is_visible("February 2027")
    tab.visit("/nights?month=0000-01")
    expect tab.is_visible("Later") and not tab.is_visible("Earlier")
    tab.visit("/nights/9999-12-31/log")
    expect tab.has_text(css("h1"), "That night hasn't begun.")
  })
}

test "the first night of the calendar can be logged, and read back after a restart" with scenarios {
  play(() => {
    ((olga, _), first) = (on_duty(), Date { year: 0, month: 1, day: 1 })
    typed = Report { title: "Dome sticks", conditions: [cold] }
    dome = olga.send(Server.reports.add(NewFault { report: typed, first_seen: first }))
    olga.send(Server.night_log.add_recurrence(first, dome))
    scenarios.kill()
    scenarios.start([])
    expect olga.send(Server.nights.one(first)).logged?.came_back.size == 1
    expect olga.send(Server.faults.one(dome)).history.size == 2
    expect olga.send(Server.tonight.plan()).to_sign_off.size == 7
  })
}
