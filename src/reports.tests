import test_tabs { css }
import server/scenarios
import ./crew { cold, march, on_duty, wind }
import ./faults
import ./main { play }

test "an operator reports a fault, and is told of each mistake" with scenarios, test_tabs {
  play(() => {
    tab = on_duty().0.open_tab("/report")
    expect tab.value("Night it was first seen") == "2027-02-28"
    tab.type("What went wrong", "Dome shutter sticks")
    tab.type("Details", "It stopped half open.")
    tab.click("Report fault")
    expect tab.has_text(css("form"), "Tick at least one condition.")

    for condition in ["High wind", "Deep cold"] { tab.click(condition) }
    tab.type("Night it was first seen", "2027-03-01")
    tab.click("Report fault")
    expect tab.is_visible("That night hasn't begun. Give the date of its evening.")

    tab.type("Night it was first seen", "2027-02-27")
    tab.click("Report fault")
    expect tab.address() == "/faults/1" and tab.texts(css("h1")) == ["Dome shutter sticks"]
    expect tab.texts(css("header .tag")) == ["Deep cold", "High wind"]
    expect tab.is_visible("Needs repair") and tab.is_visible("It stopped half open.")
    expect tab.is_visible("F-1 · first seen on the night of Feb 27, 2027")
    expect tab.is_visible("olga · Mar 1, 2027, 06:00")
  })
}

test "a report's conditions have to be on the list, and count once each" with scenarios {
  play(() => {
    (olga, _) = on_duty()
    expect crew.report(olga, "Dome sticks", [cold, 99]) fails e
      and e.message == "One of those conditions isn't on the list."
    number = crew.report(olga, "Dome sticks", [wind, cold, wind])
    expect olga.send(Server.faults.one(number)).report.conditions == [cold, wind]
  })
}

test "an engineer can't report a fault" with scenarios, test_tabs {
  play(() => {
    (_, ed) = on_duty()
    expect crew.report(ed, "Dome sticks", [cold]) fails e and e.kind is :forbidden
    expect ed.open_tab("/report").has_text(css("h1"), "Only night operators can report a fault")
    expect ed.open_tab("/faults/1").is_visible("There's no fault with that number.")
  })
}
