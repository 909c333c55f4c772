import test_tabs { css }
import server/scenarios
import ./crew { cold, march, on_duty, wind }
import ./faults
import ./main { play }
import ./openings { three_lengths }
import ./tonight

test "an operator reports a fault, and is told of each mistake" with scenarios, test_tabs {
  play(() => {
    tab = on_duty().0.open_tab("/report")
    expect tab.value("Night it was first seen") == "2027-02-28"
    tab.type("What went wrong", "Dome shutter sticks")
    tab.type("Details", "It stopped half open.")
    tab.click("Report fault")
    expect tab.has_text(css("form"), "Tick at least one condition.")

    for condition in ["High wind", "Deep cold"] { tab.click(condition) }
    tab.type("Night it was first seen", "2027-03-01")
    tab.click("Report fault")
    expect tab.is_visible("That night hasn't begun. Give the date of its evening.")

    tab.type("Night it was first seen", "2027-02-27")
    tab.click("Report fault")
    expect tab.address() == "/faults/1" and tab.texts(css("h1")) == ["Dome shutter sticks"]
    expect tab.texts(css("header .tag")) == ["Deep cold", "High wind"]
    expect tab.is_visible("Needs repair") and tab.is_visible("It stopped half open.")
    expect tab.is_visible("F-1 · first seen on the night of Feb 27, 2027")
    expect tab.is_visible("olga · Mar 1, 2027, 06:00")
  })
}

test "a test length starts at 60, is from 1 to 720, and is amended on the record"
    with scenarios, test_tabs {
  play(() => {
    tab = on_duty().0.open_tab("/report")
    expect tab.value("Test length, in minutes") == "60"
    tab.type("What went wrong", "Dome sticks")
    tab.click("High wind")
    for length in ["0", "721", "1.5", ""] {
      tab.type("Test length, in minutes", length)
      tab.click("Report fault")
      expect tab.address() == "/report" and tab.count(css(".field-error")) == 1
    }

    (length, words) = each(("1", "1 minute"), ("720", "720 minutes"))
    tab.type("Test length, in minutes", length)
    tab.click("Report fault")
    expect tab.is_visible("Test length: {words}")

    tab.click("Amend")
    tab.type("Test length, in minutes", "90")
    tab.click("Save")
    expect tab.is_visible("Test length: 90 minutes")
    expect tab.texts(css(".history p")) == ["Changed the test length from {length} to 90 minutes."]
  })
}

test "the server takes a length from 1 to 720" with scenarios {
  play(() => {
    team = three_lengths()
    typed = Report { title: "Fan rattles", conditions: [cold], minutes: 99 }
    call = team.olga.new_call(Server.reports.add(NewFault { report: typed, first_seen: march(0) }))

    statuses = [0, 721, 1, 720].map(length => {
      var changed = copy call
      changed.body = call.body.replace("99", "{length}")
      changed.send().status()
    })

    expect statuses == [400, 400, 200, 200]
    expect team.olga.send(Server.faults.all()).map(it => it.minutes) == [60, 180, 90, 1, 720]
  })
}

test "a report's conditions have to be on the list, and count once each" with scenarios {
  play(() => {
    (olga, _) = on_duty()
    expect crew.report(olga, "Dome sticks", [cold, 99]) fails e
      and e.message == "One of those conditions isn't on the list."
    number = crew.report(olga, "Dome sticks", [wind, cold, wind])
    expect olga.send(Server.faults.one(number)).report.conditions == [cold, wind]
  })
}

test "an engineer can't report a fault" with scenarios, test_tabs {
  play(() => {
    (_, ed) = on_duty()
    expect crew.report(ed, "Dome sticks", [cold]) fails e and e.kind is :forbidden
    expect ed.open_tab("/report").has_text(css("h1"), "Only night operators can report a fault")
    expect ed.open_tab("/faults/1").is_visible("There's no fault with that number.")
  })
}

test "a report can't be amended by an engineer, or from a screen that's behind" with scenarios {
  play(() => {
    (olga, ed) = on_duty()
    was = olga.send(Server.faults.one(crew.report(olga, "Dome sticks", [cold, wind]))).report
    easing = Server.reports.amend(1, Edit.of(was, Report { ..was, conditions: [wind] }))
    expect ed.send(easing) fails e and e.kind is :forbidden
    _ = olga.send(Server.reports.amend(1, Edit.of(was, Report { ..was, conditions: [cold] })))
    expect olga.send(easing) fails e and e.code == "changed_elsewhere"
  })
}

test "a report that's withdrawn as a mistake needs a repair if it's seen again"
    with scenarios, test_tabs {
  play(() => {
    (olga, ed) = on_duty()
    tab = olga.open_tab("/faults/{crew.report(olga, "Dome sticks", [cold])}")
    expect withdraw_as(ed, 1) fails e and e.kind is :forbidden
    tab.click("Withdraw")
    tab.type("Reason", "It was the interlock.")
    tab.click("Withdraw report")
    expect tab.is_visible("The report was withdrawn") and tab.is_visible("It was the interlock.")
    expect olga.send(Server.tonight.plan()).to_repair.is_empty()
    expect not ed.open_tab("/faults/1").is_visible("Record repair")
    expect crew.repair(ed, 1) fails e and e.message.contains("This fault is withdrawn")
    expect withdraw_as(olga, 1) fails e and e.message.contains("already been withdrawn")

    crew.log(olga, 0, [], came_back: [1])
    expect crew.summary(ed, 1).stage is :open
  })
}

test "a fault that has been repaired or has come back can't be withdrawn"
    with scenarios, test_tabs {
  play(() => {
    (olga, ed) = on_duty()
    dome = crew.report(olga, "Dome sticks", [cold])
    if each(true, false) { crew.repair(ed, dome) } else { crew.log(olga, 0, [], came_back: [dome]) }
    expect not olga.open_tab("/faults/1").is_visible("Withdraw")
    expect withdraw_as(olga, dome) fails e and e.message.contains("only three nights of proof")
  })
}

pub fn withdraw_as(person: scenarios.TestClient, number: Int, duplicate_of: Int? = none) {
  seen = Seen.of(crew.summary(person, number))
  person.send(Server.reports.withdraw(seen, "A mistake.", duplicate_of: duplicate_of))
}
