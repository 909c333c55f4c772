// A correction that takes a recurrence out of a night's log.
import test_tabs { css }
import server/scenarios { TestClient }
import ./crew { cold, form, log, march, on_duty, repair, report, wait_until, wind }
import ./faults
import ./log_form
import ./main { play }
import ./night_log
import ./openings { two_nights_proved, two_repairers }
import ./people { invited }
import ./records { Notes }

test "a recurrence is struck out with a reason, and stays on record" with scenarios, test_tabs {
  play(() => {
    team = two_repairers()
    for day in 1..=3 {
      team.work(day, [cold], came_back: if day == 2 { [1] } else { [] }, hour: 6)
    }

    wait_until(4, 12)
    tab = team.omar.open_tab("/nights/2027-03-02/log")
    tab.click("F-1 Dome sticks came back")
    for reason in ["", "   "] {
      tab.type("Reason for striking out", reason)
      tab.click("Save the log")
      expect tab.has_text(css("form"), "Give a reason for striking out a recurrence.")
      expect team.standing(1).0 is :reopened
    }

    tab.type("Reason for striking out", "Ticked the wrong fault")
    tab.click("Save the log")
    expect team.standing(1) == (:closed, 3)
    tab.visit("/faults/1")
    struck = "Struck out: came back on the night of Mar 2, 2027"
    strike = "Struck out by omar · Mar 4, 2027, 12:00 Ticked the wrong fault"
    expect tab.texts(css(".history strong"))[2..] == [struck, "Closed on the night of Mar 3, 2027"]
    expect tab.texts(css(".strike")) == [strike]

    team.olga.send(Server.night_log.add_recurrence(march(2), 1))
    expect team.standing(1).0 is :reopened
    tab.reload()
    expect tab.texts(css(".history strong"))[2..]
      == [struck, "Came back on the night of Mar 2, 2027"]
    expect tab.texts(css(".strike")) == [strike]
  })
}

test "striking a recurrence out gives the earlier nights their credit back"
    with scenarios, test_tabs {
  play(() => {
    team = two_nights_proved()
    tab = team.ed.open_tab("/nights/2027-03-01")
    expect tab.texts(css("[aria-label=Proof] li small")) == ["Night 1 of 3"]

    log(team.olga, 3, [cold], came_back: [1])
    tab.reload()
    expect tab.is_visible("No fault's latest repair is credited with this night.")

    log(team.omar, 3, [cold], reason: "It was the interlock.")
    tab.reload()
    expect tab.texts(css("[aria-label=Proof] li small")) == ["Night 1 of 3"]
    expect team.credited(1) == [1] and team.standing(1) == (:closed, 3)
  })
}

fn reasons(reader: TestClient, number: Int) -> List<Text?> {
  history = reader.send(Server.faults.one(number)).history
  history.filter_map(it => it.strike).map(it => it.reason.map(reason => Text(reason)))
}

test "one reason covers a save's strike-outs, and no later one's" with scenarios {
  play(() => {
    (olga, _) = on_duty()
    for _ in 0..3 { _ = report(olga, "Dome sticks", [cold]) }
    log(olga, 0, [cold], came_back: [1, 2])
    expect log(
      olga,
      0,
      [wind],
      came_back: [2, 3],
      reason: each("", " \n", "\u{a0}\u{200b}"),
    ) fails e and e.message == "Give a reason for striking out a recurrence."
    expect olga.send(Server.log_form.entry(march(0))) == form([cold], came_back: [1, 2])

    longest = Notes.of("ñ".repeat(4_000)) else panic("that fits")
    log(olga, 0, [cold], came_back: [3], reason: longest)
    expect log(olga, 0, [cold]) fails e and e.kind is :invalid
    log(olga, 0, [cold], reason: "Nor that one.")
    expect reasons(olga, 1) == [Text(longest)] and reasons(olga, 2) == [Text(longest)]
    expect reasons(olga, 3) == ["Nor that one."]
  })
}

test "a reason stays on the device with its log, and is refused if it's too long"
    with scenarios, test_tabs {
  set_time_limit(2m)
  play(() => {
    (olga, _) = on_duty()
    log(olga, 0, [cold], came_back: [report(olga, "Dome sticks", [cold])])
    tab = olga.open_tab("/nights/2027-02-28/log")
    expect not tab.is_visible("Reason for striking out")
    tab.click("F-1 Dome sticks came back")
    tab.type("Reason for striking out", "x".repeat(4_001))
    tab.click("Save the log")
    expect tab.has_text(css("form"), "Keep this to 4,000 characters.")

    tab.type("Reason for striking out", "It was the interlock.")
    tab.reload()
    tab.click("Save the log")
    expect reasons(olga, 1) == ["It was the interlock."]
    tab.click("Edit the log")
    expect not tab.is_visible("Reason for striking out")
  })
}

test "each recurrence that's struck out stays where it stood, as it was logged"
    with scenarios, test_tabs {
  play(() => {
    ((olga, ed), (pia, _)) = (on_duty(), invited("pia", :operator))
    dome = report(olga, "Dome sticks", [cold])
    wait_until(2, 8)
    log(olga, 1, [cold], came_back: [dome])
    repair(ed, dome)
    wait_until(2, 9)
    log(pia, 1, [cold], reason: "It was the interlock.")
    wait_until(2, 10)
    log(pia, 1, [cold], came_back: [dome])
    wait_until(2, 11)
    for ticked in [[cold], [wind]] { log(olga, 1, ticked, reason: "Pia was right.") }

    tab = ed.open_tab("/faults/1")
    struck = "Struck out: came back on the night of Mar 1, 2027"
    expect tab.texts(css(".history strong")) == ["Reported", struck, struck, "Repaired"]
    expect tab.texts(css(".history small"))[1..5] == [
      "Logged by olga · Mar 2, 2027, 08:00",
      "Struck out by pia · Mar 2, 2027, 09:00",
      "Logged by pia · Mar 2, 2027, 10:00",
      "Struck out by olga · Mar 2, 2027, 11:00",
    ]
    expect tab.texts(css(".strike p")) == ["It was the interlock.", "Pia was right."]
  })
}
