// The owner's own cases of evidence that mustn't close a fault.
import test_tabs { css }
import server/scenarios
import ./crew { amend, cold, Crew, log, make_operator, march, summary, wait_until, wind }
import ./faults { uncounted }
import ./main { play }
import ./night_log
import ./openings { two_repairers }

test "case 3: a repairer's sign-off proves every repair but their own" with scenarios, test_tabs {
  play(() => {
    team = two_repairers()
    wait_until(4, 12)
    make_operator("ed")
    for day in 1..=3 { log(team.ed, day, [cold]) }
    expect team.standing(2) == (:closed, 3) and team.standing(1) == (:waiting, 0)
    expect uncounted(team.olga, 1) == [
      "Mon, Mar 1 Tue, Mar 2 Wed, Mar 3 signed off by its repairer, and not by another operator",
    ]
    expect team.credited(2) == [2]

    team.olga.send(Server.night_log.add_recurrence(march(1), 2))
    expect team.standing(1) == (:waiting, 0)
    log(team.olga, 2, [cold])
    expect team.standing(1) == (:waiting, 1) and team.credited(2) == [1]
  })
}

test "case 4: a repairer can neither strike out a recurrence nor take a condition off"
    with scenarios, test_tabs {
  play(() => {
    team = two_repairers()
    team.work(1, [cold], came_back: [1], hour: 6)
    wait_until(2, 12)
    make_operator("ed")
    tab = team.ed.open_tab("/nights/2027-03-01/log")
    tab.click("F-1 Dome sticks came back")
    tab.type("Reason for striking out", "It was the interlock.")
    tab.type("Notes", "A quiet night.")
    tab.click("Save the log")
    expect tab.has_text(
      css("form"),
      "You recorded F-1's latest repair, so another operator must strike out its recurrence.",
    )
    expect team.olga.send(Server.night_log.entry(march(1))).notes == ""
    expect team.standing(1).0 is :reopened

    tab.visit("/faults/3/amend")
    tab.type("What went wrong", "Guider wanders")
    for label in ["Deep cold", "Save"] { tab.click(label) }
    expect tab.has_text(
      css("form"),
      "You recorded F-3's latest repair, so another operator must take a condition off it.",
    )
    expect summary(team.olga, 3).title == "Guider drifts"

    for label in ["Deep cold", "Save"] { tab.click(label) }
    expect summary(team.olga, 3).title == "Guider wanders"
      and summary(team.olga, 3).conditions.size == 2
  })
}

fn one_cold_night_of_three() -> Crew {
  team = two_repairers()
  team.work(1, [cold, wind], hour: 6)
  for day in [2, 3] { team.work(day, [wind], hour: 6) }
  team
}

test "case 5: a condition that's taken off is still needed by the nights before"
    with scenarios, test_tabs {
  play(() => {
    team = one_cold_night_of_three()
    wait_until(4, 12)
    tab = team.olga.open_tab("/faults/3/amend")
    expect tab.has_text(css("form"), "Taking a condition off works only forwards.")
    for label in ["Deep cold", "Save"] { tab.click(label) }
    tab.close()
    expect team.standing(3) == (:waiting, 1) and team.credited(2).is_empty()
    expect uncounted(team.olga, 3)
      == ["Tue, Mar 2 Wed, Mar 3 lacked Deep cold, which it needed then"]

    for day in [4, 5] { team.work(day, [wind], hour: 6) }
    expect team.standing(3) == (:waiting, 2)
    wait_until(6, 7)
    expect team.standing(3) == (:closed, 3)
    expect team.olga.send(Server.faults.one(3)).history.last()?.what == :closed(march(5))
  })
}

test "case 6: at 18:00 it's too late to take a condition off for that night"
    with scenarios, test_tabs {
  play(() => {
    team = one_cold_night_of_three()
    wait_until(4, 18)
    crew.forecast(team.olga, 4, [wind])
    amend(team.olga, 3, [wind])
    tab = team.olga.open_tab("/")
    expect tab.texts(css("#later a")).last() == "Guider drifts"
    expect tab.texts(css("#later .advice")).last() == "Needs Deep cold"
    tab.close()

    for day in [4, 5] { team.work(day, [wind], hour: 6) }
    wait_until(6, 7)
    expect team.standing(3) == (:waiting, 2)
    expect team.credited(4).is_empty() and team.credited(5) == [3]
  })
}

test "case 7: a condition that's added by mistake can be taken off again" with scenarios {
  play(() => {
    team = two_repairers()
    for day in 1..=3 { team.work(day, [cold], hour: 6) }
    wait_until(4, 10)
    expect team.standing(1) == (:closed, 3)
    amend(team.olga, 1, [cold, wind])
    expect team.standing(1) == (:waiting, 0)
    wait_until(4, 11)
    amend(team.olga, 1, [cold])
    expect team.standing(1) == (:closed, 3)
  })
}

test "case 8: a recurrence is struck out with a reason, and stays on record"
    with scenarios, test_tabs {
  play(() => {
    team = two_repairers()
    for day in 1..=3 {
      team.work(day, [cold], came_back: if day == 2 { [1] } else { [] }, hour: 6)
    }

    wait_until(4, 12)
    tab = team.omar.open_tab("/nights/2027-03-02/log")
    tab.click("F-1 Dome sticks came back")
    for reason in ["", "   "] {
      tab.type("Reason for striking out", reason)
      tab.click("Save the log")
      expect tab.has_text(css("form"), "Give a reason for striking out a recurrence.")
      expect team.standing(1).0 is :reopened
    }

    tab.type("Reason for striking out", "Ticked the wrong fault")
    tab.click("Save the log")
    expect team.standing(1) == (:closed, 3)
    tab.visit("/faults/1")
    struck = "Struck out: came back on the night of Mar 2, 2027"
    strike = "Struck out by omar · Mar 4, 2027, 12:00 Ticked the wrong fault"
    expect tab.texts(css(".history strong"))[2..] == [struck, "Closed on the night of Mar 3, 2027"]
    expect tab.texts(css(".strike")) == [strike]

    team.olga.send(Server.night_log.add_recurrence(march(2), 1))
    expect team.standing(1).0 is :reopened
    tab.reload()
    expect tab.texts(css(".history strong"))[2..]
      == [struck, "Came back on the night of Mar 2, 2027"]
    expect tab.texts(css(".strike")) == [strike]
  })
}
