// Whoever recorded a fault's latest repair can't vouch for it or make it easier to prove, even once
// they're an operator.
import test_tabs { css }
import server/scenarios
import ./crew {
  amend, cold, log, make_operator, march, on_duty, repair, report, set_length, spectrograph,
  summary, wait_until, wind,
}
import ./faults { uncounted }
import ./log_form
import ./main { play }
import ./night_log
import ./openings { three_lengths, two_repairers }
import ./people { invited }

test "a repairer's sign-off proves every repair but their own" with scenarios, test_tabs {
  play(() => {
    team = two_repairers()
    wait_until(4, 12)
    make_operator("ed")
    for day in 1..=3 { log(team.ed, day, [cold]) }
    expect team.standing(2) == (:closed, 3) and team.standing(1) == (:waiting, 0)
    expect uncounted(team.olga, 1) == [
      "Mon, Mar 1 Tue, Mar 2 Wed, Mar 3 signed off by its repairer, and not by another operator",
    ]
    expect team.credited(2) == [2]

    team.olga.send(Server.night_log.add_recurrence(march(1), 2))
    expect team.standing(1) == (:waiting, 0)
    log(team.olga, 2, [cold])
    expect team.standing(1) == (:waiting, 1) and team.credited(2) == [1]
  })
}

test "a repairer can neither strike out a recurrence nor take a condition off"
    with scenarios, test_tabs {
  play(() => {
    team = two_repairers()
    team.work(1, [cold], came_back: [1], hour: 6)
    wait_until(2, 12)
    make_operator("ed")
    tab = team.ed.open_tab("/nights/2027-03-01/log")
    tab.click("F-1 Dome sticks came back")
    tab.type("Reason for striking out", "It was the interlock.")
    tab.type("Notes", "A quiet night.")
    tab.click("Save the log")
    expect tab.has_text(
      css("form"),
      "You recorded F-1's latest repair, so another operator must strike out its recurrence.",
    )
    expect team.olga.send(Server.log_form.entry(march(1))).notes == ""
    expect team.standing(1).0 is :reopened

    tab.visit("/faults/3/amend")
    tab.type("What went wrong", "Guider wanders")
    for label in ["Deep cold", "Save"] { tab.click(label) }
    expect tab.has_text(
      css("form"),
      "You recorded F-3's latest repair, so another operator must take a condition off it.",
    )
    expect summary(team.olga, 3).title == "Guider drifts"

    for label in ["Deep cold", "Save"] { tab.click(label) }
    expect summary(team.olga, 3).title == "Guider wanders"
      and summary(team.olga, 3).conditions.size == 2
  })
}

test "a repairer can lengthen their repair's test, but not shorten it" with scenarios {
  play(() => {
    team = three_lengths()
    make_operator("ed")
    expect set_length(team.ed, 3, 89) fails e
      and e.message
        == "You recorded F-3's latest repair, so another operator must shorten its test."
    set_length(team.ed, 3, 91)
    expect summary(team.ed, 3).minutes == 91
  })
}

test "a former engineer can neither strike out a recurrence nor prove their own repair"
    with scenarios {
  play(() => {
    ((olga, _), (fran, _)) = (on_duty(), invited("fran", :engineer))
    repair(fran, report(olga, "Dome sticks", [cold]))
    wait_until(4, 12)
    log(olga, 1, [cold], came_back: [1])
    make_operator("fran")
    expect log(fran, 1, [cold], reason: "It was the interlock.") fails e
      and e.message.contains("another operator must")
    log(olga, 1, [cold], reason: "It was the interlock.")
    for day in 1..=3 { log(fran, day, [cold]) }
    expect olga.send(Server.faults.one(1)).history.map(it => it.what)
        == [:reported, :repaired, :struck_out(march(1))]
      and summary(olga, 1).proofs == 0
  })
}

test "only the latest repairer is held back, and only on that fault" with scenarios {
  play(() => {
    ((olga, ed), (fran, _)) = (on_duty(), invited("fran", :engineer))
    for _ in 0..2 { repair(fran, report(olga, "Dome sticks", [cold, wind])) }
    repair(ed, 2)
    log(olga, 0, [], came_back: [1, 2])
    make_operator("fran")

    // Asking her for a reason first would be a waste of her time.
    expect log(fran, 0, []) fails e and e.message.contains("F-1's latest repair")
    expect amend(fran, 1, [wind, spectrograph]) fails e and e.message.contains("another operator")
    log(fran, 0, [cold], came_back: [1], reason: "It was the interlock.")
    amend(fran, 1, [cold, wind, spectrograph])
    amend(fran, 2, [wind])
    expect summary(olga, 1).stage is :reopened and summary(olga, 2).stage is :waiting
  })
}
