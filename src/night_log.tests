import tasks
import test_tabs { css, role }
import server/scenarios
import ./account { signed_in }
import ./crew { cold, form, log, march, on_duty, repair, report, summary, wait_until, wind }
import ./log_form
import ./main { play }
import ./nights
import ./openings { two_nights_proved }
import ./people { invited }

test "three testing nights close a fault, and a recurrence reopens it" with scenarios {
  play(() => {
    (olga, ed) = on_duty()
    dome = report(olga, "Dome sticks", [cold, wind])
    wait_until(2, 12)
    repair(ed, dome)
    wait_until(8, 12)

    // March 1 is logged after the repair, but came before it.
    for day in [1, 2, 4] { log(olga, day, [cold, wind]) }
    log(olga, 3, [cold])
    expect summary(ed, dome).proofs == 2 and summary(ed, dome).stage is :waiting
    log(olga, 5, [cold, wind])
    expect summary(ed, dome).stage is :closed
    expect repair(ed, dome) fails e and e.message.contains("This fault is closed")

    log(olga, 7, [], came_back: [dome])
    expect summary(ed, dome).stage is :reopened
    repair(ed, dome)
    expect summary(ed, dome).proofs == 0 and summary(ed, dome).stage is :waiting
  })
}

test "a night counts once however often it's saved, and follows its corrections" with scenarios {
  play(() => {
    (olga, ed) = on_duty()
    dome = report(olga, "Dome sticks", [cold])
    repair(ed, dome)
    wait_until(1, 23)
    log(olga, 1, [cold])
    expect summary(ed, dome).proofs == 0
    wait_until(2, 7)
    for _ in 0..3 { log(olga, 1, [cold, wind, cold]) }
    expect summary(ed, dome).proofs == 1

    log(olga, 1, [cold], came_back: [dome])
    expect summary(ed, dome).stage is :reopened
    log(olga, 1, [wind], reason: "It was the interlock.")
    expect summary(ed, dome).proofs == 0 and summary(ed, dome).stage is :waiting
  })
}

test "a fault that came back tonight is repaired in the morning" with scenarios {
  play(() => {
    (olga, ed) = on_duty()
    dome = report(olga, "Dome sticks", [cold])
    wait_until(2, 3)
    log(olga, 1, [cold], came_back: [dome])
    expect repair(ed, dome) fails e and e.message.contains("Record the repair after 07:00")
    wait_until(2, 7)
    repair(ed, dome)
    expect summary(ed, dome).stage is :waiting
  })
}

test "a recurrence by day can't be logged, and later counts against the repair that followed it"
    with scenarios {
  play(() => {
    (olga, ed) = on_duty()
    repair(ed, report(olga, "Dome sticks", [cold]))
    wait_until(2, 10)
    expect log(olga, 2, [], came_back: [1]) fails e and e.message.contains("hasn't begun")
    repair(ed, 1)
    wait_until(2, 18)
    log(olga, 2, [], came_back: [1])
    expect summary(ed, 1).stage is :reopened
  })
}

test "nobody but an operator can log a night or correct one" with scenarios {
  play(() => {
    ((olga, _), (other, _)) = (on_duty(), invited("zed", each(:engineer, :admin, :viewer)))
    if each(false, true) { log(olga, 0, []) }
    saving = Server.night_log.save(march(0), Edit.of(form([]), form([cold])))
    recurring = Server.night_log.add_recurrence(march(0), report(olga, "Dome sticks", [cold]))
    expect other.send(recurring) fails e and e.kind is :forbidden
    expect other.send(saving) fails e
      and e.message == "Only night operators can write the night log."
  })
}

test "a log is refused if it couldn't be true" with scenarios {
  play(() => {
    (olga, _) = on_duty()
    dome = report(olga, "Dome sticks", [cold])
    for date in [march(1), Date { year: 9999, month: 12, day: 31 }] {
      expect olga.send(Server.night_log.save(date, Edit.of(form([]), form([])))) fails e
        and e.message.contains("That night hasn't begun.")
    }

    expect log(olga, 0, [99]) fails e and e.message.contains("isn't on the list")
    expect log(olga, 0, [], came_back: [99]) fails e and e.message.contains("no fault with that")
    expect log(olga, -1, [], came_back: [dome]) fails e
      and e.message.contains("F-1 wasn't seen until")
  })
}

test "two recurrences that are added at the same moment are both kept" with scenarios {
  play(() => {
    operators = [on_duty().0, invited("pia", :operator).0]
    for title in ["Dome sticks", "Oil is slow"] { _ = report(operators[0], title, [cold]) }
    _ = simulate(only: [], () => {
      tasks.map_index(
        2,
        i => operators[i].post_call(Server.night_log.add_recurrence(march(0), i + 1)),
      )
    })

    expect operators[0].send(Server.log_form.entry(march(0))).came_back == [1, 2]
  })
}

test "a correction is saved once, even if the server crashes or its disk fails" with scenarios {
  set_time_limit(2m)
  play(() => {
    (olga, _) = on_duty()
    log(olga, 0, [cold])
    same_call = olga.with_header("idempotency-key", "correction")
    (was, corrected) = (form([cold]), form([wind]))
    correcting = Server.night_log.save(march(0), Edit.of(was, corrected))
    _ = simulate(() => same_call.post_call(correcting))
    _ = same_call.send(correcting)
    expect olga.send(Server.log_form.entry(march(0))) == corrected
    expect olga.send(Server.nights.earlier_versions(march(0))).size == 1
  })
}

// ## Through the page

test "an operator who is made an engineer can't save a log that they had open"
    with scenarios, test_tabs {
  play(() => {
    ((olga, _), (pia, pia_id)) = (on_duty(), invited("pia", :operator))
    (admin, tab) = (signed_in("admin"), pia.open_tab("/nights/2027-02-28/log"))
    tab.click("Deep cold")
    tab.set_network(:late_request(5s))
    tab.click("Save the log")
    admin.send(Server.people.set_role(pia_id, :engineer))
    scenarios.wait(20s)
    expect tab.has_text(css("body"), "Only night operators can write the night log.")
    expect olga.send(Server.nights.one(march(0))).logged is none
  })
}

test "an operator logs a night, and later adds a fault that came back" with scenarios, test_tabs {
  play(() => {
    (olga, ed) = on_duty()
    (dome, _) = (report(olga, "Dome sticks", [cold]), report(olga, "Guider drifts", [wind]))
    repair(ed, dome)
    wait_until(2, 8)
    tab = olga.open_tab("/nights/2027-03-01")
    tab.click("Log this night")
    tab.click("Deep cold")
    tab.type("Notes", "Minus six at dawn.")
    tab.click("Save the log")
    expect tab.is_visible("Night 1 of 3") and tab.is_visible("Minus six at dawn.")

    tab.click("Edit the log")
    expect tab.is_checked("Deep cold")
    tab.click("F-1 Dome sticks came back")
    tab.type("Any other known fault", "guider")
    tab.click(role(:option, "F-2 Guider drifts"))
    tab.click("Save the log")
    expect tab.texts(css("[aria-label='The log'] a")) == ["F-1 Dome sticks", "F-2 Guider drifts"]
    expect not tab.is_visible("Night 1 of 3") and summary(ed, dome).stage is :reopened

    tab.click("Edit the log")
    tab.click("F-1 Dome sticks came back")
    tab.type("Reason for striking out", "It was the interlock.")
    tab.click("Save the log")
    expect tab.texts(css("[aria-label='The log'] a")) == ["F-2 Guider drifts"]
  })
}

test "an operator can't unknowingly save over a colleague's recurrence" with scenarios, test_tabs {
  play(() => {
    ((olga, ed), (pia, _)) = (on_duty(), invited("pia", :operator))
    dome = report(olga, "Dome sticks", [cold])
    repair(ed, dome)
    wait_until(2, 8)
    tab = olga.open_tab("/nights/2027-03-01/log")
    tab.click("Deep cold")
    log(pia, 1, [], came_back: [dome])
    tab.click("Save the log")
    expect tab.address() == "/nights/2027-03-01/log" and tab.is_checked("F-1 Dome sticks came back")
    tab.click("Save the log")
    expect olga.send(Server.log_form.entry(march(1))) == form([cold], came_back: [dome])

    stale = Edit.of(form([]), form([cold]))
    expect pia.send(Server.night_log.save(march(1), stale)) fails e
      and e.code == "changed_elsewhere"
  })
}

test "an engineer isn't offered the log's form" with scenarios, test_tabs {
  play(() => {
    tab = on_duty().1.open_tab("/nights/2027-02-28")
    expect not tab.is_visible("Log this night")
    tab.visit("/nights/2027-02-28/log")
    expect tab.is_visible("Only night operators can write the night log.")
  })
}

test "a closed fault is reopened from its own screen, and the rest of the log stays"
    with scenarios, test_tabs {
  play(() => {
    (olga, ed) = on_duty()
    repair(ed, report(olga, "Dome sticks", [cold]))
    guider = report(olga, "Guider drifts", [wind])
    wait_until(5, 2)
    for day in 1..=4 { log(olga, day, [cold], came_back: [guider]) }

    tab = olga.open_tab("/faults/1")
    expect tab.is_visible("The repair is proved")
    tab.click("It came back")
    tab.click("Log it")
    tab.click("Save the log")
    expect olga.send(Server.log_form.entry(march(4))) == form([cold], came_back: [1, guider])
    tab.click("F-1 Dome sticks")
    expect tab.is_visible("The repair didn't hold")
  })
}

test "a night that has only had “It came back” proves nothing until its form is saved"
    with scenarios, test_tabs {
  play(() => {
    team = two_nights_proved()
    pressing = team.omar.open_tab("/faults/{report(team.olga, "Guider drifts", [wind])}")
    for label in ["It came back", "Log it", "Cancel"] { pressing.click(label) }
    expect pressing.is_visible("Conditions not logged") and pressing.is_visible("Not signed off")
    expect team.chart(1) == ["780", "780", "–"]
    pressing.close()

    tab = team.olga.open_tab("/nights/2027-03-03/log")
    expect tab.is_checked("F-2 Guider drifts came back")
    for label in ["Deep cold", "Save the log"] { tab.click(label) }
    expect team.standing(1) == (:closed, 3) and tab.is_visible("1 earlier version")
    expect team.history(2).filter(it => it.what is :came_back(_)).map(it => it.by.name) == ["omar"]
  })
}

test "an operator is told when a recurrence is from before the latest repair"
    with scenarios, test_tabs {
  play(() => {
    (olga, ed) = on_duty()
    dome = report(olga, "Dome sticks", [cold])
    hour = each(6, 11)
    wait_until(2, hour)
    repair(ed, dome)
    wait_until(2, 15)

    tab = olga.open_tab("/nights/2027-03-01/log")
    tab.click("F-1 Dome sticks came back")
    expect tab.has_text(css("form"), "this won't reopen it") == (hour == 11)
    tab.click("Cancel")
    tab.visit("/faults/1")
    tab.click("It came back")
    expect tab.has_text(css("dialog"), "this won't reopen it") == (hour == 11)
    tab.click("Log it")
    expect (summary(ed, dome).stage is :waiting) == (hour == 11)
  })
}

test "two operators each log a recurrence, and the second is shown the first's"
    with scenarios, test_tabs {
  play(() => {
    ((olga, ed), (pia, _)) = (on_duty(), invited("pia", :operator))
    for title in ["Dome sticks", "Oil is slow"] { repair(ed, report(olga, title, [cold])) }
    wait_until(2, 3)
    tab = olga.open_tab("/nights/2027-03-01/log")
    tab.click("F-1 Dome sticks came back")
    tab.type("Notes", "It stuck twice.")
    log(pia, 1, [], came_back: [2])
    tab.click("Save the log")
    expect tab.has_text(css("form"), "The saved log says that F-2 came back.")

    tab.click("Keep mine")
    tab.click("F-2 Oil is slow came back")
    tab.click("Save the log")
    expect olga.send(Server.log_form.entry(march(1))).came_back == [1, 2]
  })
}

test "a half-written log is still there after a look at the plan" with scenarios, test_tabs {
  play(() => {
    (olga, ed) = on_duty()
    repair(ed, report(olga, "Dome sticks", [cold]))
    tab = olga.open_tab("/nights/2027-02-28/log")
    for label in ["Deep cold", "F-1 Dome sticks came back"] { tab.click(label) }
    for label in ["Tonight", "Log tonight", "Save the log"] { tab.click(label) }
    expect olga.send(Server.log_form.entry(march(0))) == form([cold], came_back: [1])
  })
}

test "a half-written log doesn't undo a recurrence that was logged meanwhile"
    with scenarios, test_tabs {
  play(() => {
    (olga, ed) = on_duty()
    for title in ["Dome sticks", "Oil is slow"] { repair(ed, report(olga, title, [cold])) }
    tab = olga.open_tab("/nights/2027-02-28/log")
    tab.click(each("Deep cold", "F-1 Dome sticks came back"))
    for label in ["Tonight", "Oil is slow", "It came back", "Log it", "Save the log"] {
      tab.click(label)
    }

    expect olga.send(Server.log_form.entry(march(0))).came_back.has(2)
  })
}
