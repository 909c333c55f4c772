// Who signs a night off and when, and which of its minutes that vouches for.
import calls { Edit }
import tasks
import test_tabs { css }
import time { Date }
import server/scenarios { TestClient }
import ./calendar
import ./crew {
  cold, Crew, form, log, march, on_duty, repair, report, summary, versions, wait_until,
}
import ./faults { uncounted }
import ./log_form
import ./main { play }
import ./night_log
import ./nights
import ./openings { three_lengths, two_repairers }
import ./people { invited }
import ./tonight

fn signers(reader: TestClient, day: Int) -> List<Text?> {
  versions(reader, day).map(it => it.signed_off?.name)
}

test "a night is signed off by whoever last saved its form, from 05:00 on" with scenarios {
  play(() => {
    ((olga, _), (pia, _)) = (on_duty(), invited("pia", :operator))
    dome = report(olga, "Dome sticks", [cold])
    wait_until(2, 4, minute: 59)
    for operator in [olga, pia] { log(operator, 1, [cold]) }
    expect signers(olga, 1) == [none]

    wait_until(2, 5)
    for operator in [olga, olga, pia] { log(operator, 1, [cold]) }
    olga.send(Server.night_log.add_recurrence(march(1), dome))
    expect signers(olga, 1) == [none, "olga", "olga", "pia", "pia"]

    olga.send(Server.night_log.add_recurrence(march(0), dome))
    expect signers(olga, 0) == [none]
  })
}

test "saving again moves the sign-off, and “It came back” doesn't" with scenarios {
  play(() => {
    (olga, _) = on_duty()
    dome = report(olga, "Dome sticks", [cold])
    for minute in [10, 20] {
      wait_until(1, 6, minute: minute)
      log(olga, 0, [cold])
    }

    wait_until(1, 6, minute: 30)
    olga.send(Server.night_log.add_recurrence(march(0), dome))
    at = olga.send(Server.nights.one(march(0))).logged?.signed_off?.at else panic("it's signed off")
    expect at.round_down(1m) == calendar.ends(march(0)) - 40m
  })
}

test "of a sign-off and a recurrence at the same moment, neither is lost unnoticed" with scenarios {
  play(() => {
    ((olga, _), (pia, _)) = (on_duty(), invited("pia", :operator))
    dome = report(olga, "Dome sticks", [cold])
    replies = simulate(only: [], () => tasks.map_index(2, i => {
      if i == 0 {
        return pia.post_call(Server.night_log.add_recurrence(march(0), dome))
      }

      olga.post_call(Server.night_log.save(march(0), Edit.of(form([]), form([cold]))))
    }))

    expect olga.send(Server.log_form.entry(march(0))).came_back == [dome]
    if replies[1].status() == 200 {
      expect signers(olga, 0) == ["olga", "olga"]
    } else {
      expect replies[1].contains("changed_elsewhere") and signers(olga, 0) == [none]
    }
  })
}

// ## What a sign-off proves

fn Crew.reminder(self) -> List<Date> { @olga.send(Server.tonight.plan()).to_sign_off }

test "logs that were written at dusk count once they're saved again" with scenarios, test_tabs {
  play(() => {
    team = two_repairers()
    for day in 1..=3 {
      wait_until(day, 18)
      log(team.olga, day, [cold])
    }

    wait_until(4, 7)
    expect team.standing(1) == (:waiting, 0) and team.reminder() == [1, 2, 3].map(march)
    expect uncounted(team.olga, 1)
      == ["Mon, Mar 1 Tue, Mar 2 Wed, Mar 3 not signed off, which takes a save from 05:00 on"]
    tab = team.olga.open_tab("/nights/2027-03-01")
    expect tab.is_visible("Nothing yet. A night counts once it's signed off.")

    for night in ["Mon, Mar 1", "Tue, Mar 2", "Wed, Mar 3"] {
      for label in ["Tonight", night, "Edit the log", "Save the log"] { tab.click(label) }
    }

    expect team.standing(1) == (:closed, 3) and team.reminder().is_empty()
    expect uncounted(team.olga, 1).is_empty()
  })
}

test "logs that were written at dusk close nothing, and nights that nobody logged hold up nothing"
    with scenarios {
  play(() => {
    (olga, ed) = on_duty()
    repair(ed, report(olga, "Dome sticks", [cold]))
    for day in [1, 3, 9] {
      wait_until(day, 18)
      log(olga, day, [cold])
    }

    wait_until(10, 7)
    expect summary(ed, 1).proofs == 0
    for day in [1, 3, 9] { log(olga, day, [cold]) }
    expect summary(ed, 1).stage is :closed
    expect not olga.send(Server.tonight.plan()).to_sign_off.has(march(2))
  })
}

test "a save signs a night off from 05:00, and “It came back” never does" with scenarios {
  play(() => {
    (team, is_in_time) = (two_repairers(), each(false, true))
    wait_until(2, 5, minute: if is_in_time { 0 } else { -1 })
    log(team.olga, 1, [cold])
    wait_until(2, 6)
    team.omar.send(Server.night_log.add_recurrence(march(1), 2))
    expect team.standing(2).0 is :reopened
    wait_until(2, 6, minute: 59)
    expect team.standing(1) == (:waiting, 0) and team.reminder().is_empty()

    wait_until(2, 7)
    signer = team.olga.send(Server.nights.one(march(1))).logged?.signed_off?.name
    if is_in_time {
      expect team.standing(1) == (:waiting, 1) and signer == "olga" and team.reminder().is_empty()
    } else {
      expect team.standing(1) == (:waiting, 0) and signer is none and team.reminder() == [march(1)]
    }
  })
}

test "the minutes after a sign-off count once the form is saved again" with scenarios, test_tabs {
  play(() => {
    team = three_lengths()
    wait_until(2, 5, minute: 30)
    log(team.olga, 1, [cold], spans: [(cold, "03:00–07:00")])
    wait_until(2, 6, minute: 30)
    team.omar.send(Server.night_log.add_recurrence(march(1), 1))
    expect team.standing(1).0 is :reopened

    wait_until(2, 7)
    expect team.standing(2) == (:waiting, 0) and team.credited(1).is_empty()
    expect uncounted(team.olga, 2)
      == ["Mon, Mar 1 150 of 180 minutes together. Saving again would make the night count"]

    wait_until(2, 7, minute: 10)
    team.olga.open_tab("/nights/2027-03-01/log").click("Save the log")
    expect team.standing(2) == (:waiting, 1) and team.chart(2) == ["240"]
  })
}

// ## What the form says

test "an early log says that it needs saving again, and the night log shows who did"
    with scenarios, test_tabs {
  play(() => {
    ((olga, _), (pia, _)) = (on_duty(), invited("pia", :operator))
    _ = report(olga, "Dome sticks", [cold])
    log(olga, 0, [])
    wait_until(2, 4, minute: 55)
    early = olga.open_tab("/nights/2027-03-01/log")
    expect early.has_text(css("form"), "This night will need saving again, from 05:00 on")
    for label in ["Deep cold", "Save the log"] { early.click(label) }
    expect early.is_visible("Not signed off")
    early.click("Edit the log")
    scenarios.wait(7m)
    expect not early.has_text(css("form"), "will need saving again")
    early.close()

    wait_until(2, 7)
    tab = pia.open_tab("/nights")
    expect tab.texts(css("td:nth-child(6)")) == ["Not signed off"]
    for label in ["Tonight", "Mon, Mar 1", "Edit the log", "Save the log"] { tab.click(label) }
    expect tab.is_visible("Signed off by pia · Mar 2, 2027, 07:00")
    tab.click("Night log")
    expect tab.texts(css("td:nth-child(6)")) == ["pia"]
    tab.click("Tonight")
    expect tab.count(css(".reminder")) == 0
  })
}

test "until 07:00, the form says that only the minutes before the sign-off count"
    with scenarios, test_tabs {
  play(() => {
    (olga, _) = on_duty()
    wait_until(1, 6, minute: 58)
    tab = olga.open_tab("/nights/2027-02-28/log")
    expect tab.has_text(css("form"), "Only whole minutes before the sign-off count")
    scenarios.wait(4m)
    expect not tab.has_text(css("form"), "Only whole minutes")
  })
}
