// What a night needs once its fault's conditions or test length have changed.
import test_tabs { css }
import server/scenarios
import ./crew {
  amend, camera, cold, Crew, forecast, log, march, on_duty, repair, report, set_length,
  spectrograph, summary, wait_until, wind,
}
import ./faults { uncounted }
import ./main { play }
import ./openings { three_lengths, two_nights_proved, two_nights_proved_after, two_repairers }

test "amending a fault's conditions counts its nights again, and shows in its history"
    with scenarios, test_tabs {
  play(() => {
    (olga, ed) = on_duty()
    repair(ed, report(olga, "Dome sticks", [cold, spectrograph]))
    wait_until(4, 12)
    for day in [1, 2] { log(olga, day, [cold, spectrograph]) }
    log(olga, 3, [cold, wind, spectrograph])

    tab = olga.open_tab("/faults/1")
    expect tab.is_visible("The repair is proved")
    tab.click("Amend")
    tab.type("What went wrong", "Shutter sticks")
    for condition in ["High wind", "Spectrograph"] { tab.click(condition) }
    tab.click("Save")
    expect tab.is_visible("2 more nights to go")
    expect tab.texts(css(".history p")).last()
      == "Added High wind. Removed Spectrograph. Changed the title from “Dome sticks” to “Shutter sticks”."
  })
}

fn one_cold_night_of_three() -> Crew {
  team = two_repairers()
  team.work(1, [cold, wind], hour: 6)
  for day in [2, 3] { team.work(day, [wind], hour: 6) }
  team
}

test "a condition that's taken off is still needed by the nights before" with scenarios, test_tabs {
  play(() => {
    team = one_cold_night_of_three()
    wait_until(4, 12)
    tab = team.olga.open_tab("/faults/3/amend")
    expect tab.has_text(css("form"), "Taking a condition off works only forwards.")
    for label in ["Deep cold", "Save"] { tab.click(label) }
    tab.close()
    expect team.standing(3) == (:waiting, 1) and team.credited(2).is_empty()
    expect uncounted(team.olga, 3)
      == ["Tue, Mar 2 Wed, Mar 3 lacked Deep cold, which it needed then"]

    for day in [4, 5] { team.work(day, [wind], hour: 6) }
    expect team.standing(3) == (:waiting, 2)
    wait_until(6, 7)
    expect team.standing(3) == (:closed, 3)
    expect team.olga.send(Server.faults.one(3)).history.last()?.what == :closed(march(5))
  })
}

test "one operator's amendment can't close a cold fault with no cold night" with scenarios {
  play(() => {
    (olga, ed) = on_duty()
    repair(ed, report(olga, "Dome sticks", [cold, wind]))
    wait_until(4, 12)
    for day in 1..=3 { log(olga, day, [wind]) }
    amend(olga, 1, [wind])
    expect summary(ed, 1).stage is :waiting and summary(ed, 1).proofs == 0
  })
}

test "at 18:00 it's too late to take a condition off for that night" with scenarios, test_tabs {
  play(() => {
    team = one_cold_night_of_three()
    wait_until(4, 18)
    forecast(team.olga, 4, [wind])
    amend(team.olga, 3, [wind])
    tab = team.olga.open_tab("/")
    expect tab.texts(css("#later a")).last() == "Guider drifts"
    expect tab.texts(css("#later .advice")).last() == "Needs Deep cold"
    tab.close()

    for day in [4, 5] { team.work(day, [wind], hour: 6) }
    wait_until(6, 7)
    expect team.standing(3) == (:waiting, 2)
    expect team.credited(4).is_empty() and team.credited(5) == [3]
  })
}

test "a condition that's added by mistake can be taken off again" with scenarios {
  play(() => {
    team = two_repairers()
    for day in 1..=3 { team.work(day, [cold], hour: 6) }
    wait_until(4, 10)
    expect team.standing(1) == (:closed, 3)
    amend(team.olga, 1, [cold, wind])
    expect team.standing(1) == (:waiting, 0)
    wait_until(4, 11)
    amend(team.olga, 1, [cold])
    expect team.standing(1) == (:closed, 3)
  })
}

test "a night needs its old conditions and the new ones all together" with scenarios, test_tabs {
  play(() => {
    team = three_lengths()
    spans: List<(Int, Text)> = [(camera, "20:00–22:00"), (spectrograph, "21:00–23:00")]
    team.work(1, [cold, camera, spectrograph], spans: spans)
    expect team.standing(3) == (:waiting, 1)

    wait_until(2, 12)
    amend(team.olga, 3, [cold, spectrograph])
    expect team.standing(3) == (:waiting, 0)
    expect uncounted(team.olga, 3)
      == ["Mon, Mar 1 60 of 90 minutes together. It needed Infrared camera then"]

    team.work(2, [cold, camera, spectrograph], spans: spans)
    expect team.standing(3) == (:waiting, 1) and team.chart(3) == ["60", "120"]
  })
}

// ## Test lengths

// Nights 1 to 6 each have two hours of cold, and F-2 is shortened to that on March 4.
fn Crew.shorten_at(self, hour: Int) {
  for day in 1..=3 { @work(day, [cold], spans: [(cold, "02:00–04:00")]) }
  wait_until(4, hour)
  set_length(@olga, 2, 120)
  expect @olga.send(Server.faults.one(2)).history.last()?.text
    == "Changed the test length from 180 to 120 minutes."
  expect @standing(2) == (:waiting, 0)
  expect uncounted(@olga, 2)
    == ["Mon, Mar 1 Tue, Mar 2 Wed, Mar 3 120 of 180 minutes together. It needed 180 minutes then"]
  for day in 4..=6 { @work(day, [cold], spans: [(cold, "02:00–04:00")]) }
}

test "shortening works only forwards, and lengthening counts the nights afresh"
    with scenarios, test_tabs {
  play(() => {
    team = three_lengths()
    team.shorten_at(12)
    expect team.standing(2) == (:closed, 3)
    expect team.olga.send(Server.faults.one(2)).history.last()?.what == :closed(march(6))

    wait_until(7, 10)
    set_length(team.olga, 2, 121)
    expect team.standing(2) == (:waiting, 0) and team.credited(6).is_empty()
    wait_until(7, 11)
    set_length(team.olga, 2, 120)
    expect team.standing(2) == (:closed, 3) and team.credited(6) == [2]
  })
}

test "at 18:00 it's too late to shorten a test for that night" with scenarios, test_tabs {
  play(() => {
    team = three_lengths()
    team.shorten_at(18)
    expect team.standing(2) == (:waiting, 2) and team.credited(4).is_empty()
  })
}

// ## From which night a test counts

// What a fault's screen says of its repair, below the heading.
fn Crew.which_nights_count(self, number: Int) -> List<Text> {
  tab = @ed.open_tab("/faults/{number}")
  lines = tab.texts(css(".standing p"))
  tab.close()
  lines
}

fn with_long_test() -> Crew {
  two_nights_proved_after(
    it => repair(it.ed, report(it.olga, "Guider drifts", [cold, wind], minutes: 120))
  )
}

test "an easier test counts from the next night to begin" with scenarios, test_tabs {
  play(() => {
    team = with_long_test()
    (hour, first_night) = each((12, "Mar 5"), (18, "Mar 6"))
    wait_until(5, hour)
    set_length(team.olga, 2, 30)
    amend(team.olga, 2, [cold])
    expect team.standing(2) == (:waiting, 0)
    expect team.which_nights_count(2) == [
      "Nights with Deep cold for at least 30 minutes count from {first_night}, 2027.",
      "Earlier nights had a harder test.",
    ]

    wait_until(7, 12)
    repair(team.ed, 2)
    expect team.which_nights_count(2)
      == ["Nights with Deep cold for at least 30 minutes count from Mar 7, 2027."]
  })
}

test "a longer test still counts from the repair" with scenarios, test_tabs {
  play(() => {
    team = with_long_test()
    wait_until(5, 12)
    set_length(team.olga, 2, 180)
    expect team.which_nights_count(2) == [
      "Nights with Deep cold and High wind together for at least 180 minutes count from Mar 1, 2027.",
    ]
  })
}

test "a harder test that comes and goes in one day leaves no mark on the count"
    with scenarios, test_tabs {
  play(() => {
    team = two_nights_proved()
    wait_until(4, 10)
    amend(team.olga, 1, [cold, wind])
    set_length(team.olga, 1, 600)
    expect team.standing(1) == (:waiting, 0)

    wait_until(4, 11)
    amend(team.olga, 1, [cold])
    set_length(team.olga, 1, 60)
    expect team.standing(1) == (:waiting, 2)
    expect team.which_nights_count(1)
      == ["Nights with Deep cold for at least 60 minutes count from Mar 1, 2027."]
  })
}
