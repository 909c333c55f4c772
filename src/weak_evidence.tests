// The owner's own cases of evidence that mustn't close a fault.
import test_tabs { css }
import server/scenarios
import ./crew { amend, cold, Crew, march, wait_until, wind }
import ./faults { uncounted }
import ./main { play }
import ./openings { two_repairers }

fn one_cold_night_of_three() -> Crew {
  team = two_repairers()
  team.work(1, [cold, wind], hour: 6)
  for day in [2, 3] { team.work(day, [wind], hour: 6) }
  team
}

test "case 5: a condition that's taken off is still needed by the nights before"
    with scenarios, test_tabs {
  play(() => {
    team = one_cold_night_of_three()
    wait_until(4, 12)
    tab = team.olga.open_tab("/faults/3/amend")
    expect tab.has_text(css("form"), "Taking a condition off works only forwards.")
    for label in ["Deep cold", "Save"] { tab.click(label) }
    tab.close()
    expect team.standing(3) == (:waiting, 1) and team.credited(2).is_empty()
    expect uncounted(team.olga, 3)
      == ["Tue, Mar 2 Wed, Mar 3 lacked Deep cold, which it needed then"]

    for day in [4, 5] { team.work(day, [wind], hour: 6) }
    expect team.standing(3) == (:waiting, 2)
    wait_until(6, 7)
    expect team.standing(3) == (:closed, 3)
    expect team.olga.send(Server.faults.one(3)).history.last()?.what == :closed(march(5))
  })
}

test "case 6: at 18:00 it's too late to take a condition off for that night"
    with scenarios, test_tabs {
  play(() => {
    team = one_cold_night_of_three()
    wait_until(4, 18)
    crew.forecast(team.olga, 4, [wind])
    amend(team.olga, 3, [wind])
    tab = team.olga.open_tab("/")
    expect tab.texts(css("#later a")).last() == "Guider drifts"
    expect tab.texts(css("#later .advice")).last() == "Needs Deep cold"
    tab.close()

    for day in [4, 5] { team.work(day, [wind], hour: 6) }
    wait_until(6, 7)
    expect team.standing(3) == (:waiting, 2)
    expect team.credited(4).is_empty() and team.credited(5) == [3]
  })
}

test "case 7: a condition that's added by mistake can be taken off again" with scenarios {
  play(() => {
    team = two_repairers()
    for day in 1..=3 { team.work(day, [cold], hour: 6) }
    wait_until(4, 10)
    expect team.standing(1) == (:closed, 3)
    amend(team.olga, 1, [cold, wind])
    expect team.standing(1) == (:waiting, 0)
    wait_until(4, 11)
    amend(team.olga, 1, [cold])
    expect team.standing(1) == (:closed, 3)
  })
}
