// The owner's own cases of evidence that mustn't close a fault.
import test_tabs { css }
import time { Date }
import server/scenarios { TestClient }
import ../share/vocabulary { Stage }
import ./account { signed_in }
import ./conditions
import ./crew { amend, cold, log, march, repair, report, summary, wait_until, wind }
import ./faults
import ./main { play }
import ./night_log
import ./nights
import ./people { invited }
import ./tonight

type Shift { olga: TestClient, omar: TestClient, ed: TestClient, ed_id: Text }

// F-1 and F-2 need Deep cold, and F-3 needs High wind too. At noon on March 1, Ed repairs F-1 and
// F-3, and Eva repairs F-2.
fn Shift.new() -> Shift {
  ((olga, _), (omar, _)) = (invited("olga", :operator), invited("omar", :operator))
  ((ed, ed_id), (eva, _)) = (invited("ed", :engineer), invited("eva", :engineer))
  olga.send(Server.conditions.add_usual())
  for title in ["Dome sticks", "Oil is slow"] { _ = report(olga, title, [cold]) }
  _ = report(olga, "Guider drifts", [cold, wind])
  log(olga, 0, [])
  wait_until(1, 12)
  for number in [1, 3] { repair(ed, number) }
  repair(eva, 2)
  Shift { olga, omar, ed, ed_id }
}

fn Shift.make_ed_an_operator(self) {
  signed_in("admin").send(Server.people.set_role(@ed_id, :operator))
}

fn Shift.standing(self, number: Int) -> (Stage, Int) {
  fault = summary(@olga, number)
  (fault.stage, fault.proofs)
}

fn Shift.reminder(self) -> List<Date> { @olga.send(Server.tonight.plan()).unlogged }

fn Shift.uncounted(self, number: Int) -> List<Text> { faults.uncounted(@olga, number) }

fn Shift.credited(self, day: Int) -> List<Int> {
  @olga.send(Server.nights.one(march(day))).credits.map(it => it.fault.number)
}

test "case 1: logs that were written at dusk count once they're saved again"
    with scenarios, test_tabs {
  play(() => {
    shift = Shift()
    for day in 1..=3 {
      wait_until(day, 18)
      log(shift.olga, day, [cold])
    }

    wait_until(4, 7)
    expect shift.standing(1) == (:waiting, 0) and shift.reminder() == [1, 2, 3].map(march)
    expect shift.uncounted(1)
      == ["Mon, Mar 1 Tue, Mar 2 Wed, Mar 3 not signed off, which takes a save from 05:00 on"]
    tab = shift.olga.open_tab("/nights/2027-03-01")
    expect tab.is_visible("Nothing yet. A night counts once it's signed off.")

    for night in ["Mon, Mar 1", "Tue, Mar 2", "Wed, Mar 3"] {
      for label in ["Tonight", night, "Edit the log", "Save the log"] { tab.click(label) }
    }

    expect shift.standing(1) == (:closed, 3) and shift.reminder().is_empty()
    expect shift.uncounted(1).is_empty()
  })
}

test "case 2: a save signs a night off from 05:00, and “It came back” never does" with scenarios {
  play(() => {
    (shift, is_in_time) = (Shift(), each(false, true))
    wait_until(2, 5, minute: if is_in_time { 0 } else { -1 })
    log(shift.olga, 1, [cold])
    wait_until(2, 6)
    shift.omar.send(Server.night_log.add_recurrence(march(1), 2))
    expect shift.standing(2).0 is :reopened
    wait_until(2, 6, minute: 59)
    expect shift.standing(1) == (:waiting, 0) and shift.reminder().is_empty()

    wait_until(2, 7)
    signer = shift.olga.send(Server.nights.one(march(1))).logged?.signed_off?.name
    if is_in_time {
      expect shift.standing(1) == (:waiting, 1) and signer == "olga" and shift.reminder().is_empty()
    } else {
      expect shift.standing(1) == (:waiting, 0)
        and signer is none
        and shift.reminder() == [march(1)]
    }
  })
}

test "case 3: a repairer's sign-off proves every repair but their own" with scenarios, test_tabs {
  play(() => {
    shift = Shift()
    wait_until(4, 12)
    shift.make_ed_an_operator()
    for day in 1..=3 { log(shift.ed, day, [cold]) }
    expect shift.standing(2) == (:closed, 3) and shift.standing(1) == (:waiting, 0)
    expect shift.uncounted(1) == [
      "Mon, Mar 1 Tue, Mar 2 Wed, Mar 3 signed off by its repairer, and not by another operator",
    ]
    expect shift.credited(2) == [2]

    shift.olga.send(Server.night_log.add_recurrence(march(1), 2))
    expect shift.standing(1) == (:waiting, 0)
    log(shift.olga, 2, [cold])
    expect shift.standing(1) == (:waiting, 1) and shift.credited(2) == [1]
  })
}

test "case 4: a repairer can neither strike out a recurrence nor take a condition off"
    with scenarios, test_tabs {
  play(() => {
    shift = Shift()
    shift.work(1, [cold], came_back: [1])
    wait_until(2, 12)
    shift.make_ed_an_operator()
    tab = shift.ed.open_tab("/nights/2027-03-01/log")
    tab.click("F-1 Dome sticks came back")
    tab.type("Reason for striking out", "It was the interlock.")
    tab.type("Notes", "A quiet night.")
    tab.click("Save the log")
    expect tab.has_text(
      css("form"),
      "You recorded F-1's latest repair, so another operator must strike out its recurrence.",
    )
    expect shift.olga.send(Server.night_log.entry(march(1))).notes == ""
    expect shift.standing(1).0 is :reopened

    tab.visit("/faults/3/amend")
    tab.type("What went wrong", "Guider wanders")
    for label in ["Deep cold", "Save"] { tab.click(label) }
    expect tab.has_text(
      css("form"),
      "You recorded F-3's latest repair, so another operator must take a condition off it.",
    )
    expect summary(shift.olga, 3).title == "Guider drifts"

    for label in ["Deep cold", "Save"] { tab.click(label) }
    expect summary(shift.olga, 3).title == "Guider wanders"
      and summary(shift.olga, 3).conditions.size == 2
  })
}

// Olga saves a night's form at 06:00 on its morning.
fn Shift.work(self, day: Int, ticked: List<Int>, came_back: List<Int> = []) {
  wait_until(day + 1, 6)
  log(@olga, day, ticked, came_back: came_back)
}

fn one_cold_night_of_three() -> Shift {
  shift = Shift()
  shift.work(1, [cold, wind])
  for day in [2, 3] { shift.work(day, [wind]) }
  shift
}

test "case 5: a condition that's taken off is still needed by the nights before"
    with scenarios, test_tabs {
  play(() => {
    shift = one_cold_night_of_three()
    wait_until(4, 12)
    tab = shift.olga.open_tab("/faults/3/amend")
    expect tab.has_text(css("form"), "Taking a condition off works only forwards.")
    for label in ["Deep cold", "Save"] { tab.click(label) }
    tab.close()
    expect shift.standing(3) == (:waiting, 1) and shift.credited(2).is_empty()
    expect shift.uncounted(3) == ["Tue, Mar 2 Wed, Mar 3 lacked Deep cold, which it needed then"]

    for day in [4, 5] { shift.work(day, [wind]) }
    expect shift.standing(3) == (:waiting, 2)
    wait_until(6, 7)
    expect shift.standing(3) == (:closed, 3)
    expect shift.olga.send(Server.faults.one(3)).history.last()?.what == :closed(march(5))
  })
}

test "case 6: at 18:00 it's too late to take a condition off for that night"
    with scenarios, test_tabs {
  play(() => {
    shift = one_cold_night_of_three()
    wait_until(4, 18)
    crew.forecast(shift.olga, 4, [wind])
    amend(shift.olga, 3, [wind])
    tab = shift.olga.open_tab("/")
    expect tab.texts(css("#later a")).last() == "Guider drifts"
    expect tab.texts(css("#later .advice")).last() == "Needs Deep cold"
    tab.close()

    for day in [4, 5] { shift.work(day, [wind]) }
    wait_until(6, 7)
    expect shift.standing(3) == (:waiting, 2)
    expect shift.credited(4).is_empty() and shift.credited(5) == [3]
  })
}

test "case 7: a condition that's added by mistake can be taken off again" with scenarios {
  play(() => {
    shift = Shift()
    for day in 1..=3 { shift.work(day, [cold]) }
    wait_until(4, 10)
    expect shift.standing(1) == (:closed, 3)
    amend(shift.olga, 1, [cold, wind])
    expect shift.standing(1) == (:waiting, 0)
    wait_until(4, 11)
    amend(shift.olga, 1, [cold])
    expect shift.standing(1) == (:closed, 3)
  })
}

test "case 8: a recurrence is struck out with a reason, and stays on record"
    with scenarios, test_tabs {
  play(() => {
    shift = Shift()
    for day in 1..=3 {
      shift.work(day, [cold], came_back: if day == 2 { [1] } else { [] })
    }

    wait_until(4, 12)
    tab = shift.omar.open_tab("/nights/2027-03-02/log")
    tab.click("F-1 Dome sticks came back")
    for reason in ["", "   "] {
      tab.type("Reason for striking out", reason)
      tab.click("Save the log")
      expect tab.has_text(css("form"), "Give a reason for striking out a recurrence.")
      expect shift.standing(1).0 is :reopened
    }

    tab.type("Reason for striking out", "Ticked the wrong fault")
    tab.click("Save the log")
    expect shift.standing(1) == (:closed, 3)
    tab.visit("/faults/1")
    struck = "Struck out: came back on the night of Mar 2, 2027"
    strike = "Struck out by omar · Mar 4, 2027, 12:00 Ticked the wrong fault"
    expect tab.texts(css(".history strong"))[2..] == [struck, "Closed on the night of Mar 3, 2027"]
    expect tab.texts(css(".strike")) == [strike]

    shift.olga.send(Server.night_log.add_recurrence(march(2), 1))
    expect shift.standing(1).0 is :reopened
    tab.reload()
    expect tab.texts(css(".history strong"))[2..]
      == [struck, "Came back on the night of Mar 2, 2027"]
    expect tab.texts(css(".strike")) == [strike]
  })
}
