// Stores that earlier releases wrote in scenes, which are kept in fixtures/.
import test_tabs { css }
import server/scenarios
import ./account { signed_in }
import ./crew {
  cold, Crew, log, log_search, march, offered, report, set_length, summary, wait_until, wind,
}
import ./duplicates { duplicates_in, whole_log }
import ./faults { uncounted }
import ./history { olgas_note, told_of_night_3 }
import ./main { play }
import ./night_log
import ./reports { withdraw_as }
import ./sightings { sight_jams }
import ./tonight

fn restart_on(store: [(Str, [u8])]) {
  scenarios.kill()
  for (name, bytes) in store { scenarios.write_file("data/{name}", bytes) }
  scenarios.start([])
}

// Every scene makes the same idempotency keys, so this waits for a day when the store's have
// expired.
fn crew_on(store: [(Str, [u8])], day: Int) -> Crew {
  wait_until(day, 12)
  restart_on(store)
  Crew { olga: signed_in("olga"), omar: signed_in("omar"), ed: signed_in("ed") }
}

// ## From before there were hours

// Olga reported a fault and amended it to need just Deep cold, and Ed repaired it. She signed off
// nights 1 to 3 at 05:00, and at noon on March 4 expected Deep cold.
const before_hours = embed "../fixtures/before_hours/"

test "old ticks count in full until their form is saved again" with scenarios, test_tabs {
  play(() => {
    wait_until(4, 13)
    restart_on(before_hours)
    olga = signed_in("olga")
    opened = summary(olga, 1)
    expect opened.stage is :closed and opened.proofs == 3 and opened.minutes == 60
    expect olga.send(Server.tonight.plan()).expected.map(it => it.condition) == [cold]
    tab = olga.open_tab("/")
    for day in 1..=3 {
      tab.visit("/nights/{march(day)}")
      expect tab.texts(css(".lane")) == ["Deep cold All night"] and tab.count(css(".late")) == 0
    }

    tab.close()
    set_length(olga, 1, 720)
    olga.send(Server.night_log.add_recurrence(march(2), report(olga, "Fan rattles", [wind])))
    expect summary(olga, 1).stage is :closed and summary(olga, 1).proofs == 3

    wait_until(5, 5)
    log(olga, 4, [cold])
    wait_until(5, 7)
    expect summary(olga, 1).proofs == 3
    expect uncounted(olga, 1)
      == ["Thu, Mar 4 660 of 720 minutes together. Saving again would make the night count"]

    log(olga, 3, [cold], spans: [(cold, "18:00–05:59")])
    expect summary(olga, 1).stage is :waiting and summary(olga, 1).proofs == 2
  })
}

// ## From before there were duplicates

// Nights 1 to 3 closed F-1 and F-2. Omar then reported F-3, and withdrew it with the reason
// "Duplicate of F-1".
const before_duplicates = embed "../fixtures/before_duplicates/"

test "a withdrawal from before there were duplicates names no fault" with scenarios, test_tabs {
  play(() => {
    team = crew_on(before_duplicates, day: 9)
    expect team.badge(3) == "Withdrawn" and team.history(3).last()?.text == "Duplicate of F-1"
    expect whole_log(team.ed).map(it => it.size) == [0, 0, 0, 1, 1, 1, 0, 0]
    expect team.standing(1) == (:closed, 3) and duplicates_in(team.history(1)).is_empty()

    // Its nights take a duplicate's recurrence like any others.
    _ = report(team.omar, "Shutter is stuck", [cold], first_seen: 2)
    withdraw_as(team.omar, 4, duplicate_of: 1)
    expect team.standing(1).0 is :reopened and team.standing(2) == (:closed, 3)
  })
}

// ## From when a duplicate could come back

// F-2 was withdrawn as a duplicate of F-1, and F-4 of F-3. Olga logged night 3 at 07:00, with F-2
// and the note "Clear", and at 08:00 Omar pressed "It came back" on F-4. F-3's recurrence was
// struck out, and it was withdrawn as F-4's duplicate.
const duplicates_came_back = embed "../fixtures/duplicates_came_back/"

test "a duplicate that an old log has coming back keeps its stage, and that log can be corrected"
    with scenarios, test_tabs {
  play(() => {
    team = crew_on(duplicates_came_back, day: 6)
    stages: List<Text> = ["Closed", "Needs repair", "Withdrawn, duplicate of F-4", "Needs repair"]
    expect [1, 2, 3, 4].map(it => team.badge(it)) == stages
    expect team.history(1).any(it => it.what is :duplicated_by(_))
    expect team.history(2).any(it => it.what is :withdrawn(some(_)))

    tab = team.olga.open_tab("/nights/2027-03-03/log")
    tab.type("Notes", "Clear until 03:00")
    tab.click("Save the log")
    expect tab.is_visible("Clear until 03:00") and team.came_back(3) == [2, 4]
    expect [1, 2, 3, 4].map(it => team.badge(it)) == stages

    // It doesn't show as a duplicate, so it's logged itself.
    _ = sight_jams(team.olga, true)
    expect team.came_back(4) == [2]
  })
}

test "two old reports that end as each other's duplicate can only be reported afresh"
    with scenarios, test_tabs {
  play(() => {
    team = crew_on(duplicates_came_back, day: 6)
    log(team.olga, 0, [], came_back: [1], reason: "No fan.")
    log(team.olga, 3, [cold], came_back: [2], reason: "No fan.")
    expect team.olga.send(Server.night_log.add_recurrence(march(4), 3)) fails e
      and e.message.contains("report it afresh")

    tab = team.olga.open_tab("/faults/4")
    expect tab.is_visible("Withdrawn, duplicate of F-3") and not tab.is_visible("It came back")
    tab.visit("/nights/2027-03-03/log")
    expect offered(tab, log_search, "fan").is_empty()
  })
}

test "an old log's recurrences are in the names of those who logged them"
    with scenarios, test_tabs {
  play(() => {
    team = crew_on(duplicates_came_back, day: 6)
    expect told_of_night_3(team.ed, 2) == ["olga · Mar 4, 2027, 07:00", "Clear"]
    expect told_of_night_3(team.ed, 4) == ["omar · Mar 4, 2027, 08:00"] + olgas_note
  })
}
