// The owner's own cases of a log that has to say what the operator meant, and some around them.
import calls { Seen }
import tasks
import test_tabs { css }
import server/scenarios
import ../share/vocabulary { Stage }
import ./account { signed_in }
import ./crew { cold, Crew, log, log_search, march, offered, report, wait_until, wind }
import ./main { play }
import ./night_log
import ./records { Title }
import ./reports { withdraw_as }
import ./openings { two_nights_proved, two_nights_proved_after }

const night_3 = "/nights/2027-03-03/log"

// ## A sighting of a duplicate

// F-2 was withdrawn before the repair, and night 3 has closed F-1. It's 07:00 on March 5.
fn with_withdrawn_report(duplicate_of: Int?) -> Crew {
  team = two_nights_proved_after(it => {
    withdraw_as(it.omar, report(it.olga, "Shutter jams", [cold]), duplicate_of: duplicate_of)
  })

  log(team.olga, 3, [cold])
  wait_until(5, 7)
  expect team.standing(1) == (:closed, 3)
  team
}

// Olga logs night 4 with a sighting of F-2. Returns what the form or the question said.
fn Crew.sight_jams(self, is_by_search: Bool) -> Text {
  tab = @olga.open_tab(if is_by_search { "/nights/2027-03-04/log" } else { "/faults/2" })
  if is_by_search {
    tab.type(log_search, "jams")
    tab.click(css("[role=option]"))
  } else {
    tab.click("It came back")
  }

  said = tab.texts(css(if is_by_search { "form" } else { "dialog" })).join(" ")
  if not is_by_search { tab.click("Log it") }
  for label in ["Deep cold", "Save the log"] { tab.click(label) }
  expect tab.address() == "/nights/2027-03-04"
  said
}

test "case 5: a sighting of a duplicate reopens its fault" with scenarios, test_tabs {
  play(() => {
    team = with_withdrawn_report(1)
    said = team.sight_jams(each(true, false))
    expect team.came_back(4) == [1] and said.contains("F-1 Dome shutter stalls")
    expect [1, 2].map(it => team.badge(it)) == ["Reopened", "Withdrawn, duplicate of F-1"]
  })
}

test "case 5: a report that was withdrawn with no fault chosen is logged itself"
    with scenarios, test_tabs {
  play(() => {
    team = with_withdrawn_report(none)
    said = team.sight_jams(each(true, false))
    expect team.came_back(4) == [2] and not said.contains("F-1")
    expect [1, 2].map(it => team.badge(it)) == ["Closed", "Needs repair"]
  })
}

test "case 6: a fault that became a duplicate after it was picked isn't logged"
    with scenarios, test_tabs {
  play(() => {
    team = two_nights_proved()
    _ = report(team.olga, "Shutter jams", [cold])
    tab = team.olga.open_tab(night_3)
    tab.click("Deep cold")
    tab.type("Notes", "It jammed twice.")
    tab.type(log_search, "jams")
    tab.press("enter")
    withdraw_as(team.omar, 2, duplicate_of: 1)
    if each(false, true) { tab.reload() }
    tab.click("Save the log")
    expect team.came_back(3).is_empty()
    expect tab.has_text(css(".form-error"), "F-1 Dome shutter stalls")

    for label in ["Log F-1 in place of F-2", "Save the log"] { tab.click(label) }
    expect team.came_back(3) == [1] and team.ticked(3) == [cold]
    expect tab.is_visible("It jammed twice.")
    expect [1, 2].map(it => team.badge(it)) == ["Reopened", "Withdrawn, duplicate of F-1"]
  })
}

test "a duplicate of a duplicate is followed until one isn't" with scenarios, test_tabs {
  play(() => {
    team = two_nights_proved()
    for title in ["Shutter jams", "Shutter is stuck"] {
      _ = report(team.olga, Title.of(title) else panic("it fits"), [cold])
    }

    withdraw_as(team.omar, 2, duplicate_of: 3)
    log(team.olga, 0, [], reason: "They're both F-1.")
    withdraw_as(team.omar, 3, duplicate_of: 1)
    wait_until(5, 7)
    expect team.olga.send(Server.night_log.add_recurrence(march(4), 2)) fails e
      and e.message
        == "F-2 has been withdrawn as a duplicate. Log F-1 Dome shutter stalls in its place."

    said = team.sight_jams(each(true, false))
    expect team.came_back(4) == [1] and said.contains("F-1 Dome shutter stalls")
    expect [1, 2, 3].map(it => team.badge(it))
      == ["Reopened", "Withdrawn, duplicate of F-3", "Withdrawn, duplicate of F-1"]
  })
}

test "a duplicate is offered with its fault's name, and picking both logs that once"
    with scenarios, test_tabs {
  play(() => {
    team = with_withdrawn_report(1)
    tab = team.olga.open_tab("/nights/2027-03-04/log")
    tab.type(log_search, "F-1")
    tab.press("enter")
    expect offered(tab, log_search, "F-2")
      == ["F-2 Shutter jams (duplicate of F-1 Dome shutter stalls)"]
    tab.press("enter")
    tab.click("Save the log")
    expect team.came_back(4) == [1]
  })
}

test "of a sighting and a withdrawal as a duplicate at the same moment, only one is saved"
    with scenarios {
  play(() => {
    team = two_nights_proved()
    seen = Seen.of(crew.summary(team.ed, report(team.olga, "Shutter jams", [cold])))
    replies = simulate(only: [], () => tasks.map_index(2, i => {
      if i == 0 {
        return team.olga.post_call(Server.night_log.add_recurrence(march(3), 2))
      }

      team.omar.post_call(Server.reports.withdraw(seen, "Same.", duplicate_of: 1))
    }))

    expect replies.map(reply => reply.status()).sorted() == [200, 400]
    expect (team.came_back(3), team.standing(2).0)
      == if replies[0].status() == 200 { ([2], Stage.open) } else { ([], Stage.withdrawn) }
  })
}

// The last release that let a duplicate come back wrote these. F-2 was withdrawn as a duplicate of
// F-1, and F-4 of F-3. Olga logged night 3 at 07:00, with F-2 and the note "Clear", and at 08:00
// Omar pressed "It came back" on F-4. F-3's recurrence was struck out, and it was withdrawn as
// F-4's duplicate.
const old_state_0: [u8] = embed "../fixtures/duplicates_came_back/state.0"
const old_state_1: [u8] = embed "../fixtures/duplicates_came_back/state.1"
const old_state_end: [u8] = embed "../fixtures/duplicates_came_back/state.end"

fn from_old_store() -> Crew {
  wait_until(6, 12)  // Every scene makes the same idempotency keys, so the old ones must expire.
  scenarios.kill()
  scenarios.write_file("data/state.0", old_state_0)
  scenarios.write_file("data/state.1", old_state_1)
  scenarios.write_file("data/state.end", old_state_end)
  scenarios.start([])
  Crew { olga: signed_in("olga"), omar: signed_in("omar"), ed: signed_in("ed") }
}

test "case 6: a duplicate that the last release logged keeps its stage, and its log can be corrected"
    with scenarios, test_tabs {
  play(() => {
    team = from_old_store()
    stages: List<Text> = ["Closed", "Needs repair", "Withdrawn, duplicate of F-4", "Needs repair"]
    expect [1, 2, 3, 4].map(it => team.badge(it)) == stages
    expect team.history(1).any(it => it.what is :duplicated_by(_))
    expect team.history(2).any(it => it.what is :withdrawn(some(_)))

    tab = team.olga.open_tab(night_3)
    tab.type("Notes", "Clear until 03:00")
    tab.click("Save the log")
    expect tab.is_visible("Clear until 03:00") and team.came_back(3) == [2, 4]
    expect [1, 2, 3, 4].map(it => team.badge(it)) == stages

    // It doesn't show as a duplicate, so it's logged itself.
    _ = team.sight_jams(true)
    expect team.came_back(4) == [2]
  })
}

test "two old reports that end as each other's duplicate can only be reported afresh"
    with scenarios, test_tabs {
  play(() => {
    team = from_old_store()
    log(team.olga, 0, [], came_back: [1], reason: "No fan.")
    log(team.olga, 3, [cold], came_back: [2], reason: "No fan.")
    expect team.olga.send(Server.night_log.add_recurrence(march(4), 3)) fails e
      and e.message.contains("report it afresh")

    tab = team.olga.open_tab("/faults/4")
    expect tab.is_visible("Withdrawn, duplicate of F-3") and not tab.is_visible("It came back")
    tab.visit(night_3)
    expect offered(tab, log_search, "fan").is_empty()
  })
}

// ## Whose name is on a recurrence

// The lines of a fault's history that tell of night 3.
fn Crew.told_of_night_3(self, number: Int) -> List<Text> {
  tab = @ed.open_tab("/faults/{number}")
  lines = tab.texts(css(".history li:has(a[href='/nights/2027-03-03']) :is(small, p)"))
  tab.close()
  lines
}

const olgas_note: List<Text> = ["Night's notes by olga · Mar 4, 2027, 07:00", "Clear"]

test "case 7: a recurrence stays Omar's and a note stays Olga's, whatever is saved later"
    with scenarios, test_tabs {
  play(() => {
    team = two_nights_proved()
    _ = report(team.olga, "Guider drifts", [wind])
    log(team.olga, 3, [cold], spans: [(cold, "22:00–22:30")], notes: "Clear")
    wait_until(4, 8)
    team.omar.send(Server.night_log.add_recurrence(march(3), 1))
    wait_until(4, 9)
    team.olga.send(Server.night_log.add_recurrence(march(3), 2))
    log(team.olga, 3, [cold], came_back: [1, 2], spans: [(cold, "22:00–23:00")], notes: "Clear")
    expect team.told_of_night_3(1) == ["omar · Mar 4, 2027, 08:00"] + olgas_note

    wait_until(4, 10)
    log(team.olga, 3, [], came_back: [2], reason: "It was the interlock.", notes: "Clear")
    struck = ["Logged by omar · Mar 4, 2027, 08:00"]
      + olgas_note
      + ["Struck out by olga · Mar 4, 2027, 10:00", "It was the interlock."]
    expect team.told_of_night_3(1) == struck

    wait_until(4, 11)
    team.olga.send(Server.night_log.add_recurrence(march(3), 1))
    expect team.told_of_night_3(1) == struck + ["olga · Mar 4, 2027, 11:00"] + olgas_note
  })
}

test "case 7: a duplicate's recurrence stays Omar's when Olga fills in that night" with scenarios {
  play(() => {
    team = two_nights_proved()
    withdraw_as(team.omar, report(team.olga, "Shutter jams", [cold]), duplicate_of: 1)
    log(team.olga, 0, [cold], came_back: [1])
    expect team.history(1).filter(it => it.what is :came_back(_)).map(it => it.by.name) == ["omar"]
  })
}

test "an old log's recurrences are in the names of those who logged them"
    with scenarios, test_tabs {
  play(() => {
    team = from_old_store()
    expect team.told_of_night_3(2) == ["olga · Mar 4, 2027, 07:00", "Clear"]
    expect team.told_of_night_3(4) == ["omar · Mar 4, 2027, 08:00"] + olgas_note
  })
}
