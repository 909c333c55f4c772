// A report that's seen again after it was withdrawn. If it's a duplicate, its fault is logged.
import calls { Seen }
import tasks
import test_tabs { css }
import server/scenarios { TestClient }
import ../share/vocabulary { Stage }
import ./crew { cold, Crew, log, log_search, march, offered, report, wait_until }
import ./main { play }
import ./night_log
import ./openings { two_nights_proved, two_nights_proved_after }
import ./records { Title }
import ./reports { withdraw_as }

// F-2 was withdrawn before the repair, and night 3 has closed F-1. It's 07:00 on March 5.
fn with_withdrawn_report(duplicate_of: Int?) -> Crew {
  team = two_nights_proved_after(it => {
    withdraw_as(it.omar, report(it.olga, "Shutter jams", [cold]), duplicate_of: duplicate_of)
  })

  log(team.olga, 3, [cold])
  wait_until(5, 7)
  expect team.standing(1) == (:closed, 3)
  team
}

// Logs night 4 with a sighting of F-2. Returns what the form or the question said.
pub fn sight_jams(operator: TestClient, is_by_search: Bool) -> Text {
  tab = operator.open_tab(if is_by_search { "/nights/2027-03-04/log" } else { "/faults/2" })
  if is_by_search {
    tab.type(log_search, "jams")
    tab.click(css("[role=option]"))
  } else {
    tab.click("It came back")
  }

  said = tab.texts(css(if is_by_search { "form" } else { "dialog" })).join(" ")
  if not is_by_search { tab.click("Log it") }
  for label in ["Deep cold", "Save the log"] { tab.click(label) }
  expect tab.address() == "/nights/2027-03-04"
  said
}

test "a sighting of a duplicate reopens its fault" with scenarios, test_tabs {
  play(() => {
    team = with_withdrawn_report(1)
    said = sight_jams(team.olga, each(true, false))
    expect team.came_back(4) == [1] and said.contains("F-1 Dome shutter stalls")
    expect [1, 2].map(it => team.badge(it)) == ["Reopened", "Withdrawn, duplicate of F-1"]
  })
}

test "a report that was withdrawn with no fault chosen is logged itself" with scenarios, test_tabs {
  play(() => {
    team = with_withdrawn_report(none)
    said = sight_jams(team.olga, each(true, false))
    expect team.came_back(4) == [2] and not said.contains("F-1")
    expect [1, 2].map(it => team.badge(it)) == ["Closed", "Needs repair"]
  })
}

test "a fault that became a duplicate after it was picked isn't logged" with scenarios, test_tabs {
  play(() => {
    team = two_nights_proved()
    _ = report(team.olga, "Shutter jams", [cold])
    tab = team.olga.open_tab("/nights/2027-03-03/log")
    tab.click("Deep cold")
    tab.type("Notes", "It jammed twice.")
    tab.type(log_search, "jams")
    tab.press("enter")
    withdraw_as(team.omar, 2, duplicate_of: 1)
    if each(false, true) { tab.reload() }
    tab.click("Save the log")
    expect team.came_back(3).is_empty()
    expect tab.has_text(css(".form-error"), "F-1 Dome shutter stalls")

    for label in ["Log F-1 in place of F-2", "Save the log"] { tab.click(label) }
    expect team.came_back(3) == [1] and team.ticked(3) == [cold]
    expect tab.is_visible("It jammed twice.")
    expect [1, 2].map(it => team.badge(it)) == ["Reopened", "Withdrawn, duplicate of F-1"]
  })
}

test "a duplicate of a duplicate is followed until one isn't" with scenarios, test_tabs {
  play(() => {
    team = two_nights_proved()
    for title in ["Shutter jams", "Shutter is stuck"] {
      _ = report(team.olga, Title.of(title) else panic("it fits"), [cold])
    }

    withdraw_as(team.omar, 2, duplicate_of: 3)
    log(team.olga, 0, [], reason: "They're both F-1.")
    withdraw_as(team.omar, 3, duplicate_of: 1)
    wait_until(5, 7)
    expect team.olga.send(Server.night_log.add_recurrence(march(4), 2)) fails e
      and e.message
        == "F-2 has been withdrawn as a duplicate. Log F-1 Dome shutter stalls in its place."

    said = sight_jams(team.olga, each(true, false))
    expect team.came_back(4) == [1] and said.contains("F-1 Dome shutter stalls")
    expect [1, 2, 3].map(it => team.badge(it))
      == ["Reopened", "Withdrawn, duplicate of F-3", "Withdrawn, duplicate of F-1"]
  })
}

test "a duplicate is offered with its fault's name, and picking both logs that once"
    with scenarios, test_tabs {
  play(() => {
    team = with_withdrawn_report(1)
    tab = team.olga.open_tab("/nights/2027-03-04/log")
    tab.type(log_search, "F-1")
    tab.press("enter")
    expect offered(tab, log_search, "F-2")
      == ["F-2 Shutter jams (duplicate of F-1 Dome shutter stalls)"]
    tab.press("enter")
    tab.click("Save the log")
    expect team.came_back(4) == [1]
  })
}

test "of a sighting and a withdrawal as a duplicate at the same moment, only one is saved"
    with scenarios {
  play(() => {
    team = two_nights_proved()
    seen = Seen.of(crew.summary(team.ed, report(team.olga, "Shutter jams", [cold])))
    replies = simulate(only: [], () => tasks.map_index(2, i => {
      if i == 0 {
        return team.olga.post_call(Server.night_log.add_recurrence(march(3), 2))
      }

      team.omar.post_call(Server.reports.withdraw(seen, "Same.", duplicate_of: 1))
    }))

    expect replies.map(reply => reply.status()).sorted() == [200, 400]
    expect (team.came_back(3), team.standing(2).0)
      == if replies[0].status() == 200 { ([2], Stage.open) } else { ([], Stage.withdrawn) }
  })
}
