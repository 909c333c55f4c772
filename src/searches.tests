// Both searches for a fault, tried on a desk that has one of every kind, and numbers and titles
// that have other faults' numbers in them.
import test_tabs { BrowserTab, css }
import server/scenarios { TestClient }
import ./crew { cold, log, march, offered, on_duty, repair, wait_until, wind }
import ./main { play }
import ./night_log
import ./records { Report, Title }
import ./reports { NewFault, withdraw_as }

const titles: List<Title> = [
  "Awaits proof",
  "Closed",
  "Reopened",
  "Withdrawn",
  "In the log",
  "Seen later",
  "Like F-1, f-6 and F-13",
  "Eighth",
  "Ninth",
  "Tenth",
  "Eleventh",
  "Twelfth",
]

const withdrawn = 4
const in_the_log = 5
const seen_later = 6

// Returns the operator, on the morning of March 6. The night of March 4 has a log.
fn full_desk() -> TestClient {
  (olga, ed) = on_duty()
  for number in 1..=titles.size {
    if number == seen_later {
      for repaired in 1..=3 { repair(ed, repaired) }
      wait_until(6, 8)
    }

    report = Report {
      title: titles[number - 1],
      conditions: if number == 1 { [wind] } else { [cold] },
    }

    first_seen = march(if number == seen_later { 5 } else { 0 })
    _ = olga.send(Server.reports.add(NewFault { report, first_seen }))
  }

  for day in 1..=3 {
    log(olga, day, [cold], came_back: if day == 1 { [3] } else { [] })
  }

  log(olga, 4, [], came_back: [in_the_log])
  withdraw_as(olga, withdrawn)
  olga
}

fn label(number: Int) -> Text { "F-{number} {titles[number - 1]}" }

// Types every number in every way, and each title of a fault that can be chosen.
fn check_search(tab: BrowserTab, field: Str, ruled_out: [Int]) {
  for number in 0..=titles.size + 1 {
    can_be_chosen = 1 <= number <= titles.size and not ruled_out.has(number)
    for words in ["F-{number}", "f-{number}", " F-{number} "] {
      expect offered(tab, field, words) == if can_be_chosen { [label(number)] } else { [] }
    }

    if can_be_chosen {
      expect offered(tab, field, titles[number - 1]).has(label(number))
    }
  }

  expect offered(tab, field, "F-{"1".repeat(30)}").is_empty()
}

test "the log's search finds every fault, and by number no other" with scenarios, test_tabs {
  set_time_limit(2m)
  play(() => {
    tab = full_desk().open_tab("/nights/2027-03-04/log")
    check_search(tab, "Any other known fault", ruled_out: [seen_later])
  })
}

test "the withdrawal's search finds every fault that can be chosen, and by number no other"
    with scenarios, test_tabs {
  set_time_limit(2m)
  play(() => {
    tab = full_desk().open_tab("/faults/8")
    tab.click("Withdraw")
    check_search(tab, "Duplicate of (optional)", ruled_out: [8, withdrawn, seen_later])
  })
}

type Number = Int where 1 <= it <= 12 and it != seen_later

test "a log gains just the faults that were picked, in whatever order" (picks: [Number; 6])
    with scenarios, test_tabs {
  set_time_limit(2m)
  play(() => {
    olga = full_desk()
    tab = olga.open_tab("/nights/2027-03-04/log")
    for number in Set.of(picks) {
      tab.type("Any other known fault", "F-{number}")
      tab.press("enter")
    }

    tab.click("Save the log")
    meant = Set.of(picks.map(it => Int(it)) + [in_the_log])
    expect olga.send(Server.night_log.entry(march(4))).came_back
      == List.filled_by(titles.size, i => i + 1).filter(it => meant.has(it))
  })
}
