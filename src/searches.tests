// The searches for a fault, in a night's log and in a withdrawal.
import test_tabs { BrowserTab, css, role }
import server/scenarios { TestClient }
import ./crew {
  cold, Crew, duplicate_search, log, log_search, march, offered, on_duty, repair, report,
  wait_until, wind,
}
import ./log_form
import ./main { play }
import ./nights
import ./openings { two_nights_proved }
import ./records { Title }
import ./reports { withdraw_as }

// There's a fault of every kind, and numbers and titles that have other faults' numbers in them.
const titles: List<Title> = [
  "Awaits proof",
  "Closed",
  "Reopened",
  "Withdrawn",
  "In the log",
  "Seen later",
  "Like F-1, f-6 and F-13",
  "Eighth",
  "Ninth",
  "Tenth",
  "Eleventh",
  "Twelfth",
]

const withdrawn = 4
const in_the_log = 5
const seen_later = 6

// Returns the operator, on the morning of March 6. The night of March 4 has a log.
fn full_desk() -> TestClient {
  (olga, ed) = on_duty()
  for number in 1..=titles.size {
    if number == seen_later {
      for repaired in 1..=3 { repair(ed, repaired) }
      wait_until(6, 8)
    }

    first_seen = if number == seen_later { 5 } else { 0 }
    _ = report(
      olga,
      titles[number - 1],
      if number == 1 { [wind] } else { [cold] },
      first_seen: first_seen,
    )
  }

  for day in 1..=3 {
    log(olga, day, [cold], came_back: if day == 1 { [3] } else { [] })
  }

  log(olga, 4, [], came_back: [in_the_log])
  withdraw_as(olga, withdrawn)
  olga
}

fn label(number: Int) -> Text { "F-{number} {titles[number - 1]}" }

// Types every number in every way, and each title of a fault that can be chosen.
fn check_search(tab: BrowserTab, field: Str, ruled_out: [Int]) {
  for number in 0..=titles.size + 1 {
    can_be_chosen = 1 <= number <= titles.size and not ruled_out.has(number)
    for words in ["F-{number}", "f-{number}", " F-{number} "] {
      expect offered(tab, field, words) == if can_be_chosen { [label(number)] } else { [] }
    }

    if can_be_chosen {
      expect offered(tab, field, titles[number - 1]).has(label(number))
    }
  }

  expect offered(tab, field, "F-{"1".repeat(30)}").is_empty()
}

test "the log's search finds every fault, and by number no other" with scenarios, test_tabs {
  set_time_limit(2m)
  play(() => {
    tab = full_desk().open_tab("/nights/2027-03-04/log")
    check_search(tab, log_search, ruled_out: [seen_later])
  })
}

test "the withdrawal's search finds every fault that can be chosen, and by number no other"
    with scenarios, test_tabs {
  set_time_limit(2m)
  play(() => {
    tab = full_desk().open_tab("/faults/8")
    tab.click("Withdraw")
    check_search(tab, duplicate_search, ruled_out: [8, withdrawn, seen_later])
  })
}

type Number = Int where 1 <= it <= 12 and it != seen_later

test "a log gains just the faults that were picked, in whatever order" (picks: [Number; 6])
    with scenarios, test_tabs {
  set_time_limit(2m)
  play(() => {
    olga = full_desk()
    tab = olga.open_tab("/nights/2027-03-04/log")
    for number in Set.of(picks) {
      tab.type(log_search, "F-{number}")
      tab.press("enter")
    }

    tab.click("Save the log")
    meant = Set.of(picks.map(it => Int(it)) + [in_the_log])
    expect olga.send(Server.log_form.entry(march(4))).came_back
      == List.filled_by(titles.size, i => i + 1).filter(it => meant.has(it))
  })
}

// F-1 awaits proof, and the rest need a repair.
fn with_faults_up_to(last: Int) -> Crew {
  team = two_nights_proved()
  for _ in 2..=last { _ = report(team.olga, "Guider drifts", [wind]) }
  team
}

test "searching for F-1 ticks F-1, and nothing else" with scenarios, test_tabs {
  play(() => {
    team = with_faults_up_to(20)
    tab = team.olga.open_tab("/nights/2027-03-03/log")
    tab.click("Deep cold")
    tab.type(log_search, "F-1")
    tab.press("enter")
    expect tab.is_checked("F-1 Dome shutter stalls came back")
    expect not tab.has_text(css("form"), "Guider drifts")

    expect offered(tab, log_search, "shutter") == ["F-1 Dome shutter stalls"]
    tab.press("enter")
    expect tab.is_checked("F-1 Dome shutter stalls came back")
    tab.click("Save the log")
    expect team.came_back(3) == [1] and team.standing(1).0 is :reopened
  })
}

test "a number may have spaces or a leading zero, and a bare digit is searched for as words"
    with scenarios, test_tabs {
  play(() => {
    tab = with_faults_up_to(12).olga.open_tab("/nights/2027-03-03/log")
    for words in [" f-1 ", "F-01"] {
      expect offered(tab, log_search, words) == ["F-1 Dome shutter stalls"]
    }

    for words in ["F-0", "F-99", "F-99999999999999999999999"] {
      expect offered(tab, log_search, words).is_empty()
    }

    expect offered(tab, log_search, "1") == [
      "F-1 Dome shutter stalls",
      "F-10 Guider drifts",
      "F-11 Guider drifts",
      "F-12 Guider drifts",
    ]
  })
}

test "in a withdrawal, a number offers its fault alone, or nothing" with scenarios, test_tabs {
  play(() => {
    tab = with_faults_up_to(20).olga.open_tab("/faults/2")
    tab.click("Withdraw")
    expect offered(tab, duplicate_search, "f-1") == ["F-1 Dome shutter stalls"]
    expect offered(tab, duplicate_search, "F-2").is_empty()
  })
}

test "a fault that's typed but not picked isn't saved as a quiet night" with scenarios, test_tabs {
  play(() => {
    (olga, _) = on_duty()
    _ = report(olga, "Dome sticks", [cold])
    tab = olga.open_tab("/nights/2027-02-28/log")
    tab.type(log_search, "F-1")
    tab.click("Save the log")
    expect olga.send(Server.nights.one(march(0))).logged is none
    expect tab.has_text(
      css("form"),
      "Under “Any other known fault”, pick a fault or clear the search.",
    )

    tab.type(log_search, "dome")
    tab.click(role(:option, "F-1 Dome sticks"))
    tab.click("Save the log")
    expect tab.is_visible("Came back: F-1 Dome sticks")
  })
}

test "no log is saved with words left in the search, however it's sent" with scenarios, test_tabs {
  play(() => {
    (olga, _) = on_duty()
    for title in ["Dome sticks", "Dome leaks"] { _ = report(olga, title, [cold]) }
    tab = olga.open_tab("/nights/2027-02-28/log")
    picked: List<Int> = each([], [2])
    for number in picked {
      tab.type(log_search, "F-{number}")
      tab.press("enter")
    }

    tab.type(log_search, each("F-1 Dome sticks", "dome", "no such fault"))
    if each(true, false) {
      tab.click("Save the log")
    } else {
      tab.press_in("Save the log", "enter")
    }

    expect olga.send(Server.nights.one(march(0))).logged is none

    tab.type(log_search, "")
    tab.click("Save the log")
    expect olga.send(Server.nights.one(march(0))).logged?.came_back.map(it => it.number) == picked
  })
}
