// Withdrawing a report as a duplicate. sightings.tests has what happens if it's then seen again.
import calls { Seen }
import tasks
import test_tabs { BrowserTab, css }
import time
import server/scenarios { TestClient }
import ./account { signed_in }
import ./clock_spans
import ./crew { cold, Crew, duplicate_search, log, march, offered, report, versions, wait_until }
import ./faults
import ./history { Event }
import ./log_form
import ./main { play }
import ./night_log
import ./nights { Logged }
import ./people { invited }
import ./records { Title }
import ./reports { withdraw_as }
import ./tonight

// F-1 and F-2 were first seen on February 26, and nights 1 to 3 have closed both.
fn both_closed() -> Crew {
  team = Crew()
  for title in ["Dome sticks", "Oil is slow"] {
    _ = report(team.olga, title, [cold], first_seen: -2)
  }

  wait_until(1, 12)
  for number in 1..=2 { crew.repair(team.ed, number) }
  for day in 1..=3 { team.work(day, [cold]) }
  team
}

// Omar reports F-3 on March 6 at 12:00.
fn Crew.report_again(self, first_seen: Int) {
  wait_until(6, 12)
  _ = report(@omar, "Shutter jams", [cold], first_seen: first_seen)
}

// The night of each recurrence in a fault's history, and whose name it's in.
fn Crew.recurrences(self, number: Int) -> List<(time.Date, Text)> {
  @history(number).filter_map(event => {
    :came_back(night) = event.what else return none
    some((night, Text(event.by.name)))
  })
}

// Every version of every night from February 26 to March 5.
pub fn whole_log(reader: TestClient) -> List<List<Logged>> {
  List.filled_by(8, i => versions(reader, i - 2))
}

// The reports that a fault's history names as its duplicates, and who withdrew each.
pub fn duplicates_in(history: [Event]) -> List<(Int, Text)> {
  history.filter_map(event => {
    :duplicated_by(duplicate) = event.what else return none
    some((duplicate.number, Text(event.by.name)))
  })
}

// Olga signs off night 4 with hours and a note. Omar reports F-3 from that night, and withdraws it
// as a duplicate of F-1.
fn with_duplicate_withdrawn() -> Crew {
  team = both_closed()
  wait_until(5, 5, minute: 30)
  log(team.olga, 4, [cold], spans: [(cold, "22:00–04:00")], notes: "Clear")
  team.report_again(4)
  expect team.standing(1) == (:closed, 4) and team.standing(2) == (:closed, 4)
  withdraw_as(team.omar, 3, duplicate_of: 1)
  team
}

test "a duplicate reopens its fault, and the rest of the night stays" with scenarios {
  play(() => {
    team = with_duplicate_withdrawn()
    expect team.standing(1).0 is :reopened and team.recurrences(1) == [(march(4), "omar")]
    expect team.standing(3).0 is :withdrawn and team.standing(2) == (:closed, 4)

    [earlier, latest] = versions(team.ed, 4) else panic("it has two versions")
    expect earlier.came_back.is_empty() and latest.came_back.map(it => it.number) == [1]
    expect latest == Logged { ..earlier, came_back: latest.came_back, by: latest.by }
    expect latest.notes == "Clear" and latest.signed_off == earlier.by and earlier.by.name == "olga"
    expect clock_spans.saved_spans(team.olga, 4) == [(cold, "22:00–04:00")]
  })
}

test "the duplicate and its fault each link to the other" with scenarios, test_tabs {
  play(() => {
    team = with_duplicate_withdrawn()
    expect [1, 2, 3].map(it => team.badge(it))
      == ["Reopened", "Closed", "Withdrawn, duplicate of F-1"]

    tab = team.ed.open_tab("/faults/3")
    expect tab.texts(css(".history strong"))
      == ["Reported", "Withdrawn as a duplicate of F-1 Dome sticks"]
    tab.click("F-1")
    expect tab.address() == "/faults/1"
    expect tab.texts(css(".history strong"))[3..]
      == ["Came back on the night of Mar 4, 2027", "Duplicate withdrawn: F-3 Shutter jams"]
    expect tab.texts(css(".history small"))[3..] == [
      "omar · Mar 6, 2027, 12:00",
      "Night's notes by olga · Mar 5, 2027, 05:30",
      "omar · Mar 6, 2027, 12:00",
    ]
    expect tab.texts(css(".history p")).last() == "A mistake."
    tab.click("F-3 Shutter jams")
    expect tab.address() == "/faults/3"
  })
}

test "striking the recurrence out doesn't undo the withdrawal" with scenarios, test_tabs {
  play(() => {
    team = with_duplicate_withdrawn()
    log(team.olga, 4, [cold], reason: "It was the interlock.", spans: [(cold, "22:00–04:00")])
    expect team.standing(1) == (:closed, 4) and team.badge(3) == "Withdrawn, duplicate of F-1"
    expect team.history(1).any(it => it.what == :struck_out(march(4)))
    expect duplicates_in(team.history(1)) == [(3, "omar")]
  })
}

test "a night that nobody logged gets just the recurrence" with scenarios {
  play(() => {
    team = both_closed()
    team.report_again(5)
    withdraw_as(team.omar, 3, duplicate_of: 1)
    expect team.standing(1).0 is :reopened

    [only] = versions(team.ed, 5) else panic("it has one version")
    expect only.came_back.map(it => it.number) == [1]
    expect only.conditions is none and only.notes == "" and only.signed_off is none
    expect team.olga.send(Server.tonight.plan()).to_sign_off.has(march(5))
  })
}

test "a duplicate from before the repair doesn't count against it" with scenarios {
  play(() => {
    team = both_closed()
    team.report_again(0)
    withdraw_as(team.omar, 3, duplicate_of: 1)
    expect team.recurrences(1) == [(march(0), "omar")] and team.standing(1) == (:closed, 3)
  })
}

test "a log that has the recurrence already stays as it is" with scenarios {
  play(() => {
    team = both_closed()
    team.report_again(4)
    team.olga.send(Server.night_log.add_recurrence(march(4), 1))
    before = whole_log(team.ed)
    withdraw_as(team.omar, 3, duplicate_of: 1)
    expect whole_log(team.ed) == before and versions(team.ed, 4).size == 1
    expect team.recurrences(1) == [(march(4), "olga")] and team.standing(3).0 is :withdrawn
    expect duplicates_in(team.history(1)) == [(3, "omar")]
  })
}

fn Crew.expect_nothing_saved(self) {
  expect versions(@ed, 4).is_empty()
  expect @standing(1) == (:closed, 3) and @standing(3).0 is not :withdrawn
  expect not @history(3).any(it => it.what is :withdrawn(_))
}

test "a refusal saves neither the withdrawal nor the recurrence" with scenarios {
  play(() => {
    team = both_closed()
    team.report_again(4)
    _ = report(team.omar, "Fan rattles", [cold], first_seen: 3)
    withdraw_as(team.omar, 4)
    for (original, why) in [(3, "of itself"), (4, "has been withdrawn"), (99, "no fault with")] {
      expect withdraw_as(team.omar, 3, duplicate_of: original) fails e and e.message.contains(why)
      team.expect_nothing_saved()
    }

    seen = Seen.of(crew.summary(team.omar, 3))
    var blank = team.omar.new_call(Server.reports.withdraw(seen, "Same.", duplicate_of: 1))
    blank.body = blank.body.replace("Same.", " ")
    expect blank.send().status() == 400
    team.expect_nothing_saved()

    for person in [copy team.ed, signed_in("admin")] {
      expect withdraw_as(person, 3, duplicate_of: 1) fails e and e.kind is :forbidden
      team.expect_nothing_saved()
    }

    crew.repair(team.ed, 3)
    expect withdraw_as(team.omar, 3, duplicate_of: 1) fails e
      and e.message.contains("has been repaired")
    team.expect_nothing_saved()
  })
}

test "a reason that names a fault chooses none" with scenarios, test_tabs {
  play(() => {
    team = both_closed()
    team.report_again(2)
    before = whole_log(team.ed)
    team.omar.send(Server.reports.withdraw(Seen.of(crew.summary(team.omar, 3)), "Duplicate of F-1"))
    expect whole_log(team.ed) == before
    expect team.badge(3) == "Withdrawn" and team.standing(1) == (:closed, 3)
    expect duplicates_in(team.history(1)).is_empty()
  })
}

test "a duplicate can be from the night when its fault was first seen, but not from before"
    with scenarios {
  play(() => {
    team = both_closed()
    team.report_again(-3)
    expect withdraw_as(team.omar, 3, duplicate_of: 1) fails e
      and e.message.contains("F-3 was seen before F-1")
    expect versions(team.ed, -3).is_empty() and team.standing(3).0 is :open

    _ = report(team.omar, "Dome is stuck", [cold], first_seen: -2)
    withdraw_as(team.omar, 4, duplicate_of: 1)
    expect team.recurrences(1) == [(march(-2), "omar")]
  })
}

test "a withdrawn report that has since come back can be chosen" with scenarios {
  play(() => {
    team = both_closed()
    team.report_again(3)
    withdraw_as(team.omar, 3)
    team.olga.send(Server.night_log.add_recurrence(march(4), 3))
    _ = report(team.omar, "Shutter is stuck", [cold], first_seen: 5)
    withdraw_as(team.omar, 4, duplicate_of: 3)
    expect team.recurrences(3) == [(march(4), "olga"), (march(5), "omar")]
  })
}

test "another fault that came back that night keeps its history, with the same name on it"
    with scenarios {
  play(() => {
    team = both_closed()
    team.report_again(4)
    log(team.olga, 4, [cold], came_back: [2])
    before = team.ed.send(Server.faults.one(2))
    withdraw_as(team.omar, 3, duplicate_of: 1)
    expect team.ed.send(Server.faults.one(2)) == before

    // Nor does a later sign-off make either recurrence the signer's.
    log(invited("pia", :operator).0, 4, [cold], came_back: [1, 2])
    expect team.recurrences(1) == [(march(4), "omar")]
    expect team.recurrences(2) == [(march(4), "olga")]
  })
}

test "of two reports that are withdrawn as each other's duplicate at once, one stays"
    with scenarios {
  play(() => {
    team = Crew()
    _ = report(team.omar, "Shutter jams", [cold], first_seen: 0)
    _ = report(team.olga, "Shutter is stuck", [cold], first_seen: 0)
    (operators, seen) =
      ([copy team.omar, copy team.olga], [1, 2].map(it => crew.summary(team.ed, it)))
    replies = simulate(only: [], () => tasks.map_index(2, i => {
      operators[i].post_call(
        Server.reports.withdraw(Seen.of(seen[i]), "Same.", duplicate_of: 2 - i)
      )
    }))

    expect replies.map(reply => reply.status()).sorted() == [200, 400]
    (gone, kept) = if replies[0].status() == 200 { (1, 2) } else { (2, 1) }
    expect team.standing(gone).0 is :withdrawn and team.standing(kept).0 is :open
    expect versions(team.ed, 0).map(it => it.came_back.map(fault => fault.number)) == [[kept]]
  })
}

test "a withdrawal and its recurrence are saved together, even if the server or its disk fails"
    with scenarios {
  set_time_limit(2m)
  play(() => {
    (olga, _) = crew.on_duty()
    _ = report(olga, "Dome sticks", [cold], first_seen: -2)
    _ = report(olga, "Shutter jams", [cold], first_seen: 0)
    same_call = olga.with_header("idempotency-key", "duplicate")
    withdrawing = Server.reports.withdraw(Seen.of(crew.summary(olga, 2)), "Same.", duplicate_of: 1)
    _ = simulate(() => same_call.post_call(withdrawing))
    expect (crew.summary(olga, 2).stage is :withdrawn)
      == (olga.send(Server.log_form.entry(march(0))).came_back == [1])

    same_call.send(withdrawing)
    expect crew.summary(olga, 2).stage is :withdrawn
    expect olga.send(Server.log_form.entry(march(0))).came_back == [1]
    expect olga.send(Server.nights.earlier_versions(march(0))).is_empty()
  })
}

// ## The form

// Omar opens the form for F-3, and gives a reason.
fn Crew.open_form(self) -> BrowserTab {
  tab = @omar.open_tab("/faults/3")
  tab.click("Withdraw")
  tab.type("Reason", "Ed knows of it.")
  tab
}

fn pick(tab: BrowserTab, words: Str) {
  tab.type(duplicate_search, words)
  tab.click(css("[role=option]"))
}

test "a fault is chosen by title or number, and the form says what it will log"
    with scenarios, test_tabs {
  play(() => {
    team = both_closed()
    team.report_again(4)
    tab = team.open_form()
    expect tab.count(css("dialog .alert")) == 0
    pick(tab, "oil")
    pick(tab, each("dome", "F-1", "1"))
    expect tab.texts(css("dialog .alert")) == [
      "F-1 will be logged as coming back on the night of Mar 4, 2027, in your name, unless that night's log says so already.",
    ]
    expect not tab.has_text(css("dialog"), "won't reopen it") and versions(team.ed, 4).is_empty()

    tab.click("Withdraw report")
    expect tab.is_visible("Withdrawn, duplicate of F-1") and tab.is_visible("Ed knows of it.")
    expect team.recurrences(1) == [(march(4), "omar")] and team.recurrences(2).is_empty()
  })
}

test "the form offers neither the report itself nor a withdrawn one" with scenarios, test_tabs {
  play(() => {
    team = both_closed()
    team.report_again(4)
    for title in ["Fan rattles", " Fan  hums "] {
      _ = report(team.omar, Title.of(title) else panic("it fits"), [cold], first_seen: 3)
    }

    withdraw_as(team.omar, 4)
    tab = team.open_form()
    expect offered(tab, duplicate_search, "F-")
      == ["F-1 Dome sticks", "F-2 Oil is slow", "F-5 Fan hums"]
    pick(tab, "hums")
    tab.click("Withdraw report")
    expect tab.is_visible("Withdrawn, duplicate of F-5")
  })
}

test "a fault that's typed but not picked stops the form, and clearing it chooses none"
    with scenarios, test_tabs {
  play(() => {
    team = both_closed()
    team.report_again(4)
    tab = team.open_form()
    if each(true, false) { pick(tab, "oil") }
    tab.type(duplicate_search, "dome")
    tab.press("enter")
    expect tab.is_visible("Pick a fault, or clear the search.")
    team.expect_nothing_saved()

    tab.type(duplicate_search, "")
    tab.press("tab")
    expect tab.count(css("dialog .alert")) == 0
    tab.click("Withdraw report")
    expect tab.texts(css("header .badge")) == ["Withdrawn"] and versions(team.ed, 4).is_empty()
  })
}

test "the form still needs a reason, and “Keep it” forgets the choice" with scenarios, test_tabs {
  play(() => {
    team = both_closed()
    team.report_again(4)
    tab = team.open_form()
    pick(tab, "dome")
    tab.type("Reason", " ")
    tab.click("Withdraw report")
    expect tab.count(css(".field-error")) == 1
    team.expect_nothing_saved()

    for label in ["Keep it", "Withdraw"] { tab.click(label) }
    expect tab.value(duplicate_search) == "" and tab.count(css("dialog .alert")) == 0
  })
}

test "the form says when a night is too early to reopen a fault, or to be it at all"
    with scenarios, test_tabs {
  play(() => {
    team = both_closed()
    (first_seen, warning) = each(
      (0, "F-1 was repaired after that night, so this won't reopen it."),
      (-3, "F-1 wasn't seen until Feb 26, 2027, so this report can't be that fault coming back."),
    )
    team.report_again(first_seen)
    tab = team.open_form()
    pick(tab, "dome")
    expect tab.has_text(css("dialog"), warning)
    tab.click("Withdraw report")
    expect (team.standing(3).0 is :withdrawn) == (first_seen == 0)
  })
}
