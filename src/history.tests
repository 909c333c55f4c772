import calls { Edit }
import test_tabs { css }
import server/scenarios { TestClient }
import ./calendar
import ./crew { cold, log, march, on_duty, repair, report, wait_until, wind }
import ./faults
import ./main { play }
import ./openings { two_nights_proved }
import ./people { invited }
import ./reports { NewFault, withdraw_as }
import ./night_log

test "a fault's history is in the order that it happened, however late it was logged"
    with scenarios, test_tabs {
  play(() => {
    (olga, ed) = on_duty()
    dome = report(olga, "Dome sticks", [cold])
    for day in [1, 5, 9] {
      wait_until(day, 12)
      repair(ed, dome)
    }

    // The first repair fails at once, so its three quiet nights close nothing.
    wait_until(13, 12)
    for day in reverse 1..=12 {
      log(olga, day, [cold], came_back: if day is 1 | 8 { [dome] } else { [] })
    }

    tab = olga.open_tab("/faults/1")
    expect tab.texts(css(".history strong")) == [
      "Reported",
      "Repaired",
      "Came back on the night of Mar 1, 2027",
      "Repaired",
      "Closed on the night of Mar 7, 2027",
      "Came back on the night of Mar 8, 2027",
      "Repaired",
      "Closed on the night of Mar 11, 2027",
    ]
    expect tab.has_text(css(".standing"), "It has held on 4 nights that tested it.")
  })
}

test "a night that's logged late moves a closing to the third night, and to its signer"
    with scenarios, test_tabs {
  play(() => {
    team = two_nights_proved()
    wait_until(6, 12)
    for day in [4, 5] { log(team.olga, day, [cold]) }
    expect closings_in(team.history(1)) == [(:closed(march(4)), "olga")]

    log(team.omar, 3, [cold])
    expect closings_in(team.history(1)) == [(:closed(march(3)), "omar")]
    expect team.standing(1) == (:closed, 5)
    expect team.ed.open_tab("/nights/2027-03-04")
      .is_visible("No fault's latest repair is credited with this night.")
  })
}

fn closings_in(history: [Event]) -> List<(Happening, Text)> {
  history.filter(it => it.what is :closed(_)).map(it => (it.what, Text(it.by.name)))
}

test "one operator's amendment isn't shown over another's name" with scenarios, test_tabs {
  play(() => {
    ((olga, _), (pia, _)) = (on_duty(), invited("pia", :operator))
    was = Report { title: "Dome sticks", details: "It's the motor.", conditions: [cold] }
    dome = olga.send(Server.reports.add(NewFault { report: was, first_seen: march(0) }))
    _ = pia.send(Server.reports.amend(dome, Edit.of(was, Report { ..was, details: "It's ice." })))

    tab = olga.open_tab("/faults/1")
    expect tab.texts(css(".history small"))
      == ["olga · Mar 1, 2027, 06:00", "pia · Mar 1, 2027, 06:00"]
    expect tab.texts(css(".history p"))
      == ["It's the motor.", "Changed the details from “It's the motor.” to “It's ice.”."]
    expect tab.texts(css("[aria-label=Details] p")) == ["It's ice."]
  })
}

fn wordings() -> List<Report> {
  titles: List<records.Title> = ["Dome sticks", "Shutter jams"]
  accounts: List<records.Notes> = ["", "It's the motor.", "It's ice."]
  titles.flat_map(title => accounts.map(details => Report { title, details, conditions: [cold] }))
}

test "an amendment adds one entry, with the old words and the new, and rewrites none"
    with scenarios {
  play(() => {
    (olga, _) = on_duty()
    for first in wordings() {
      number = olga.send(Server.reports.add(NewFault { report: first, first_seen: march(0) }))
      for other in wordings() {
        check_amendment(olga, number, first, other)
        check_amendment(olga, number, other, first)
      }
    }
  })
}

fn check_amendment(operator: TestClient, number: Int, was: Report, became: Report) {
  before = operator.send(Server.faults.one(number)).history
  _ = operator.send(Server.reports.amend(number, Edit.of(was, became)))
  after = operator.send(Server.faults.one(number)).history
  expect after.size == before.size + Int(was != became) and after[..before.size] == before

  told = after[after.size - 1].text
  expect was.title == became.title or (told.contains(was.title) and told.contains(became.title))
  expect was.details == became.details
    or (told.contains(was.details) and told.contains(became.details))
}

test "an amendment neither makes up nor erases an earlier repair's closing" with scenarios {
  play(() => {
    ((olga, ed), had_closed) = (on_duty(), each(false, true))
    dome = report(olga, "Dome sticks", if had_closed { [cold] } else { [cold, wind] })
    repair(ed, dome)
    wait_until(5, 12)
    for day in 1..=3 { log(olga, day, [cold]) }
    log(olga, 4, [cold], came_back: [dome])
    repair(ed, dome)

    was = olga.send(Server.faults.one(dome)).report
    became = Report { ..was, conditions: if had_closed { [cold, wind] } else { [cold] } }
    _ = olga.send(Server.reports.amend(dome, Edit.of(was, became)))
    expect olga.send(Server.faults.one(dome)).history.any(it => it.what is :closed(_)) == had_closed
  })
}

test "a new length neither makes up nor erases an earlier repair's closing" with scenarios {
  play(() => {
    ((olga, ed), had_closed) = (on_duty(), each(false, true))
    dome = report(olga, "Dome sticks", [cold], minutes: if had_closed { 60 } else { 61 })
    repair(ed, dome)
    wait_until(5, 12)
    for day in 1..=3 { log(olga, day, [cold], spans: [(cold, "22:00–23:00")]) }
    log(olga, 4, [cold], came_back: [dome], spans: [(cold, "22:00–22:01")])
    repair(ed, dome)
    crew.set_length(olga, dome, if had_closed { 61 } else { 60 })
    expect olga.send(Server.faults.one(dome)).history.any(it => it.what is :closed(_)) == had_closed
  })
}

test "a strike-out from before reasons were asked for is shown with none" {
  (begins, ends) = (calendar.begins(march(1)), calendar.ends(march(1)))
  signed = records.Stamp { user_id: "olga", at: ends }
  quiet = Night { date: march(1), begins, ends, entry: records.Entry {}, signed, version: 2 }
  bad = Night { ..quiet, entry: records.Entry { came_back: [1] }, version: 1 }
  expect recurrences(State {}, 1, march(1), [bad, quiet]).map(it => (it.what, it.strike))
    == [(:struck_out(march(1)), Strike { by: Byline { name: "", at: ends }, reason: none })]
}

// ## Whose name is on a recurrence

// The lines of a fault's history that tell of night 3.
pub fn told_of_night_3(reader: TestClient, number: Int) -> List<Text> {
  tab = reader.open_tab("/faults/{number}")
  lines = tab.texts(css(".history li:has(a[href='/nights/2027-03-03']) :is(small, p)"))
  tab.close()
  lines
}

pub const olgas_note: List<Text> = ["Night's notes by olga · Mar 4, 2027, 07:00", "Clear"]

test "a recurrence stays Omar's and a note stays Olga's, whatever is saved later"
    with scenarios, test_tabs {
  play(() => {
    team = two_nights_proved()
    _ = report(team.olga, "Guider drifts", [wind])
    log(team.olga, 3, [cold], spans: [(cold, "22:00–22:30")], notes: "Clear")
    wait_until(4, 8)
    team.omar.send(Server.night_log.add_recurrence(march(3), 1))
    wait_until(4, 9)
    team.olga.send(Server.night_log.add_recurrence(march(3), 2))
    log(team.olga, 3, [cold], came_back: [1, 2], spans: [(cold, "22:00–23:00")], notes: "Clear")
    expect told_of_night_3(team.ed, 1) == ["omar · Mar 4, 2027, 08:00"] + olgas_note

    wait_until(4, 10)
    log(team.olga, 3, [], came_back: [2], reason: "It was the interlock.", notes: "Clear")
    struck = ["Logged by omar · Mar 4, 2027, 08:00"]
      + olgas_note
      + ["Struck out by olga · Mar 4, 2027, 10:00", "It was the interlock."]
    expect told_of_night_3(team.ed, 1) == struck

    wait_until(4, 11)
    team.olga.send(Server.night_log.add_recurrence(march(3), 1))
    expect told_of_night_3(team.ed, 1) == struck + ["olga · Mar 4, 2027, 11:00"] + olgas_note
  })
}

test "a note that's changed is its new writer's, and one that's cleared is nobody's"
    with scenarios, test_tabs {
  play(() => {
    team = two_nights_proved()
    log(team.olga, 3, [], came_back: [1], notes: "Clear")
    wait_until(4, 8)
    log(team.omar, 3, [], came_back: [1], notes: "Ice on the rail")
    logged = "olga · Mar 4, 2027, 07:00"
    expect told_of_night_3(team.ed, 1)
      == [logged, "Night's notes by omar · Mar 4, 2027, 08:00", "Ice on the rail"]

    log(team.omar, 3, [], came_back: [1])
    expect told_of_night_3(team.ed, 1) == [logged]
  })
}

test "a duplicate's recurrence stays Omar's when Olga fills in that night" with scenarios {
  play(() => {
    team = two_nights_proved()
    withdraw_as(team.omar, report(team.olga, "Shutter jams", [cold]), duplicate_of: 1)
    log(team.olga, 0, [cold], came_back: [1])
    expect team.history(1).filter(it => it.what is :came_back(_)).map(it => it.by.name) == ["omar"]
  })
}

test "a recurrence stays in its writer's name when a colleague signs the night off" with scenarios {
  play(() => {
    ((olga, ed), (pia, _)) = (on_duty(), invited("pia", :operator))
    dome = report(olga, "Dome sticks", [cold])
    wait_until(1, 22)
    log(olga, 1, [cold], came_back: [dome])
    before = ed.send(Server.faults.one(dome)).history
    wait_until(2, 8)
    log(pia, 1, [cold], came_back: [dome])
    expect ed.send(Server.faults.one(dome)).history == before
  })
}

type Writer = Int where 0 <= it <= 2
type Recurring = Int where 1 <= it <= 2

// The ways in which a night's log gets a new version.
type Save =
  | came_back(Recurring)
  | duplicate(Recurring)
  | form(has_first: Bool, has_second: Bool, is_cold: Bool, wording: Writer?)

// Who did something, and at what hour.
type Deed = (Text, Int)

// What a history should tell of one recurrence.
data Told { logged: Deed, notes: Text = "", notes_by: Deed? = none, struck: Deed? = none }

fn deed_of(by: Byline) -> Deed { (Text(by.name), (by.at - calendar.ends(march(0))) / 1h + 7) }

fn told_in(history: [Event]) -> List<Told> {
  history.filter(it => it.what is :came_back(_) | :struck_out(_)).map(it => Told {
    logged: deed_of(it.by),
    notes: it.text,
    notes_by: it.notes_by.map(deed_of),
    struck: it.strike.map(strike => deed_of(strike.by)),
  })
}

test "a recurrence and a note stay their writers', whoever saves that night and how" (
  saves: [(Writer, Save); 12],
) with scenarios {
  set_time_limit(2m)
  play(() => {
    names: List<Text> = ["olga", "omar", "pia"]
    operators = [on_duty().0, invited("omar", :operator).0, invited("pia", :operator).0]
    wordings: List<records.Notes> = ["", "Clear", "Cloudy"]
    for _ in 1..=2 { _ = report(operators[0], "Dome sticks", [cold]) }

    var told: List<List<Told>> = [[], []], logged = List<Int>()
    var notes: records.Notes = "", notes_by: Deed? = none
    for i, (writer, save) in saves {
      wait_until(1, 8 + i)
      (operator, was) = (operators[writer], copy logged)
      deed: Deed = (names[writer], 8 + i)
      match save {
        :came_back(number) => {
          operator.send(Server.night_log.add_recurrence(march(0), number))
          logged.push(number)
        }
        :duplicate(number) => {
          withdraw_as(operator, report(operator, "Shutter jams", [cold]), duplicate_of: number)
          logged.push(number)
        }
        :form(has_first, has_second, is_cold, wording) => {
          logged = [1, 2].filter(it => if it == 1 { has_first } else { has_second })
          if wording is some(choice) and wordings[choice] != notes {
            notes = wordings[choice]
            notes_by = if notes.is_empty() { none } else { deed }
          }

          ticked: List<Int> = if is_cold { [cold] } else { [] }
          log(operator, 0, ticked, came_back: logged, reason: "A mistake.", notes: notes)
        }
      }

      for number in 1..=2 {
        edit own = told[number - 1]
        if logged.has(number) and not was.has(number) { own.push(Told { logged: deed }) }
        if logged.has(number) {
          own[own.size - 1] = Told { ..own[own.size - 1], notes, notes_by }
        } else if was.has(number) {
          own[own.size - 1].struck = deed
        }

        expect told_in(operator.send(Server.faults.one(number)).history) == own
      }
    }
  })
}
