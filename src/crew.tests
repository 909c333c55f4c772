// What the scenes share. Each begins at 06:00 in Chile on March 1, 2027, as the night of February
// 28 is ending.
import calls { Edit, Seen }
import test_tabs { BrowserTab, css }
import time { Date }
import server/scenarios { TestClient, wait }
import ../share/vocabulary { Stage }
import ./account { signed_in }
import ./calendar { clock }
import ./clock_spans { ClockTime, Tick, TypedSpan }
import ./conditions
import ./desk { Summary }
import ./faults
import ./forecasts { HoursForm }
import ./history { Event }
import ./log_form { LogForm }
import ./night_log
import ./nights { Logged }
import ./people { id_of, invited }
import ./records { Notes, Report, TestLength, Title, Triggers }
import ./repairs
import ./reports { NewFault }
import ./tonight

// The ids of some of the usual conditions.
pub const cold = 1
pub const wind = 2
pub const spectrograph = 5
pub const camera = 6
pub const dome_open = 8

// Returns Olga, an operator, and Ed, an engineer, at a desk that has the usual conditions.
pub fn on_duty() -> (TestClient, TestClient) {
  ((olga, _), (ed, _)) = (invited("olga", :operator), invited("ed", :engineer))
  olga.send(Server.conditions.add_usual())
  (olga, ed)
}

// Day 0 is February 28.
pub fn march(day: Int) -> Date {
  Date { year: 2027, month: 2, day: 28 }.plus_days(day) else panic("that's this year")
}

// Lets time pass until this hour of a day in March, in Chile. The desk has no timed jobs, so the
// clock can get there in a couple of jumps.
pub fn wait_until(day: Int, hour: Int, minute: Int = 0) {
  wait(calendar.begins(march(day)) + 1h * (hour - 18) + 1m * minute - Clock.now(), jumps: 2)
}

pub fn report(
  operator: TestClient,
  title: Title,
  triggers: Triggers,
  minutes: TestLength = 60,
  first_seen: Int = 0,
) -> Int {
  operator.send(Server.reports.add(NewFault {
    report: Report { title, conditions: triggers, minutes },
    first_seen: march(first_seen),
  }))
}

// Gives a fault these conditions in place of its own.
pub fn amend(operator: TestClient, number: Int, triggers: Triggers) {
  was = operator.send(Server.faults.one(number)).report
  _ = operator.send(Server.reports.amend(number, Edit.of(was, Report {
    ..was,
    conditions: triggers,
  })))
}

pub fn set_length(operator: TestClient, number: Int, minutes: TestLength) {
  was = operator.send(Server.faults.one(number)).report
  _ = operator.send(Server.reports.amend(number, Edit.of(was, Report { ..was, minutes })))
}

pub fn summary(reader: TestClient, number: Int) -> Summary {
  reader.send(Server.faults.one(number)).summary
}

pub fn repair(engineer: TestClient, number: Int) {
  engineer.send(Server.repairs.add(Seen.of(summary(engineer, number)), "Replaced the bearing."))
}

// Each is written as in "22:15–01:30".
pub fn typed_spans(spans: [Text]) -> List<TypedSpan> {
  List.filled_by(spans.size, i => {
    times =
      spans[i].split_text("–").map(it => ClockTime.of(clock(it)) else panic("it has no seconds"))
    TypedSpan { id: i, from: times[0], to: times[1] }
  })
}

// A night's form, by default with a row for each of the usual conditions. Each of `spans` is a
// condition and one of its spans, as in `(wind, "22:15–01:30")`.
pub fn form(
  ticked: [Int],
  came_back: List<Int> = [],
  spans: [(Int, Text)] = [],
  last_id: Int = 10,
) -> LogForm {
  ticks = List.filled_by(last_id, i => {
    own = typed_spans(spans.filter(it => it.0 == i + 1).map(it => it.1))
    Tick { condition: i + 1, spans: if ticked.has(i + 1) { own } else { none } }
  })

  LogForm { ticks, came_back }
}

// Logs a night in March, or corrects its log.
pub fn log(
  operator: TestClient,
  day: Int,
  ticked: List<Int>,
  came_back: List<Int> = [],
  reason: Notes = "",
  spans: [(Int, Text)] = [],
  notes: Notes = "",
) {
  was = operator.send(Server.log_form.entry(march(day)))
  typed = form(ticked, came_back: came_back, spans: spans, last_id: ticked.max() else 0)
  _ = operator.send(
    Server.night_log.save(march(day), Edit.of(was, LogForm { ..typed, notes, reason }))
  )
}

pub fn forecast(operator: TestClient, day: Int, expected: [Int]) {
  for id in expected {
    operator.send(Server.forecasts.set_expected(id, march(day), true))
  }
}

// Gives an expected condition these spans in place of its own.
pub fn expect_hours(operator: TestClient, day: Int, id: Int, spans: [Text]) {
  expected = operator.send(Server.tonight.plan()).expected
  was = expected.first_where(it => it.condition == id)?.hours else HoursForm {}
  typed = HoursForm { spans: typed_spans(spans) }
  _ = operator.send(Server.forecasts.set_hours(id, march(day), Edit.of(was, typed)))
}

// Each version of a night's log, oldest first.
pub fn versions(reader: TestClient, day: Int) -> List<Logged> {
  latest = reader.send(Server.nights.one(march(day))).logged else return []
  reader.send(Server.nights.earlier_versions(march(day))).reversed() + [latest]
}

// The fields of the two searches for a fault.
pub const log_search = "Any other known fault"
pub const duplicate_search = "Duplicate of (optional)"

// What a search for a fault offers for these words.
pub fn offered(tab: BrowserTab, field: Str, words: Str) -> List<Text> {
  tab.type(field, words)
  tab.texts(css("[role=option]"))
}

// ## A crew of three

// Olga and Omar are operators, and Ed is an engineer.
pub data Crew { olga: TestClient, omar: TestClient, ed: TestClient }

pub fn Crew.new() -> Crew {
  ((olga, ed), (omar, _)) = (on_duty(), invited("omar", :operator))
  Crew { olga, omar, ed }
}

pub fn make_operator(name: Str) {
  admin = signed_in("admin")
  admin.send(Server.people.set_role(id_of(admin, name), :operator))
}

// Olga saves a night's form at this hour of its morning.
pub fn Crew.work(
  self,
  day: Int,
  ticked: List<Int>,
  came_back: List<Int> = [],
  spans: [(Int, Text)] = [],
  hour: Int = 7,
) {
  wait_until(day + 1, hour)
  log(@olga, day, ticked, came_back: came_back, spans: spans)
}

// A fault's stage, and its nights of proof.
pub fn Crew.standing(self, number: Int) -> (Stage, Int) {
  fault = summary(@ed, number)
  (fault.stage, fault.proofs)
}

pub fn Crew.history(self, number: Int) -> List<Event> {
  @ed.send(Server.faults.one(number)).history
}

// The faults whose repairs a night is credited with.
pub fn Crew.credited(self, day: Int) -> List<Int> {
  @ed.send(Server.nights.one(march(day))).credits.map(it => it.fault.number)
}

// The faults that a night's log has coming back.
pub fn Crew.came_back(self, day: Int) -> List<Int> {
  (@ed.send(Server.nights.one(march(day))).logged?.came_back else []).map(it => it.number)
}

// The conditions that a night's log has.
pub fn Crew.ticked(self, day: Int) -> List<Int> {
  (@ed.send(Server.nights.one(march(day))).logged?.conditions else []).map(it => it.id)
}

// What a fault's own screen and the list of faults call its stage.
pub fn Crew.badge(self, number: Int) -> Text {
  tab = @ed.open_tab("/faults/{number}")
  [badge] = tab.texts(css("header .badge")) else panic("it has one")
  tab.visit("/faults?show=every")
  expect tab.texts(css("tr:has(a[href='/faults/{number}']) .badge")) == [badge]
  tab.close()
  badge
}

// The longest stretch that a fault's chart gives for each night.
pub fn Crew.chart(self, number: Int) -> List<Text> {
  tab = @olga.open_tab("/faults/{number}")
  minutes = tab.texts(css(".night .minutes"))
  tab.close()
  minutes
}
