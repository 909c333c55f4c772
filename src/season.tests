// Plays untidy weeks against the server and the model in diary.tests: late logs, corrections,
// amendments, withdrawals, duplicates and repairs at any hour, across each of Chile's changes of
// clocks.
import calls { Edit }
import server/scenarios { TestClient, wait }
import ./account { signed_in }
import ./conditions
import ./crew { cold, march, spectrograph, wind }
import ./desk { Summary }
import ./diary { Card, Diary, minute_of, Page, Season, Spell }
import ./faults
import ./forecasts
import ./history { Event, Happening }
import ./main { play }
import ./night_log
import ./nights
import ./people { invited }
import ./records { Notes, Report, TestLength, Triggers }
import ./reports { NewFault, withdraw_as }
import ./tonight

// The times at which things happen, counted from the midnight before the day shift.
const stops = [7h + 5m, 12h, 17h + 50m, 18h + 5m, 27h, 30h + 50m]

// This works out Chile's time by hand, so that it can disagree with calendar.stet.
fn moment_of(stop: Int) -> Moment {
  on_the_clock = march(stop / stops.size).start_of_day() + stops[stop % stops.size]
  winter_begins = march(Season.autumn.change_day + 1).start_of_day()
  winter_ends = march(Season.spring.change_day + 1).start_of_day()
  on_the_clock + if winter_begins <= on_the_clock < winter_ends { 4h } else { 3h }
}

type Number = Int where 1 <= it <= 3
type Few = Int where 1 <= it <= 3
type NightsAgo = Int where -1 <= it <= 4
type Sky = everything | only_cold | only_wind | stormy | cold_spectra

table ticks(sky: Sky) -> Triggers {
  :everything   => [cold, wind, spectrograph]
  :only_cold    => [cold]
  :only_wind    => [wind]
  :stormy       => [cold, wind]
  :cold_spectra => [cold, spectrograph]
}

type Timing = all_night | over_midnight | until_dawn | in_turns

// Each is a condition and two hours, where 25 is 01:00.
table hours_of(timing: Timing) -> List<(Int, Int, Int)> {
  :all_night     => []
  :over_midnight => [(cold, 23, 25)]
  :until_dawn    => [(cold, 29, 31), (spectrograph, 18, 30)]
  :in_turns      => [(cold, 19, 21), (cold, 26, 29), (wind, 21, 26), (spectrograph, 20, 28)]
}

table length_of(hours: Few) -> TestLength {
  1    => 60
  2    => 120
  else => 180
}

type Step =
  | pass(stops: Few)
  | hard_nights(Few)  // Each has every condition, is quiet, and is logged the next morning.
  | repair(Number)
  | repair_all
  | log(NightsAgo, Sky, came_back: Number?)
  | add_recurrence(NightsAgo, Number)
  | amend(Number, Sky)
  | set_length(Number, hours: Few)
  | set_timing(Timing)  // Later logs and forecasts have these hours.
  | withdraw(Number, duplicate_of: Number?)
  // A new report is made, and withdrawn as this fault's duplicate.
  | report_again(NightsAgo, Number)
  | forecast(Sky)
  | rotate     // Ed and Eva swap roles.
  | hand_over  // The log passes from Olga to whichever of them is an operator, or back.

type Scene {
  clients: Map<Text, TestClient>,
  ids: Map<Text, Text>,
  diary: Diary,
  stop: Int,
  engineer_name: Text = "ed",
  relief_name: Text = "eva",
  is_relieved: Bool = false,
  timing: Timing = :all_night,
}

fn Scene.spells(self, day: Int, ticked: [Int]) -> List<Spell> {
  hours_of(@timing)
    .filter(it => ticked.has(it.0))
    .map(((id, from, to)) => (id, minute_of(day, from), minute_of(day, to)))
}

fn Scene.typed_spans(self) -> List<(Int, Text)> {
  hours_of(@timing)
    .map(((id, from, to)) => (id, "{(from % 24).zero_pad(2)}:00–{(to % 24).zero_pad(2)}:00"))
}

fn Scene.operator_name(self) -> Text {
  if @is_relieved { @relief_name } else { "olga" }
}

fn Scene.client(self, name: Str) -> TestClient { @clients.get(name) else panic("they're crew") }
fn Scene.operator(self) -> TestClient { @client(@operator_name()) }
fn Scene.engineer(self) -> TestClient { @client(@engineer_name) }

// Reports three faults, on the morning of a day.
fn Scene.new(first_day: Int) -> Scene {
  wait(moment_of(first_day * stops.size) - Clock.now(), jumps: 2)
  var clients = Map<Text, TestClient>(), ids = Map<Text, Text>()
  for name in ["olga", "ed", "eva"] {
    (client, id) = invited(name, if name == "ed" { :engineer } else { :operator })
    clients[name] = client
    ids[name] = id
  }

  diary = Diary { shift: 2 * first_day }
  var scene = Scene { clients, ids, diary, stop: first_day * stops.size }
  scene.operator().send(Server.conditions.add_usual())
  for sky in [Sky.only_cold, :stormy, :cold_spectra] { scene.report(sky, first_day - 1) }
  scene
}

fn Scene.report(edit self, sky: Sky, first_seen: Int) {
  report = Report { title: "It sticks", conditions: ticks(sky) }
  number = @operator().send(Server.reports.add(NewFault { report, first_seen: march(first_seen) }))
  @diary.cards.push(Card { number, needs: ticks(sky), first_seen })
}

fn Scene.run(edit self, steps: [Step]) {
  for step in steps {
    @take_step(step)
    for card in @diary.cards { @compare_fault(card) }
    @compare_plan()
  }

  for day in @diary.versions.keys() { @compare_night(day) }
}

fn Scene.take_step(edit self, step: Step) {
  match step {
    :pass(count) => @pass(count)
    :hard_nights(count) => for _ in 0..count {
      @pass(stops.size - @stop % stops.size)
      @log(@diary.latest_night(), Page { weather: ticks(:everything) })
    }
    :repair(number) => @repair(number)
    :repair_all => for number in 1..=3 { @repair(number) }
    :log(ago, sky, came_back) => {
      numbers = [1, 2, 3].filter(number => number == came_back)
      @log(@diary.latest_night() - ago, Page { weather: ticks(sky), came_back: numbers })
    }
    :add_recurrence(ago, number) => @add_recurrence(@diary.latest_night() - ago, number)
    :amend(number, sky) => @amend(number, ticks(sky))
    :set_length(number, hours) => @set_length(number, length_of(hours))
    :set_timing(timing) => @timing = timing
    :withdraw(number, duplicate_of) => @withdraw(number, duplicate_of.map(it => Int(it)))
    :report_again(ago, original) => {
      @report(:only_cold, @diary.latest_night() - max(0, ago))
      @withdraw(@diary.cards.size, original)
    }
    :forecast(sky) => {
      for id in ticks(:everything) {
        @operator()
          .send(Server.forecasts.set_expected(id, march(@diary.today()), ticks(sky).has(id)))
      }

      (today, typed) = (@diary.today(), @typed_spans())
      for id in ticks(sky) {
        crew.expect_hours(@operator(), today, id, typed.filter(it => it.0 == id).map(it => it.1))
      }

      @diary.forecasts[today] = Page { weather: ticks(sky), spells: @spells(today, ticks(sky)) }
    }
    :rotate => {
      (@engineer_name, @relief_name) = (copy @relief_name, copy @engineer_name)
      admin = signed_in("admin")
      for name, id in @ids {
        admin.send(
          Server.people.set_role(id, if name == @engineer_name { :engineer } else { :operator })
        )
      }
    }
    :hand_over => @is_relieved = not @is_relieved
  }
}

fn Scene.pass(edit self, count: Int) {
  week = 7 * stops.size
  is_new_week = @stop % week + count >= week
  @stop += count
  next_night = @diary.latest_night() + 1
  @diary.shift = @stop / 3
  for day in next_night..=@diary.latest_night() {
    for edit card in @diary.cards {
      card.needs_at_dusk[day] = card.needs
      card.minutes_at_dusk[day] = card.minutes
    }
  }

  wait(moment_of(@stop) - Clock.now(), jumps: 2)

  // A long scene outlasts a sign-in.
  if is_new_week {
    for name, _ in @ids { @clients[name] = signed_in(name) }
  }
}

fn Scene.could_be_true(self, day: Int, page: Page) -> Bool {
  day <= @diary.latest_night()
    and page.came_back.all(number => @diary.cards[number - 1].first_seen <= day)
    and not page.came_back.any(number => @is_duplicate(@diary.cards[number - 1]))
}

fn Scene.is_duplicate(self, card: Card) -> Bool {
  card.duplicate_of is not none and @diary.tally(card).stage is :withdrawn
}

fn Scene.is_own_repair(self, number: Int) -> Bool {
  @diary.cards[number - 1].repairers.last() == @operator_name()
}

fn Scene.amend(edit self, number: Int, needs: Triggers) {
  if @is_own_repair(number) and @diary.cards[number - 1].needs.any(id => not needs.has(id)) {
    expect crew.amend(@operator(), number, needs) fails e and e.kind is :invalid
  } else {
    crew.amend(@operator(), number, needs)
    @diary.cards[number - 1].needs = needs
  }
}

fn Scene.set_length(edit self, number: Int, minutes: TestLength) {
  if @is_own_repair(number) and minutes < @diary.cards[number - 1].minutes {
    expect crew.set_length(@operator(), number, minutes) fails e and e.kind is :invalid
  } else {
    crew.set_length(@operator(), number, minutes)
    @diary.cards[number - 1].minutes = minutes
  }
}

fn Scene.log(edit self, day: Int, page: Page) {
  struck = @diary.struck_by(day, page)
  if @could_be_true(day, page) and not struck.any(number => @is_own_repair(number)) {
    is_striking = not struck.is_empty()
    if is_striking {
      expect crew.log(@operator(), day, page.weather, came_back: page.came_back) fails e
        and e.kind is :invalid
    }

    reason: Notes = if is_striking { "A mistake." } else { "" }
    crew.log(
      @operator(),
      day,
      page.weather,
      came_back: page.came_back,
      reason: reason,
      spans: @typed_spans(),
    )
    is_past_five = @stop >= day * stops.size + 5  // Only a night's last stop is that late.
    signer: Text? = if is_past_five { @operator_name() } else { none }
    minutes_early = if @stop == day * stops.size + 5 { 10 } else { 0 }
    spells = @spells(day, page.weather)
    @diary.write(day, Page { ..page, signer, spells, minutes_early }, is_sign_off: is_past_five)
  } else {
    expect crew.log(
      @operator(),
      day,
      page.weather,
      came_back: page.came_back,
      reason: "A mistake.",
    ) fails e and e.kind is :invalid
  }
}

fn Scene.with_recurrence(self, day: Int, number: Int) -> Page {
  was = @diary.page(day)
  Page { ..was, came_back: [1, 2, 3].filter(it => it == number or was.came_back.has(it)) }
}

fn Scene.add_recurrence(edit self, day: Int, number: Int) {
  (page, adding) =
    (@with_recurrence(day, number), Server.night_log.add_recurrence(march(day), number))
  if @could_be_true(day, page) {
    @operator().send(adding)
    @diary.write(day, page)
  } else {
    expect @operator().send(adding) fails e and e.kind is :invalid
  }
}

fn Scene.repair(edit self, number: Int) {
  is_finished = @diary.tally(@diary.cards[number - 1]).stage is :closed | :withdrawn
  if is_finished or @diary.page(@diary.today()).came_back.has(number) {
    expect crew.repair(@engineer(), number) fails e and e.kind is :invalid
  } else {
    crew.repair(@engineer(), number)
    edit card = @diary.cards[number - 1]
    if not card.repair_shifts.is_empty() {
      card.past_needs.push(card.needs)
      card.past_minutes.push(card.minutes)
    }

    card.repair_shifts.push(@diary.shift)
    card.repairers.push(@engineer_name)
  }
}

fn Scene.withdraw(edit self, number: Int, duplicate_of: Int?) {
  night = @diary.cards[number - 1].first_seen
  is_fair_choice = duplicate_of.map(original => {
    original != number
      and @diary.tally(@diary.cards[original - 1]).stage is not :withdrawn
      and @could_be_true(night, Page { came_back: [original] })
  }) else true

  if not (is_fair_choice and @can_be_withdrawn(@diary.cards[number - 1])) {
    expect withdraw_as(@operator(), number, duplicate_of: duplicate_of) fails e
      and e.kind is :invalid
    return
  }

  others = @diary.cards.map(it => it.number).filter(it => it != number and it != duplicate_of)
  before = others.map(it => @gist(it))
  withdraw_as(@operator(), number, duplicate_of: duplicate_of)
  expect others.map(it => @gist(it)) == before

  @diary.cards[number - 1].is_withdrawn = true
  @diary.cards[number - 1].duplicate_of = duplicate_of
  if duplicate_of is some(original) {
    @diary.cards[original - 1].duplicates.push(number)
    @diary.write(night, @with_recurrence(night, original))
  }
}

// All of a fault's screen but its chart, which has a column for any night that gets a log.
fn Scene.gist(self, number: Int) -> (Summary, List<Event>) {
  file = @engineer().send(Server.faults.one(number))
  (file.summary, file.history)
}

fn Scene.can_be_withdrawn(self, card: Card) -> Bool {
  not card.is_withdrawn and @diary.tally(card).story.is_empty()
}

fn Scene.compare_fault(self, card: Card) {
  (file, tally) = (@engineer().send(Server.faults.one(card.number)), @diary.tally(card))
  expect file.summary.stage == tally.stage and file.summary.proofs == tally.proof_days.size
  expect file.can_be_withdrawn == @can_be_withdrawn(card)
  expect file.history.map(it => it.what).filter(it => it is :repaired | :came_back(_) | :closed(_))
    == tally.story
  expect file.history.map(it => it.what).filter(it => it is :struck_out(_))
    == card.struck_days.sorted().map(day => Happening.struck_out(march(day)))
  expect file.summary.duplicate_of
    == if tally.stage is :withdrawn { card.duplicate_of } else { none }
  var original = copy card
  while @is_duplicate(original) {
    original = @diary.cards[(original.duplicate_of else panic("it's a duplicate")) - 1]
  }

  expect file.logged_as?.number == original.number
  expect card.duplicates == file.history.filter_map(event => {
    :duplicated_by(duplicate) = event.what else return none
    some(duplicate.number)
  })

  charted = file.trials.filter(it => it.verdict is :proof).map(it => it.date)
  expect charted.all(date => tally.proof_days.map(march).has(date))
  expect first_three(tally.proof_days).all(day => charted.has(march(day)))

  for day in @diary.versions.keys() {
    trial = file.trials.first_where(it => it.date == march(day)) else continue
    expect trial.minutes == @diary.page(day).together(day, card.needs + card.at_dusk(day))
  }

  repaired = card.repair_shifts.last()
  expect file.summary.repaired?.counts_from == @diary.counts_from(card).map(march)
  expect file.summary.repaired?.was_harder
    == repaired.map(shift => @diary.counts_from(card) != (shift + 1) / 2)
  expect file.summary.repaired?.fails_from == repaired.map(shift => march(shift / 2))
}

fn first_three(days: [Int]) -> [Int] { days[..min(3, days.size)] }

fn Scene.compare_plan(self) {
  (plan, today) = (@engineer().send(Server.tonight.plan()), @diary.today())
  expect plan.date == march(today) and plan.has_begun == (@diary.shift % 2 == 1)

  waiting = @diary.cards
    .filter(card => @diary.tally(card).stage is :waiting)
    .sorted_by(card => -@diary.tally(card).proof_days.size)
  expect plan.waiting.map(it => (it.fault.number, it.prospect))
    == waiting.map(card => (card.number, @diary.prospect(card)))

  last_week = List.filled_by(7, i => today - 7 + i)
  expect plan.to_sign_off
    == last_week
      .filter(
        day => @diary.cards.any(it => it.first_seen <= day) and @diary.page(day).signer is none
      )
      .map(march)
}

fn Scene.compare_night(self, day: Int) {
  var credits = List<(Int, Int)>()
  for card in @diary.cards {
    tally = @diary.tally(card)
    if tally.stage is not :reopened and first_three(tally.proof_days).find(day) is some(i) {
      credits.push((card.number, i + 1))
    }
  }

  sheet = @engineer().send(Server.nights.one(march(day)))
  expect sheet.credits.map(it => (it.fault.number, it.place)) == credits
  expect sheet.is_over == (day < @diary.today())

  expect @diary.versions.get(day) == crew.versions(@engineer(), day).map(logged => Page {
    weather: (logged.conditions else []).map(it => it.id),
    is_partial: logged.conditions is none,
    signer: logged.signed_off?.name,
    came_back: logged.came_back.map(it => it.number),
    spells: logged.timeline.lanes.flat_map(
      lane => lane.spans.map(it => (lane.condition.id, Int(it.span.from), Int(it.span.to)))
    ),
    minutes_early: logged.timeline.uncounted?.span.minutes() else 0,
  })
}

type DaysEarly = Int where 0 <= it <= 4

test "the desk agrees with a diary, whatever is done and whenever" (
  season: Season,
  early: DaysEarly,
  steps: [Step; 30],
) with scenarios {
  set_time_limit(5m)
  play(() => {
    var scene = Scene(season.change_day - early)
    scene.run(steps)
  })
}

// Generated steps can't be relied on to stop at each of these moments.
test "a repair at any hour around a change of clocks is closed at the right dawn" with scenarios {
  set_time_limit(5m)
  play(() => {
    var scene = Scene(each(Season.autumn, Season.spring).change_day)
    scene.pass(each(2, 3, 5, 6, 8, 9))
    scene.run([:repair(1)])
    while crew.summary(scene.engineer(), 1).stage is not :closed {
      scene.take_step(:pass(1))
      scene.run([:log(0, :only_cold, none)])
    }
  })
}

// Nor do they often close a fault, repair it again and then amend it.
test "each repair is judged by its own conditions, whenever they're amended" with scenarios {
  set_time_limit(5m)
  play(() => {
    var steps: List<Step> = [:repair_all, :hard_nights(3), :log(0, :only_cold, none), :pass(3)]
    steps += [:add_recurrence(0, 1), :add_recurrence(0, 2), :pass(3), :repair_all, :hard_nights(3)]
    steps.insert(each(0, 3, 7, 8, 9), each(Step.amend(1, :stormy), Step.amend(2, :only_cold)))
    var scene = Scene(2)
    scene.run(steps)
  })
}

// Nor do they often have an engineer log the nights that follow their own repair.
test "only the latest repairer is held back, whenever the crew changes" with scenarios {
  set_time_limit(5m)
  play(() => {
    var steps: List<Step> = [:repair_all, :hard_nights(3), :log(0, :everything, 1), :repair(1)]
    steps += [:hard_nights(3), :log(1, :everything, none), :amend(2, :only_cold)]
    steps.insert(each(1, 2, 4), :hand_over)
    steps.insert(each(1, 4, 6), :rotate)
    var scene = Scene(2)
    scene.run(steps + [:log(3, :everything, none), :hand_over, :log(3, :everything, none)])
  })
}

test "a condition that's taken off at any hour is needed by just the nights that had begun"
    with scenarios {
  set_time_limit(5m)
  play(() => {
    var scene = Scene(2)
    scene.run([:repair_all, :forecast(:only_cold)])
    scene.pass(each(2, 3, 5, 6, 9))
    scene.run([:amend(2, :only_cold), :amend(3, :only_cold), :forecast(:only_cold)])
    for _ in 0..4 {
      scene.pass(stops.size)
      scene.run([:log(1, :only_cold, none)])
    }
  })
}

// Generated steps seldom change one test back and forth, or twice between two dusks.
test "a test counts from the night after the last harder one, however it has changed"
    with scenarios {
  set_time_limit(5m)
  play(() => {
    var scene = Scene(2)
    (harder, easier) = each(
      (Step.set_length(1, 3), Step.set_length(1, 2)),
      (Step.amend(1, :stormy), Step.amend(1, :only_cold)),
      (Step.amend(1, :only_wind), Step.amend(1, :only_cold)),
    )
    scene.run([harder, :repair(1)])
    scene.pass(each(1, 3, 7))
    scene.run([easier, :pass(3), harder])
    scene.pass(each(1, 3, 6))
    scene.run([easier, :pass(3), :set_length(1, 3), :pass(3), :repair(1), easier])
  })
}

test "hours and lengths are judged alike everywhere, across a change of clocks" with scenarios {
  set_time_limit(5m)
  play(() => {
    var scene = Scene(each(Season.autumn, Season.spring).change_day - 1)
    timing = each(Timing.over_midnight, :until_dawn, :in_turns)
    scene.run([:repair_all, :set_timing(timing), :set_length(1, 3), :set_length(3, 2), :pass(3)])
    scene.run([:set_length(1, 2)])
    for _ in 0..4 {
      scene.run([:forecast(:everything), :pass(2), :log(0, :everything, none), :pass(1)])
      scene.run([:log(0, :everything, none), :pass(3)])
    }
  })
}

// Generated steps seldom find a fault that's still only a report, or a night with other
// recurrences.
test "a duplicate is judged like any recurrence, whatever its night had" with scenarios {
  set_time_limit(5m)
  play(() => {
    var scene = Scene(2)
    scene.run([:repair(1), :hard_nights(3), :log(1, :everything, 2), :pass(3)])
    scene.run([
      :report_again(each(0, 1, 2, 4), 1), :withdraw(3, each(some(1), none)), :report_again(2, 3),
    ])
    scene.run([:add_recurrence(0, 3), :report_again(2, 3), :log(2, :everything, none)])
  })
}
