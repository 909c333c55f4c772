// These tests break each rule in `State.rules` and `State.invariants` on purpose. The mutations
// never do, so nothing else would notice if a rule were weakened or removed.
import time { Date }
import ../share/vocabulary { Role }
import ./calendar
import ./hours
import ./records { Entry, Explanation, Report }

const cold = Condition { name: "Deep cold", kind: :weather }

const march_1 = Date { year: 2027, month: 3, day: 1 }

// Each test's edit is made by Ann, on the evening of March 2.
const by_ann = Stamp { user_id: "ann", at: march_1.start_of_day() + 47h }
const by_bo = Stamp { user_id: "bo", at: by_ann.at }

fn fault(take signed: Stamp, condition: Int = 1) -> Fault {
  Fault {
    report: Report { title: "Dome sticks", conditions: [condition] },
    first_seen: march_1,
    signed,
  }
}

// Day 0 is February 28.
fn log_of(day: Int, take signed: Stamp, take entry: Entry = Entry {}) -> Night {
  date = calendar.days_after(march_1, day - 1)
  Night {
    date,
    begins: calendar.begins(date),
    ends: calendar.ends(date),
    entry,
    signed,
    is_saved_since_hours: true,
  }
}

// Fault 1 has been repaired, fault 2 is only a report, and fault 9 has been withdrawn.
fn sample_state() -> State {
  var sample = State {}
  sample.conditions.insert(1, cold)
  sample.conditions.insert(2, Condition { name: "Dust", kind: :weather })
  for number in [1, 2, 9] { sample.faults.insert(number, fault(by_bo)) }
  sample.withdrawals.insert(9, Withdrawal { reason: "A mistake.", signed: by_bo })
  sample.repairs.insert((1, "a"), Repair { work: "Greased it.", signed: by_bo })
  sample.nights.insert(march_1, Night { ..log_of(1, by_bo), version: 2 })
  sample.replaced.insert((march_1, 1), log_of(1, by_bo))
  sample.remarks.insert((1, "a"), Remark { kind: :comment("Seen it."), signed: by_bo })
  sample
}

// Returns the roles in which the rules let Ann make this edit.
fn roles_allowed(make_edit: fn(edit State)) -> List<Role> {
  Role.all.filter(role => {
    before = sample_state()
    var after = copy before, tx = saved_state.fake_tx("ann", by_ann.at, rank(role))
    make_edit(edit after)
    saved_state.run_rules(before, after, edit tx)
    tx.broken_rule is none
  })
}

test "only the admin can set someone else's name" {
  expect roles_allowed(db => db.names.put("ann", "Ann")) == Role.all
  expect roles_allowed(db => db.names.put("bo", "Bo")) == [:admin]
}

test "operators add conditions, only the admin changes one, and none is removed" {
  wind = Condition { name: "High wind", kind: :weather }
  expect roles_allowed(db => db.conditions.put(3, wind)) == [:operator, :admin]
  expect roles_allowed(db => db.conditions.put(1, wind)) == [:admin]
  expect roles_allowed(db => db.conditions.remove(1)).is_empty()
}

const anns_remark = Remark { kind: :comment("It's the wind."), signed: by_ann }

fn amendment(was: Int, became: Int) -> Remark {
  reports = [was, became].map(condition => fault(by_bo, condition: condition).report)
  Remark { kind: :amended(reports[0], reports[1]), signed: by_ann }
}

// Changes or removes fault 1, and says so in its history.
fn amend(edit db: State, take amended: Fault?) {
  db.remarks.put(
    (1, "b"),
    amended.map(row => amendment(1, row.report.conditions[0])) else anns_remark,
  )
  if amended is some(row) { db.faults.put(1, row) } else { db.faults.remove(1) }
}

test "a remark is signed, isn't a viewer's, and is never changed or removed" {
  expect roles_allowed(db => db.remarks.put((1, "b"), anns_remark))
    == [:operator, :engineer, :admin]
  expect roles_allowed(db => db.remarks.put((1, "a"), anns_remark)).is_empty()
  expect roles_allowed(db => db.remarks.remove((1, "a"))).is_empty()
  forged = Remark { ..anns_remark, signed: by_bo }
  expect roles_allowed(db => db.remarks.put((1, "b"), forged)).is_empty()
}

test "a change to a report leaves a remark that says what it was and what it became" {
  expect roles_allowed(db => db.faults.put(1, fault(by_bo, condition: 2))).is_empty()

  evasive = each(anns_remark, amendment(1, 1), amendment(2, 2), amendment(2, 1))
  expect roles_allowed(db => {
    db.faults.put(1, fault(by_bo, condition: 2))
    db.remarks.put((1, "b"), evasive)
  }).is_empty()
}

test "no remark tells of an amendment that wasn't made" {
  made_up = each(amendment(1, 2), amendment(2, 1))
  expect roles_allowed(db => db.remarks.put((1, "b"), made_up)).is_empty()
}

test "a fault was first seen on a night that has begun, and that never changes" {
  (tonight, tomorrow) = (march_1.with_day(2), march_1.with_day(3))
  expect roles_allowed(db => db.faults.put(3, Fault { ..fault(by_ann), first_seen: tonight }))
    == [:operator]
  expect roles_allowed(db => db.faults.put(3, Fault { ..fault(by_ann), first_seen: tomorrow }))
    .is_empty()

  moved = Fault { ..fault(by_bo, condition: each(1, 2)), first_seen: tonight }
  expect roles_allowed(db => amend(edit db, moved)).is_empty()
}

test "only operators report a fault or change one, and none is removed" {
  expect roles_allowed(db => db.faults.put(3, fault(by_ann))) == [:operator]
  expect roles_allowed(db => amend(edit db, fault(by_bo, condition: 2))) == [:operator]
  expect roles_allowed(db => db.faults.put(3, fault(by_bo))).is_empty()
  expect roles_allowed(db => amend(edit db, fault(by_ann))).is_empty()
  expect roles_allowed(db => amend(edit db, none)).is_empty()
}

test "only engineers record a repair, and it's never backdated, changed or removed" {
  repair = Repair { work: "Replaced it.", signed: by_ann }
  expect roles_allowed(db => db.repairs.put((1, "b"), repair)) == [:engineer]
  expect roles_allowed(db => db.repairs.put((1, "a"), repair)).is_empty()
  expect roles_allowed(db => db.repairs.remove((1, "a"))).is_empty()

  forged = Repair { ..repair, signed: each(by_bo, Stamp { ..by_ann, at: by_ann.at - 24h }) }
  expect roles_allowed(db => db.repairs.put((1, "b"), forged)).is_empty()
}

test "only operators write the night log" {
  expect roles_allowed(db => db.nights.put(march_1.with_day(2), log_of(2, by_ann))) == [:operator]
  expect roles_allowed(db => {
    keep_version_2(edit db)
    db.nights.put(march_1, Night { ..log_of(1, by_ann), version: 3 })
  }) == [:operator]
}

test "a night is logged once it has begun, is signed, and is never removed" {
  with_wrong_hours = Night { ..log_of(2, by_ann), date: march_1.with_day(3) }
  expect roles_allowed(db => db.nights.put(march_1.with_day(3), with_wrong_hours)).is_empty()
  expect roles_allowed(db => db.nights.put(march_1.with_day(3), log_of(3, by_ann))).is_empty()
  expect roles_allowed(db => db.nights.put(march_1.with_day(3), log_of(2, by_ann))).is_empty()
  expect roles_allowed(db => db.nights.put(march_1.with_day(2), log_of(2, by_bo))).is_empty()
  expect roles_allowed(db => {
    keep_version_2(edit db)
    db.nights.remove(march_1)
  }).is_empty()
}

test "a night is signed off in the signer's own name, and not before 05:00" {
  forged = each(by_bo, Stamp { ..by_ann, at: by_ann.at - 1h })
  for (day, signer, roles) in [(0, by_ann, 1), (0, forged, 0), (2, by_ann, 0)] {
    night = Night { ..log_of(day, by_ann), signed_off: signer }
    expect roles_allowed(db => db.nights.put(night.date, night)).size == roles
  }
}

test "no new sign-off passes for an old one, which would count in full" {
  night = Night { ..log_of(0, by_ann), signed_off: by_ann, is_saved_since_hours: false }
  expect roles_allowed(db => db.nights.put(night.date, night)).is_empty()
}

// Whether Ann can change a log to this, and leave Bo's sign-off on it.
fn can_keep_sign_off(entry: Entry, logged: Entry = Entry { came_back: [1] }) -> Bool {
  was = Night { ..log_of(1, by_bo, entry: logged), signed_off: by_bo }
  var before = State {}, after = State {}
  before.nights.put(march_1, was)
  after.nights.put(march_1, Night { ..was, entry, signed: by_ann })
  change_rules.sign_offs_are_true(
    before,
    after,
    saved_state.fake_tx("ann", by_ann.at, rank(:operator)),
  )
}

test "nobody's sign-off is left on a log that has been made to prove more" {
  expect can_keep_sign_off(Entry { came_back: [1, 2] })
  expect not can_keep_sign_off(Entry { conditions: [1], came_back: [1] })
  expect not can_keep_sign_off(Entry {})
}

test "nobody's sign-off is left on a log whose hours have changed" {
  var brief = Entry { conditions: [1] }
  brief.hours.push(hours.Timing {
    condition: 1,
    spans: hours.joined([hours.Span { from: 0, to: 5 }]),
  })

  expect can_keep_sign_off(brief, logged: brief)
  expect not can_keep_sign_off(Entry { conditions: [1] }, logged: brief)
}

// The sample's log has fault 1 coming back, and then Ann strikes that out.
fn strike_out(reason: Explanation?) -> (State, State) {
  var before = sample_state()
  before.nights.put(march_1, log_of(1, by_bo, entry: Entry { came_back: [1] }))
  var after = copy before
  after.nights.put(march_1, Night { ..log_of(1, by_ann), reason })
  (before, after)
}

test "a recurrence is struck out only with a reason" {
  reason: Explanation? = each(none, some("A mistake."))
  (before, after) = strike_out(reason)
  expect change_rules.strikes_have_reasons(before, after) == (reason is not none)
}

test "a fault's repairer neither strikes out its recurrence nor takes a condition off it" {
  (before, struck) = strike_out("A mistake.")
  var eased = copy before
  amend(edit eased, fault(by_bo, condition: 2))
  (after, user_id) = (each(struck, eased), each("ann", "bo"))
  tx = saved_state.fake_tx(user_id, by_ann.at, rank(:operator))
  expect change_rules.repairers_ease_nothing(before, after, tx) == (user_id == "ann")
}

test "a fault's repairer may lengthen its test, but not shorten it" {
  (before, minutes, user_id) = (sample_state(), each(59, 61), each("ann", "bo"))
  var after = copy before, amended = fault(by_bo)
  amended.report.minutes = minutes
  after.faults.put(1, amended)
  tx = saved_state.fake_tx(user_id, by_ann.at, rank(:operator))
  expect change_rules.repairers_ease_nothing(before, after, tx)
    == (user_id == "ann" or minutes == 61)
}

fn keep_version_2(edit db: State) {
  db.replaced.put((march_1, 2), db.nights.get(march_1) else panic("it's in the sample"))
}

test "a correction keeps what it replaced" {
  corrected = Night { ..log_of(1, by_ann), version: 3 }
  expect roles_allowed(db => db.nights.put(march_1, corrected)).is_empty()
  expect roles_allowed(db => db.replaced.remove((march_1, 1))).is_empty()
  expect roles_allowed(db => {
    keep_version_2(edit db)
    db.nights.put(march_1, corrected)
  }) == [:operator]

  // With the same version, the next correction would have nowhere to keep this one.
  expect roles_allowed(db => {
    keep_version_2(edit db)
    db.nights.put(march_1, Night { ..corrected, version: 2 })
  }).is_empty()
}

test "no earlier version of a night is made up" {
  forged = Night { ..log_of(1, by_bo, entry: Entry { came_back: [1] }), version: each(1, 2, 3) }
  expect roles_allowed(db => db.replaced.put((march_1, forged.version), forged)).is_empty()
  expect roles_allowed(db => keep_version_2(edit db)).is_empty()
}

test "only operators say what's expected" {
  forecast = Forecast { conditions: [1], signed: by_ann }
  expect roles_allowed(db => db.forecasts.put(march_1, forecast)) == [:operator]
}

const withdrawal = Withdrawal { reason: "It's a duplicate.", signed: by_ann }

test "only operators withdraw a report, and a withdrawal is signed and stays" {
  expect roles_allowed(db => db.withdrawals.put(2, withdrawal)) == [:operator]
  expect roles_allowed(db => db.withdrawals.put(2, Withdrawal { ..withdrawal, signed: by_bo }))
    .is_empty()
  expect roles_allowed(db => db.withdrawals.put(9, withdrawal)).is_empty()
  expect roles_allowed(db => db.withdrawals.remove(9)).is_empty()
}

test "a fault isn't withdrawn after a repair or a recurrence" {
  expect roles_allowed(db => db.withdrawals.put(1, withdrawal)).is_empty()
  expect roles_allowed(db => {
    log(edit db, 2, Entry { came_back: [2] })
    db.withdrawals.put(2, withdrawal)
  }).is_empty()
}

test "a withdrawal as a duplicate is saved with its recurrence, on the night it was first seen" {
  duplicate = Withdrawal { ..withdrawal, duplicate_of: 1 }
  expect roles_allowed(db => db.withdrawals.put(2, duplicate)).is_empty()
  expect roles_allowed(db => {
    log(edit db, 2, Entry { came_back: [1] })
    db.withdrawals.put(2, duplicate)
  }).is_empty()

  came_back = each(1, 9)
  expect roles_allowed(db => {
    keep_version_2(edit db)
    db.nights.put(march_1, Night {
      ..log_of(1, by_ann, entry: Entry { came_back: [came_back] }),
      version: 3,
    })

    db.withdrawals.put(2, duplicate)
  }).size == Int(came_back == 1)
}

test "no new recurrence is logged against a report while it shows as a duplicate" {
  (original, has_come_back) = (each(none, some(1)), each(false, true))
  var before = sample_state()
  before.withdrawals.put(2, Withdrawal { ..withdrawal, duplicate_of: original })
  if has_come_back { log(edit before, 1, Entry { came_back: [2] }) }
  var after = copy before, tx = saved_state.fake_tx("ann", by_ann.at, rank(:operator))
  log(edit after, 2, Entry { came_back: [2] })
  saved_state.run_rules(before, after, edit tx)
  expect (tx.broken_rule is none) == (original is none or has_come_back)
}

// ## Invariants

fn log(edit db: State, day: Int, entry: Entry) {
  night = log_of(day, by_ann, entry: entry)
  db.nights.put(night.date, night)
}

test "a night names only listed conditions, and faults that had been seen by then" {
  expect roles_allowed(db => log(edit db, 2, Entry { conditions: [1, 2], came_back: [1, 2] }))
    == [:operator]
  expect roles_allowed(db => log(edit db, 2, Entry { conditions: [1, 3] })).is_empty()
  expect roles_allowed(db => log(edit db, 2, Entry { came_back: [1, 3] })).is_empty()

  expect roles_allowed(db => log(edit db, 0, Entry { conditions: [1] })) == [:operator]
  expect roles_allowed(db => log(edit db, 0, Entry { came_back: [1] })).is_empty()
}

// `State.rules` refuses all of these, but only the invariant tests the rows that a release finds.
fn could_be_version_2(night: Night) -> Bool {
  var after = sample_state()
  after.replaced.put((march_1, 2), night)
  references.versions_could_be_true(sample_state(), after)
}

test "a night's earlier versions name only listed conditions, and faults that had been seen" {
  on_its_first_night = log_of(1, by_bo, entry: Entry { came_back: [1] })
  expect could_be_version_2(on_its_first_night)

  impossible = each(
    log_of(1, by_bo, entry: Entry { came_back: [3] }),
    log_of(1, by_bo, entry: Entry { conditions: [3] }),
    log_of(2, by_bo),
  )
  expect not could_be_version_2(impossible)
}

test "a report or a forecast names only listed conditions" {
  expect roles_allowed(db => db.faults.put(3, fault(by_ann, condition: 3))).is_empty()
  expect roles_allowed(db => amend(edit db, fault(by_bo, condition: 3))).is_empty()
  forecast = Forecast { conditions: [1, 3], signed: by_ann }
  expect roles_allowed(db => db.forecasts.put(march_1, forecast)).is_empty()
}

test "a repair, a remark or a withdrawal is of a fault that exists" {
  repair = Repair { work: "Replaced it.", signed: by_ann }
  expect roles_allowed(db => db.repairs.put((3, "a"), repair)).is_empty()
  expect roles_allowed(db => db.remarks.put((3, "a"), anns_remark)).is_empty()
  expect roles_allowed(db => db.withdrawals.put(3, withdrawal)).is_empty()
}

test "a duplicate is of another fault that exists" {
  original = each(1, 2, 3)
  var after = sample_state()
  after.withdrawals.put(2, Withdrawal { ..withdrawal, duplicate_of: original })
  expect references.originals_exist(sample_state(), after) == (original == 1)
}
