// The proofs that the plan keeps its word.
part of tonight

// The evening's plan and the morning's count agree, if the night goes as expected and someone other
// than the repairer signs it off.
pub proof fn plan_matches_count(db: State, promise: Outlook, saved: Fault, night: Night) {
  spec number = promise.fault.number
  spec counted = rulebook.minutes_that_count(night)
  spec is_proof = rulebook.is_proof(db, number, saved, night, night.ends)
  spec is_tested = promise.prospect is :closes | :tests

  require db.faults.row(number) == saved and not night.entry.came_back.has(number)
  require promise.is_true(db, night.date, night.entry.conditions, night.entry.hours)
  require night.begins == calendar.begins(night.date) and counted <= calendar.minutes_in(night.date)
  require night.signed_off is some(sign_off)
    and not rulebook.is_repairer(db, number, sign_off.user_id)

  claim if counted == calendar.minutes_in(night.date) { is_proof == is_tested }

  // A sign-off before dawn has to leave room for the test.
  spec needs = rulebook.needs(db, number, saved, night.begins)
  claim is_proof == (is_tested and lasted(night.entry.hours, needs, promise.needed, 0, counted))
}

// Proves "A quiet night closes it": if tonight is logged with at least the expected conditions and
// hours and without this fault, and anyone but its repairer signs that off once the stretch has
// lasted long enough, then the fault is closed at dawn. Nothing calls this.
pub fn quiet_night_closes_it(
  edit db: State,
  promise: Outlook,
  expected: [Int],
  when: Hours,
  now: Moment,
  night: Night,
) -> Bool {
  proved require promise.fault.is_true(db, now) and promise.fault.stage is :waiting
  proved require promise.is_true(db, night.date, expected, when) and promise.prospect is :closes
  proved require night.begins == calendar.begins(night.date)
  proved require every id in expected { night.entry.conditions.has(id) }
  proved require every id in expected {
    every minute: Int {
      not hours.held(when, id, minute) or hours.held(night.entry.hours, id, minute)
    }
  }

  proved require promise.stretch is some(shown)
    and shown.span.from + promise.needed <= rulebook.minutes_that_count(night)
  proved require not night.entry.came_back.has(promise.fault.number)
  proved require night.signed_off is some(sign_off)
    and not rulebook.is_repairer(db, promise.fault.number, sign_off.user_id)

  // Tonight isn't over, though it may have a log already.
  proved require now < night.ends
    and (db.nights.row(night.date)?.ends else night.ends) == night.ends
  claim succeeds and result

  number = promise.fault.number
  saved = desk.fault(db, number)
  spec needs = rulebook.needs(db, number, saved, night.begins)
  spec from = promise.stretch?.span.from else 0
  prove is_unbroken(when, needs, from, from + promise.needed)
  prove is_unbroken(night.entry.hours, needs, from, from + promise.needed)
  prove lasted(night.entry.hours, needs, promise.needed, 0, rulebook.minutes_that_count(night))
  prove rulebook.is_proof(db, number, saved, night, night.ends)
  prove rulebook.log(db).count(it => rulebook.is_proof(db, number, saved, it, now)) == 2
  spec before = db
  db.nights.put(night.date, night)

  // The two nights that were proof still are, and at dawn there's one more.
  prove every it: Night {
    rulebook.is_proof(db, number, saved, it, now)
      == rulebook.is_proof(before, number, saved, it, now)
  }

  prove not rulebook.is_proof(before, number, saved, night, now)
  prove if before.nights.row(night.date) is some(earlier) {
    not rulebook.is_proof(before, number, saved, earlier, now)
  }

  prove rulebook.log(db).count(it => rulebook.is_proof(before, number, saved, it, now)) == 2
  proof dawn_adds_a_proof(db, number, saved, rulebook.log(db), now, night)
  prove not rulebook.has_repair_failed(db, number)
  Desk(db, night.ends).summary(db, number, saved).stage is :closed
}

proof fn dawn_adds_a_proof(
  db: State,
  number: Int,
  saved: Fault,
  log: [Night],
  now: Moment,
  night: Night,
) {
  require now < night.ends, rulebook.is_proof(db, number, saved, night, night.ends)
  claim log.count(it => rulebook.is_proof(db, number, saved, it, night.ends))
    >= log.count(it => rulebook.is_proof(db, number, saved, it, now)) + Int(log.has(night))

  if log.size > 0 {
    dawn_adds_a_proof(db, number, saved, log[..log.size - 1], now, night)
  }
}
