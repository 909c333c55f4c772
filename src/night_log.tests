import server/scenarios
import ./crew { cold, log, march, on_duty, repair, report, summary, wait_until, wind }
import ./main { play }
import ./people { invited }

test "three testing nights close a fault, and a recurrence reopens it" with scenarios {
  play(() => {
    (olga, ed) = on_duty()
    dome = report(olga, "Dome sticks", [cold, wind])
    wait_until(2, 12)
    repair(ed, dome)
    wait_until(8, 12)

    // March 1 is logged after the repair, but came before it.
    for day in [1, 2, 4] { log(olga, day, [cold, wind]) }
    log(olga, 3, [cold])
    expect summary(ed, dome).proofs == 2 and summary(ed, dome).stage is :waiting
    log(olga, 5, [cold, wind])
    expect summary(ed, dome).stage is :closed
    expect repair(ed, dome) fails e and e.message.contains("This fault is closed")

    log(olga, 7, [], came_back: [dome])
    expect summary(ed, dome).stage is :reopened
    repair(ed, dome)
    expect summary(ed, dome).proofs == 0 and summary(ed, dome).stage is :waiting
  })
}

test "a night counts once however often it's saved, and follows its corrections" with scenarios {
  play(() => {
    (olga, ed) = on_duty()
    dome = report(olga, "Dome sticks", [cold])
    repair(ed, dome)
    wait_until(1, 23)
    log(olga, 1, [cold])
    expect summary(ed, dome).proofs == 0
    wait_until(2, 7)
    for _ in 0..3 { log(olga, 1, [cold, wind, cold]) }
    expect summary(ed, dome).proofs == 1

    log(olga, 1, [cold], came_back: [dome])
    expect summary(ed, dome).stage is :reopened
    log(olga, 1, [wind])
    expect summary(ed, dome).proofs == 0 and summary(ed, dome).stage is :waiting
  })
}

test "a fault that came back tonight is repaired in the morning" with scenarios {
  play(() => {
    (olga, ed) = on_duty()
    dome = report(olga, "Dome sticks", [cold])
    wait_until(2, 3)
    log(olga, 1, [cold], came_back: [dome])
    expect repair(ed, dome) fails e and e.message.contains("Record the repair after 07:00")
    wait_until(2, 7)
    repair(ed, dome)
    expect summary(ed, dome).stage is :waiting
  })
}

test "nobody but an operator can log a night or correct one" with scenarios {
  play(() => {
    ((olga, _), (other, _)) = (on_duty(), invited("zed", each(:engineer, :admin, :viewer)))
    if each(false, true) { log(olga, 0, []) }
    saving = Server.night_log.save(march(0), Edit.of(Entry {}, Entry { conditions: [cold] }))
    expect other.send(saving) fails e
      and e.message == "Only night operators can write the night log."
  })
}

test "a log is refused if it couldn't be true" with scenarios {
  play(() => {
    (olga, _) = on_duty()
    dome = report(olga, "Dome sticks", [cold])
    for date in [march(1), Date { year: 9999, month: 12, day: 31 }] {
      expect olga.send(Server.night_log.save(date, Edit.of(Entry {}, Entry {}))) fails e
        and e.message.contains("That night hasn't begun.")
    }

    expect log(olga, 0, [99]) fails e and e.message.contains("isn't on the list")
    expect log(olga, 0, [], came_back: [99]) fails e and e.message.contains("no fault with that")
    expect log(olga, -1, [], came_back: [dome]) fails e
      and e.message.contains("F-1 wasn't seen until")
  })
}
