// Each scene shows the owner's answer to a question that the brief left open. NOTES.md has them
// all.
import calls { Edit }
import server/scenarios { TestClient }
import ./account { signed_in }
import ./conditions { Condition }
import ./crew { cold, log, march, on_duty, repair, report, summary, wait_until, wind }
import ./faults
import ./history { Happening }
import ./main { play }
import ./nights
import ./people { invited }

fn story(reader: TestClient) -> List<Happening> {
  reader.send(Server.faults.one(1)).history.map(it => it.what)
}

test "a former engineer can neither strike out a recurrence nor prove their own repair"
    with scenarios {
  play(() => {
    ((olga, _), (fran, fran_id)) = (on_duty(), invited("fran", :engineer))
    repair(fran, report(olga, "Dome sticks", [cold]))
    wait_until(4, 12)
    log(olga, 1, [cold], came_back: [1])
    signed_in("admin").send(Server.people.set_role(fran_id, :operator))
    expect log(fran, 1, [cold], reason: "It was the interlock.") fails e
      and e.message.contains("another operator must")
    log(olga, 1, [cold], reason: "It was the interlock.")
    for day in 1..=3 { log(fran, day, [cold]) }
    expect story(olga) == [:reported, :repaired, :struck_out(march(1))]
      and summary(olga, 1).proofs == 0
  })
}

test "one operator's amendment can't close a cold fault with no cold night" with scenarios {
  play(() => {
    (olga, ed) = on_duty()
    repair(ed, report(olga, "Dome sticks", [cold, wind]))
    wait_until(4, 12)
    for day in 1..=3 { log(olga, day, [wind]) }
    crew.amend(olga, 1, [wind])
    expect summary(ed, 1).stage is :waiting and summary(ed, 1).proofs == 0
  })
}

test "a recurrence by day can't be logged, and later counts against the repair that followed it"
    with scenarios {
  play(() => {
    (olga, ed) = on_duty()
    repair(ed, report(olga, "Dome sticks", [cold]))
    wait_until(2, 10)
    expect log(olga, 2, [], came_back: [1]) fails e and e.message.contains("hasn't begun")
    repair(ed, 1)
    wait_until(2, 18)
    log(olga, 2, [], came_back: [1])
    expect summary(ed, 1).stage is :reopened
  })
}

test "renaming a condition changes what a signed log says, and leaves no trace" with scenarios {
  play(() => {
    ((olga, _), admin) = (on_duty(), signed_in("admin"))
    log(olga, 0, [cold])
    was = copy admin.send(Server.conditions.list())[0]
    _ = admin.send(Server.conditions.update(cold, Edit.of(was, Condition { ..was, name: "Mild" })))
    expect olga.send(Server.nights.one(march(0))).logged?.conditions?.map(it => Text(it.name))
      == ["Mild"]
    expect olga.send(Server.nights.earlier_versions(march(0))).is_empty()
  })
}
