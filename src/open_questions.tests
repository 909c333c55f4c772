// Each scene shows the owner's answer to a question that the brief left open. NOTES.md has them
// all.
import calls { Edit }
import server/scenarios
import ./account { signed_in }
import ./conditions { Condition }
import ./crew { cold, log, march, on_duty, repair, report, summary, wait_until }
import ./main { play }
import ./nights

test "a recurrence by day can't be logged, and later counts against the repair that followed it"
    with scenarios {
  play(() => {
    (olga, ed) = on_duty()
    repair(ed, report(olga, "Dome sticks", [cold]))
    wait_until(2, 10)
    expect log(olga, 2, [], came_back: [1]) fails e and e.message.contains("hasn't begun")
    repair(ed, 1)
    wait_until(2, 18)
    log(olga, 2, [], came_back: [1])
    expect summary(ed, 1).stage is :reopened
  })
}

test "renaming a condition changes what a signed log says, and leaves no trace" with scenarios {
  play(() => {
    ((olga, _), admin) = (on_duty(), signed_in("admin"))
    log(olga, 0, [cold])
    was = copy admin.send(Server.conditions.list())[0]
    _ = admin.send(Server.conditions.update(cold, Edit.of(was, Condition { ..was, name: "Mild" })))
    expect olga.send(Server.nights.one(march(0))).logged?.conditions?.map(it => Text(it.name))
      == ["Mild"]
    expect olga.send(Server.nights.earlier_versions(march(0))).is_empty()
  })
}
