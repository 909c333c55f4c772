import tasks
import test_tabs { css }
import server/scenarios { kill, start, wait }
import ./crew { cold, march, on_duty, repair, report, summary, wind }
import ./faults
import ./main { play }
import ./people { invited }
import ./reports

test "an engineer records a repair, and the fault then awaits proof" with scenarios, test_tabs {
  play(() => {
    (olga, ed) = on_duty()
    tab = ed.open_tab("/faults/{report(olga, "Dome sticks", [cold, wind])}")
    expect tab.is_visible("Waiting for a repair")
    tab.type("What you did", "Changed the grease.")
    tab.click("Record repair")
    expect tab.is_visible("Awaiting proof") and tab.is_visible("3 more nights to go")
    expect tab.is_visible(
      "Nights with Deep cold and High wind together for at least 60 minutes count from Mar 1, 2027."
    )
    expect tab.texts(css(".history strong")) == ["Reported", "Repaired"]
    expect tab.is_visible("Changed the grease.") and tab.is_visible("ed · Mar 1, 2027, 06:00")
  })
}

test "a repair that's recorded after dusk waits for the next night" with scenarios {
  play(() => {
    (olga, ed) = on_duty()
    number = report(olga, "Dome sticks", [cold])
    wait(11h + 58m)
    repair(ed, number)
    expect summary(ed, number).repaired?.counts_from == march(1)
    wait(3m)
    repair(ed, number)
    expect summary(ed, number).repaired?.counts_from == march(2)
  })
}

test "a repair is refused if another was recorded since the engineer looked" with scenarios {
  play(() => {
    (olga, ed) = on_duty()
    number = report(olga, "Dome sticks", [cold])
    repair(ed, number)
    seen = Seen.of(summary(ed, number))
    wait(1m)
    repair(ed, number)
    expect ed.send(Server.repairs.add(seen, "Oiled it.")) fails e and e.code == "changed_elsewhere"
  })
}

test "an operator can't record a repair" with scenarios, test_tabs {
  play(() => {
    (olga, _) = on_duty()
    number = report(olga, "Dome sticks", [cold])
    expect not olga.open_tab("/faults/{number}").is_visible("Record repair")
    expect repair(olga, number) fails e and e.message == "Only day engineers can record a repair."
  })
}

test "of two engineers who record a repair at once, the second is told" with scenarios {
  play(() => {
    (olga, ed) = on_duty()
    engineers = [ed, invited("fran", :engineer).0]
    seen = Seen.of(summary(olga, report(olga, "Dome sticks", [cold])))
    replies = simulate(only: [], () => {
      tasks.map_index(2, i => engineers[i].post_call(Server.repairs.add(seen, "Oiled it.")))
    })

    expect replies.count(reply => reply.status() == 200) == 1
    expect replies.count(reply => reply.contains("changed_elsewhere")) == 1
    expect olga.send(Server.faults.one(1)).history.count(it => it.what is :repaired) == 1
  })
}

test "a fault's screen gives its test length with the night from which it counts"
    with scenarios, test_tabs {
  play(() => {
    (olga, ed) = on_duty()
    repair(ed, report(olga, "Dome sticks", [cold], minutes: 180))
    tab = ed.open_tab("/faults/1")
    expect tab.is_visible("Nights with Deep cold for at least 180 minutes count from Mar 1, 2027.")
    crew.set_length(olga, 1, 1)
    tab.reload()
    expect tab.is_visible("Nights with Deep cold for at least 1 minute count from Mar 1, 2027.")
  })
}

test "of a repair and a withdrawal at the same moment, only one is saved" with scenarios {
  play(() => {
    (olga, ed) = on_duty()
    seen = Seen.of(summary(olga, report(olga, "Dome sticks", [cold])))
    replies = simulate(only: [], () => tasks.map_index(2, i => {
      if i == 0 { return ed.post_call(Server.repairs.add(seen, "Oiled it.")) }
      olga.post_call(Server.reports.withdraw(seen, "A mistake."))
    }))

    expect replies.map(reply => reply.status()).sorted() == [200, 400]
    file = olga.send(Server.faults.one(1))
    expect file.summary.stage == if replies[0].status() == 200 { :waiting } else { :withdrawn }
    expect file.history.size == 2
  })
}

test "a repair is recorded once whatever the network does, and outlasts a restart"
    with scenarios, test_tabs {
  play(() => {
    (olga, ed) = on_duty()
    tab = ed.open_tab("/faults/{report(olga, "Dome sticks", [cold])}")
    tab.type("What you did", "Oiled it.")
    tab.set_network(each(:lost_request(1), :lost_reply(1), :repeat(5s)))
    tab.click("Record repair")
    wait(45s)
    expect tab.value("What you did") == ""
    kill()
    start([])
    tab.reload()
    expect tab.texts(css(".history strong")) == ["Reported", "Repaired"]
  })
}
