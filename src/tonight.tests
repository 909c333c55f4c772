import server/scenarios { TestClient }
import ./crew { cold, log, march, on_duty, repair, report, spectrograph, summary, wait_until, wind }
import ./main { play }

// It's 17:00 on March 4. Faults 1 to 4 await proof, and only the dome has any, with two nights.
// Fault 5 has no repair, 6 has come back, and nobody has logged February 28 or March 3.
fn before_dusk() -> (TestClient, TestClient) {
  (olga, ed) = on_duty()
  repair(ed, report(olga, "Oil is slow", [cold]))
  repair(ed, report(olga, "Dome sticks", [cold]))
  repair(ed, report(olga, "Slit jams", [cold, spectrograph]))
  repair(ed, report(olga, "Guider drifts", [wind, spectrograph]))
  _ = report(olga, "Fan rattles", [cold])
  repair(ed, report(olga, "Cable snags", [cold]))
  wait_until(4, 17)
  log(olga, 1, [cold])
  log(olga, 2, [cold], came_back: [6])
  repair(ed, 1)
  (olga, ed)
}

fn prospects(reader: TestClient) -> List<(Int, Prospect)> {
  reader.send(Server.tonight.plan()).waiting.map(it => (it.fault.number, it.prospect))
}

test "the plan says what tonight could do for each waiting repair" with scenarios {
  play(() => {
    (olga, ed) = before_dusk()
    crew.forecast(olga, 4, [cold])
    expect prospects(ed) == [(2, :closes), (1, :tests), (3, :within_reach), (4, :needs_weather)]

    wait_until(4, 19)
    repair(ed, 1)
    expect prospects(ed)[1] == (1, :too_soon)
  })
}

test "what's expected proves nothing, and lasts only until dawn" with scenarios {
  play(() => {
    (olga, ed) = before_dusk()
    crew.forecast(olga, 4, [cold])
    wait_until(5, 6)
    expect ed.send(Server.tonight.plan()).expected == [cold]
    wait_until(5, 7)
    expect ed.send(Server.tonight.plan()).expected.is_empty() and summary(ed, 2).proofs == 2
    expect crew.forecast(olga, each(4, 6), [wind]) fails e and e.message.contains("another night")
    expect crew.forecast(ed, 5, [wind]) fails e and e.kind is :forbidden
  })
}

test "the crew is reminded of a week's missing logs, but not of tonight's" with scenarios {
  play(() => {
    (olga, _) = before_dusk()
    expect olga.send(Server.tonight.plan()).unlogged == [march(0), march(3)]
    wait_until(8, 20)
    expect olga.send(Server.tonight.plan()).unlogged == [3, 4, 5, 6, 7].map(march)
  })
}
