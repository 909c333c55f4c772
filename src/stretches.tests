// A fault's conditions have to come together in one stretch of a night, and for long enough.
import test_tabs { css }
import server/scenarios { TestClient }
import ../share/vocabulary { Verdict }
import ./account { signed_in }
import ./clock_spans { saved_spans }
import ./crew { cold, dome_open, log, march, wait_until, wind }
import ./faults { uncounted }
import ./main { play }
import ./nights
import ./openings { three_lengths }

test "a dome that shuts for wind tests nothing, until the two overlap for an hour"
    with scenarios, test_tabs {
  play(() => {
    team = three_lengths()
    for day in 1..=3 {
      team.work(day, [dome_open, wind], spans: [(dome_open, "20:00–01:00"), (wind, "01:00–06:00")])
    }

    expect team.standing(1) == (:waiting, 0) and team.chart(1) == ["0", "0", "0"]
    expect uncounted(team.olga, 1) == ["Mon, Mar 1 Tue, Mar 2 Wed, Mar 3 0 of 60 minutes together"]

    wait_until(4, 12)
    for (day, start) in [(1, "00:01"), (2, "00:00")] {
      tab = team.omar.open_tab("/nights/{march(day)}/log")
      tab.type("High wind, span 1, from", start)
      for label in ["Save the log", "1 earlier version"] { tab.click(label) }
      expect tab.texts(css("section .lane")) == ["High wind {start}–06:00", "Dome open 20:00–01:00"]
      expect tab.texts(css("details .lane")) == ["High wind 01:00–06:00", "Dome open 20:00–01:00"]
      tab.close()
    }

    expect uncounted(team.olga, 1)
      == ["Mon, Mar 1 59 of 60 minutes together", "Wed, Mar 3 0 of 60 minutes together"]
    expect team.standing(1) == (:waiting, 1)
      and [1, 2, 3].map(day => team.credited(day)) == [[], [1], []]
  })
}

test "separate stretches don't add up, touching ones do, and bad spans are refused"
    with scenarios, test_tabs {
  play(() => {
    team = three_lengths()
    team.work(1, [dome_open, wind], spans: [(wind, "21:00–21:40"), (wind, "22:00–22:40")])
    team.work(2, [dome_open, wind], spans: [
      (wind, "00:15–00:30"),
      (wind, "23:30–00:10"),
      (wind, "00:10–00:20"),
    ])
    expect uncounted(team.olga, 1) == ["Mon, Mar 1 40 of 60 minutes together"]
    expect saved_spans(team.olga, 2) == [(wind, "23:30–00:30")] and team.credited(2) == [1]

    before = team.olga.send(Server.nights.one(march(2)))
    for span in ["17:59–20:00", "06:00–07:01", "22:00–22:00", "02:00–23:00"] {
      expect log(team.olga, 2, [cold, wind], spans: [(cold, "20:00–21:00"), (wind, span)]) fails e
        and e.kind is :invalid
      expect team.olga.send(Server.nights.one(march(2))) == before
    }
  })
}

test "lengths are real minutes when the clocks change" with scenarios {
  play(() => {
    _ = three_lengths()
    (april_3, september_4) = (34, 188)
    wait_until(april_3 + 1, 7)
    var olga = signed_in("olga")
    log(olga, april_3, [cold], spans: [(cold, "22:30–00:30")])
    expect trials(olga) == [(180, :proof)]
    log(olga, april_3, [cold], spans: [(cold, "23:30–00:30")])
    expect trials(olga) == [(120, :too_short)]

    wait_until(september_4 + 1, 7)
    olga = signed_in("olga")
    log(olga, september_4, [cold], spans: [(cold, "23:00–02:00")])
    expect log(olga, september_4, [cold], spans: [(cold, "00:30–05:00")]) fails e
      and e.message.contains("The clocks skip that time")
    expect trials(olga) == [(120, :too_short), (120, :too_short)]
  })
}

fn trials(reader: TestClient) -> List<(Int, Verdict)> {
  reader.send(Server.faults.one(2)).trials.map(it => (it.minutes, it.verdict))
}
