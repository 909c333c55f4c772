import test_tabs { css }
import server/scenarios
import ./crew { cold, log, on_duty, repair, report, wait_until }
import ./main { play }

test "a fault's history is in the order that it happened, however late it was logged"
    with scenarios, test_tabs {
  play(() => {
    (olga, ed) = on_duty()
    dome = report(olga, "Dome sticks", [cold])
    for day in [1, 5, 9] {
      wait_until(day, 12)
      repair(ed, dome)
    }

    // The first repair fails at once, so its three quiet nights close nothing.
    wait_until(13, 12)
    for day in reverse 1..=12 {
      log(olga, day, [cold], came_back: if day is 1 | 8 { [dome] } else { [] })
    }

    tab = olga.open_tab("/faults/1")
    expect tab.texts(css(".history strong")) == [
      "Reported",
      "Repaired",
      "Came back on the night of Mar 1, 2027",
      "Repaired",
      "Closed on the night of Mar 7, 2027",
      "Came back on the night of Mar 8, 2027",
      "Repaired",
      "Closed on the night of Mar 11, 2027",
    ]
    expect tab.has_text(css(".standing"), "It has held on 4 nights that tested it.")
  })
}
