import test_tabs { css }
import server/scenarios
import ./crew { cold, on_duty, report, spectrograph, wind }
import ./main { play }

test "faults are found by their title, their number or a condition" with scenarios, test_tabs {
  play(() => {
    (olga, ed) = on_duty()
    tab = ed.open_tab("/faults")
    expect tab.is_visible("Nothing needs a repair or is awaiting proof.")
    expect not tab.is_visible("Report a fault")

    _ = report(olga, "Dome sticks", [cold, wind])
    _ = report(olga, "Slit jams", [spectrograph])
    tab.reload()
    expect tab.texts(css(".row-link")) == ["Dome sticks", "Slit jams"]
    tab.type("Search", each("jams", "F-2", "spectro"))
    scenarios.wait(1s)
    expect tab.texts(css(".row-link")) == ["Slit jams"]
  })
}
