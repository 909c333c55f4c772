import test_tabs { css }
import server/scenarios
import ./account { joined }
import ./crew { cold, on_duty, report }
import ./main { play }

test "an engineer's comment is on that fault alone, where a viewer can only read it"
    with scenarios, test_tabs {
  play(() => {
    ((olga, ed), viewer) = (on_duty(), joined("vera"))
    for title in ["Dome sticks", "Oil is slow"] { _ = report(olga, title, [cold]) }
    tab = ed.open_tab("/faults/1")
    tab.type("Your comment", "Which way was the wind?")
    tab.click("Add comment")
    expect tab.value("Your comment") == "" and tab.is_visible("Needs repair")

    reading = viewer.open_tab("/faults/1")
    expect reading.is_visible("Which way was the wind?") and reading.count(css("main form")) == 0
    reading.visit("/faults/2")
    expect reading.texts(css(".history strong")) == ["Reported"]
    expect viewer.send(Server.comments.add(1, "North.")) fails e and e.kind is :forbidden
    expect ed.send(Server.comments.add(3, "Hello?")) fails e and e.kind is :not_found
  })
}
