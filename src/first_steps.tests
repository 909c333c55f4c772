// The example in README.md, from its report on.
import test_tabs { css }
import server/scenarios
import ./crew { on_duty, wait_until }
import ./main { play }

test "a fault that's repaired at noon on Monday closes on Thursday morning"
    with scenarios, test_tabs {
  play(() => {
    (olga, ed) = on_duty()
    wait_until(1, 12)
    tab = olga.open_tab("/report")
    tab.type("What went wrong", "Dome shutter stalls")
    for label in ["Deep cold", "Report fault"] { tab.click(label) }
    expect tab.is_visible("Needs repair")
    tab.close()

    workshop = ed.open_tab("/faults/1")
    workshop.type("What you did", "Changed the grease.")
    workshop.click("Record repair")
    expect workshop.is_visible("Awaiting proof") and workshop.is_visible("3 more nights to go")
    workshop.close()

    // The first of these nights is Sunday's, which began before the repair.
    for day, night in ["Sun, Feb 28", "Mon, Mar 1", "Tue, Mar 2", "Wed, Mar 3"] {
      if day > 0 { wait_until(day + 1, 7) }
      desk = olga.open_tab("/nights")
      for label in [night, "Log this night", "Deep cold", "Save the log"] { desk.click(label) }
      expect desk.texts(css("[aria-label=Proof] li small"))
        == if day == 0 { [] } else { ["Night {day} of 3"] }
      desk.visit("/faults/1")
      expect desk.texts(css("header .badge")) == [if day < 3 { "Awaiting proof" } else { "Closed" }]
      desk.close()
    }
  })
}
