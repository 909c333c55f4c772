// What has to be true of every screen.
import test_tabs { css }
import server/scenarios
import ./crew { on_duty }
import ./main { play }

test "the Tonight link leads back to the evening's plan" with scenarios, test_tabs {
  play(() => {
    tab = on_duty().0.open_tab("/faults")
    tab.click("Tonight")
    expect tab.address() == "/" and tab.texts(css("[aria-current=page]")) == ["Tonight"]
  })
}
