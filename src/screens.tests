// What has to be true of every screen.
import test_tabs { css }
import server/scenarios
import ./account { signed_in }
import ./conditions { retire }
import ./crew { cold, log, on_duty, repair, report, wait_until, wind }
import ./main { play }
import ./records { Title }
import ./reports { withdraw_as }

test "the Tonight link leads back to the evening's plan" with scenarios, test_tabs {
  play(() => {
    tab = on_duty().0.open_tab("/faults")
    tab.click("Tonight")
    expect tab.address() == "/" and tab.texts(css("[aria-current=page]")) == ["Tonight"]
  })
}

// One address for each screen, and for each kind of night.
const screens: List<Text> = [
  "/",
  "/account",
  "/conditions",
  "/faults",
  "/faults/1",
  "/faults/1/amend",
  "/faults/2",
  "/faults/3",
  "/faults?show=every",
  "/nights",
  "/nights/2027-02-28",
  "/nights/2027-03-01",
  "/nights/2027-03-01/log",
  "/people",
  "/report",
  "/forgot-password",
  "/reset",
]

// Gives each screen something to show, and returns the operator.
fn busy_desk(title: Title = "Dome sticks") -> scenarios.TestClient {
  (olga, ed) = on_duty()
  for _ in 0..2 { repair(ed, report(olga, title, [cold])) }
  wait_until(2, 20)
  log(olga, 1, [cold], came_back: [2], spans: [(cold, "20:00–22:00"), (cold, "23:00–07:00")])
  withdraw_as(olga, report(olga, title, [cold]), duplicate_of: 2)
  crew.forecast(olga, 2, [cold])
  crew.expect_hours(olga, 2, cold, ["22:15–01:30"])
  olga
}

// A link whose data doesn't fit its address is drawn without one, and looks like any other.
test "every link on every screen has an address" with scenarios, test_tabs {
  set_time_limit(2m)
  play(() => {
    for person in [busy_desk(), signed_in("admin")] {
      tab = person.open_tab("/")
      for address in screens {
        tab.visit(address)
        expect tab.count(css("a[href]")) > 0 and tab.texts(css("a:not([href])")) == []
      }
    }
  })
}

table TickedForm | address: Str             | button: Str {
  night_log      | "/nights/2027-03-01/log" | "Save the log"
  new_report     | "/report"                | "Report fault"
  amendment      | "/faults/1/amend"        | "Save"
}

type Detour = link | reload | closed_tab

test "a form's ticks outlast any detour, and are then saved" with scenarios, test_tabs {
  play(() => {
    (olga, form) = (busy_desk(), each(TickedForm.night_log, :new_report, :amendment))
    var tab = olga.open_tab(form.address)
    if form is :new_report {
      tab.type("What went wrong", "Slit jams")
      tab.type("Night it was first seen", "2027-02-20")
    }

    tab.click("High wind")
    match each(Detour.link, :reload, :closed_tab) {
      :link => {
        tab.click("Tonight")
        tab.visit(form.address)
      }
      :reload => tab.reload()
      :closed_tab => {
        tab.close()
        tab = olga.open_tab(form.address)
      }
    }

    expect tab.is_checked("High wind")
    if form is :new_report { expect tab.value("Night it was first seen") == "2027-02-20" }
    tab.click(form.button)
    expect tab.address() != form.address and tab.texts(css(".tag")).has("High wind")
  })
}

test "Cancel drops a form's ticks" with scenarios, test_tabs {
  play(() => {
    form = each(TickedForm.night_log, :amendment)
    tab = busy_desk().open_tab(form.address)
    for label in ["High wind", "Cancel"] { tab.click(label) }
    tab.visit(form.address)
    expect not tab.is_checked("High wind")
  })
}

test "no form hides a tick when its condition is retired" with scenarios, test_tabs {
  play(() => {
    tab = busy_desk().open_tab(each(TickedForm.night_log, :new_report, :amendment).address)
    tab.click("High wind")
    retire(wind)
    if each(true, false) { scenarios.wait(2m) } else { tab.reload() }
    expect tab.is_checked("High wind")
  })
}

test "a fault that's named for an alarm fits in a night's log on a phone"
    with scenarios, test_tabs {
  play(() => {
    olga = busy_desk(title: "TCS_DOME_SHUTTER_ENCODER_FOLLOWING_ERROR_EXCEEDED")
    tab = olga.open_tab("/nights/2027-03-01/log")
    tab.resize(390, 800)
    expect not tab.overflows_horizontally(css("body"))
  })
}

test "every screen fits a phone, with the longest word that a title can be"
    with scenarios, test_tabs {
  set_time_limit(2m)
  play(() => {
    tab = busy_desk(title: Title.of("W".repeat(120)) else panic("that fits")).open_tab("/")
    tab.resize(390, 800)
    too_wide = screens.filter(address => {
      tab.visit(address)
      tab.overflows_horizontally(css("body"))
    })

    expect too_wide == []
  })
}

test "whatever names a duplicate's fault fits a phone" with scenarios, test_tabs {
  set_time_limit(2m)
  play(() => {
    olga = busy_desk(title: Title.of("W".repeat(120)) else panic("that fits"))
    tab = olga.open_tab("/faults/3")
    tab.resize(390, 800)
    tab.click("It came back")
    expect not tab.overflows_horizontally(css("dialog"))
    tab.click("Cancel")

    number = report(olga, "Slit jams", [cold])
    tab.visit("/nights/2027-03-01/log")
    tab.type("Any other known fault", "F-3")
    expect not tab.overflows_horizontally(css("[role=option]"))
    expect not tab.overflows_horizontally(css("[role=listbox]"))

    tab.type("Any other known fault", "F-{number}")
    tab.press("enter")
    withdraw_as(olga, number, duplicate_of: 1)
    tab.click("Save the log")
    expect tab.has_text(css(".form-error"), "WWW") and not tab.overflows_horizontally(css("body"))
  })
}
