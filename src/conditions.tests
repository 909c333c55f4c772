import test_tabs { css }
import server/scenarios
import ./account { signed_in }
import ./main { play }
import ./people { invited }

test "a new desk starts from the usual conditions, and adds its own" with scenarios, test_tabs {
  play(() => {
    tab = invited("olga", :operator).0.open_tab("/conditions")
    tab.click("Start with the usual ones")
    tab.type("Name", "Polarimeter")
    tab.type("Kind", "Instruments")
    tab.click("Add condition")
    expect tab.texts(css("[aria-label=Instruments] .name"))
      == ["Spectrograph", "Infrared camera", "Wide-field imager", "Polarimeter"]

    tab.type("Name", " deep  COLD ")
    tab.click("Add condition")
    expect tab.is_visible("“Deep cold” is already on the list.")
  })
}

test "the usual conditions aren't added twice" with scenarios {
  play(() => {
    admin = signed_in("admin")
    admin.send(Server.conditions.add("high wind", :weather))
    for _ in 0..2 { admin.send(Server.conditions.add_usual()) }
    expect admin.send(Server.conditions.list()).size == 10
  })
}

test "engineers and viewers can't add a condition" with scenarios, test_tabs {
  play(() => {
    (person, _) = invited("ed", each(:engineer, :viewer))
    tab = person.open_tab("/conditions")
    expect tab.is_visible("There are no conditions yet.") and tab.count(css("main button")) == 0
    expect person.send(Server.conditions.add("Dust", :weather)) fails e and e.kind is :forbidden
    expect person.send(Server.conditions.add_usual()) fails e and e.kind is :forbidden
  })
}
