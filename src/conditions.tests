import test_tabs { css }
import server/scenarios
import ./account { signed_in }
import ./crew
import ./main { play }
import ./nights
import ./people { invited }

test "a new desk starts from the usual conditions, and adds its own" with scenarios, test_tabs {
  play(() => {
    tab = invited("olga", :operator).0.open_tab("/conditions")
    tab.click("Start with the usual ones")
    tab.type("Name", "Polarimeter")
    tab.type("Kind", "Instruments")
    tab.click("Add condition")
    expect tab.texts(css("[aria-label=Instruments] .name"))
      == ["Spectrograph", "Infrared camera", "Wide-field imager", "Polarimeter"]

    tab.type("Name", " deep  COLD ")
    tab.click("Add condition")
    expect tab.is_visible("“Deep cold” is already on the list.")
  })
}

test "a name is taken, whatever its case and whichever kind of space it has" with scenarios {
  play(() => {
    (olga, _) = crew.on_duty()
    names: List<ConditionName> = [
      "DEEPCOLD",
      "Deep\tcold",
      "Deep\u{a0}cold",
      "Deep\u{3000}cold",
      "Deep \u{200b}cold",
    ]
    for name in names {
      expect olga.send(Server.conditions.add(name, :weather)) fails e
        and e.message.contains("already on the list")
    }
  })
}

test "the usual conditions aren't added twice" with scenarios {
  play(() => {
    admin = signed_in("admin")
    admin.send(Server.conditions.add("high wind", :weather))
    for _ in 0..2 { admin.send(Server.conditions.add_usual()) }
    expect admin.send(Server.conditions.list()).size == 10
  })
}

test "engineers and viewers can't add a condition" with scenarios, test_tabs {
  play(() => {
    (person, _) = invited("ed", each(:engineer, :viewer))
    tab = person.open_tab("/conditions")
    expect tab.is_visible("There are no conditions yet.") and tab.count(css("main button")) == 0
    expect person.send(Server.conditions.add("Dust", :weather)) fails e and e.kind is :forbidden
    expect person.send(Server.conditions.add_usual()) fails e and e.kind is :forbidden
  })
}

test "only the admin renames a condition, and not to another's name" with scenarios, test_tabs {
  play(() => {
    (olga, ed) = crew.on_duty()
    dome = crew.report(olga, "Dome sticks", [crew.cold])
    was = copy olga.send(Server.conditions.list())[0]
    renaming = Edit.of(was, Condition { ..was, name: "Mild" })
    for person in [copy olga, ed] {
      expect person.send(Server.conditions.update(crew.cold, renaming)) fails e
        and e.kind is :forbidden
    }

    tab = signed_in("admin").open_tab("/conditions")
    tab.click("Edit Deep cold")
    tab.type("Its name", "high wind")
    tab.click("Save")
    expect tab.has_text(css("dialog"), "“High wind” is already on the list.")
    tab.type("Its name", "Below −5 °C")
    tab.click("Save")
    expect crew.summary(olga, dome).conditions[0].name == "Below −5 °C"
  })
}

test "renaming a condition changes what a signed log says, and leaves no trace" with scenarios {
  play(() => {
    ((olga, _), admin) = (crew.on_duty(), signed_in("admin"))
    crew.log(olga, 0, [crew.cold])
    was = copy admin.send(Server.conditions.list())[0]
    _ = admin.send(Server.conditions.update(crew.cold, Edit.of(was, Condition {
      ..was,
      name: "Mild",
    })))

    expect olga.send(Server.nights.one(crew.march(0))).logged?.conditions?.map(it => Text(it.name))
      == ["Mild"]
    expect olga.send(Server.nights.earlier_versions(crew.march(0))).is_empty()
  })
}

test "a retired condition leaves the forms, unless a repair is waiting for it"
    with scenarios, test_tabs {
  play(() => {
    (olga, ed) = crew.on_duty()
    crew.repair(ed, crew.report(olga, "Slit jams", [crew.spectrograph]))
    office = signed_in("admin").open_tab("/conditions")
    for name in ["Spectrograph", "Infrared camera"] {
      office.click("Edit {name}")
      office.click("Retire it from the forms")
      office.click("Save")
    }

    tab = olga.open_tab("/report")
    expect tab.texts(css("[aria-label=Instruments] label")) == ["Wide-field imager"]
    tab.visit(each("/", "/nights/2027-02-28/log"))
    expect tab.texts(css("[aria-label=Instruments] label")) == ["Spectrograph", "Wide-field imager"]
  })
}

test "a retired condition that was taken off a fault is offered for the nights that need it"
    with scenarios, test_tabs {
  play(() => {
    (olga, ed) = crew.on_duty()
    crew.repair(ed, crew.report(olga, "Slit jams", [crew.cold, crew.spectrograph]))
    crew.wait_until(1, 19)
    crew.amend(olga, 1, [crew.cold])
    retire(crew.spectrograph)
    that_night = olga.open_tab("/")
    expect that_night.texts(css(".choice")).has("Spectrograph")
    that_night.close()

    crew.wait_until(2, 19)
    tab = olga.open_tab("/")
    for address in ["/", "/nights/2027-02-28/log", "/nights/2027-03-02/log"] {
      tab.visit(address)
      expect not tab.texts(css(".choice")).has("Spectrograph")
    }

    tab.visit("/nights/2027-03-01/log")
    for label in ["Deep cold", "Spectrograph", "Save the log"] { tab.click(label) }
    expect crew.summary(ed, 1).proofs == 1
  })
}

pub fn retire(id: Int) {
  admin = signed_in("admin")
  was = copy among(admin.send(Server.conditions.list()), [id])[0]
  _ = admin.send(Server.conditions.update(id, Edit.of(was, Condition { ..was, is_retired: true })))
}

test "a condition that's retired while it's ticked can still be unticked"
    with scenarios, test_tabs {
  play(() => {
    tab = crew.on_duty().0.open_tab("/report")
    tab.type("What went wrong", "Slit jams")
    tab.click("Spectrograph")
    retire(crew.spectrograph)
    scenarios.wait(2m)
    for label in ["Spectrograph", "Infrared camera", "Report fault"] { tab.click(label) }
    expect tab.texts(css("header .tag")) == ["Infrared camera"]
  })
}

test "no character that's blank or invisible makes a name a new one" {
  for code in 0..=0x10ffff {
    char = Char.of(code) else continue
    if not "{char}".is_blank() and not unicode.is_default_ignorable(char) { continue }
    expect (code, name_key("{char}Deep co{char}ld{char}")) == (code, name_key("Deep cold"))
  }

  expect name_key("Below −5 °C") != name_key("Below 5 °C")
}
