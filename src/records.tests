import ./calendar { date }

test "an old log is signed off by its writer at any hour, unless it has no conditions" {
  day = date("2027-03-01")
  (begins, ends) = (calendar.begins(day), calendar.ends(day))
  (entry, signed) = (Entry { came_back: [2], notes: "Icy." }, Stamp { user_id: "olga", at: begins })
  is_partial = each(false, true)
  night = Night.upgrade(NightV1 { date: day, begins, ends, entry, signed, version: 3, is_partial })
  signed_off = if is_partial { none } else { some(signed) }
  expect night
    == Night { date: day, begins, ends, entry, signed, version: 3, is_partial, signed_off }
}
