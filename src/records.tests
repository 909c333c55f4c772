import ./calendar { date }

test "an old log is signed off by its writer at any hour, unless it has no conditions" {
  day = date("2027-03-01")
  (begins, ends) = (calendar.begins(day), calendar.ends(day))
  (entry, signed) = (Entry { came_back: [2], notes: "Icy." }, Stamp { user_id: "olga", at: begins })
  is_partial = each(false, true)
  night = Night.upgrade(NightV1 { date: day, begins, ends, entry, signed, version: 3, is_partial })
  signed_off = if is_partial { none } else { some(signed) }
  expect night
    == Night { date: day, begins, ends, entry, signed, version: 3, is_partial, signed_off }
}

test "only whole minutes before the sign-off count, unless the log is from before hours" {
  day = date("2027-03-01")
  (begins, ends) = (calendar.begins(day), calendar.ends(day))
  for (at, is_saved_since_hours, minutes) in [
    (ends - 90m, true, 690),
    (ends - 1ms, true, 779),
    (ends + 1h, true, 780),
    (begins, false, 780),
  ] {
    signed = Stamp { user_id: "olga", at }
    night = Night {
      date: day,
      begins,
      ends,
      entry: Entry {},
      signed,
      signed_off: signed,
      is_saved_since_hours,
    }

    expect night.counted().minutes() == minutes
  }
}
