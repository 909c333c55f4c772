pub fn date(text: Str) -> Date { Date.parse(text) else panic("that's a date") }
pub fn moment(text: Str) -> Moment { time.parse(text) else panic("that's a moment") }
pub fn clock(text: Str) -> TimeOfDay { TimeOfDay.parse(text) else panic("that's a time") }

test "a night runs from 18:00 to 07:00 in Chile, in summer and in winter" {
  expect begins(date("2027-03-01")) == moment("2027-03-01T21:00:00Z")
  expect ends(date("2027-03-01")) == moment("2027-03-02T10:00:00Z")
  expect begins(date("2027-07-01")) == moment("2027-07-01T22:00:00Z")
  expect ends(date("2027-07-01")) == moment("2027-07-02T11:00:00Z")
}

test "a night is an hour longer or shorter when the clocks change" {
  expect ends(date("2027-04-03")) - begins(date("2027-04-03")) == 14h
  expect ends(date("2027-09-04")) - begins(date("2027-09-04")) == 12h
}

test "all year, a night can be signed off from two hours before it ends" {
  expect sign_off_opens(date("2027-03-01")) == moment("2027-03-02T05:00:00-03:00")
  for night in date("2027-01-01").through(date("2027-12-31")) {
    expect sign_off_opens(night) == ends(night) - 2h
  }
}

test "a time that happens twice means the first, and a skipped one has no minute" {
  times = ["17:59", "18:00", "23:30", "00:00", "00:59", "01:00", "07:00", "07:01"].map(clock)
  expect times.map(it => minute_at(date("2027-03-01"), it))
    == [none, 0, 330, 360, 419, 420, 780, none]
  expect times.map(it => minute_at(date("2027-04-03"), it))
    == [none, 0, 330, 420, 479, 480, 840, none]
  expect times.map(it => minute_at(date("2027-09-04"), it))
    == [none, 0, 330, none, none, 360, 720, none]
}

// Otherwise saving a form unchanged would move its hours.
test "each time in a night is shown as it was typed" {
  night = date(each("2027-03-01", "2027-04-03", "2027-09-04"))
  for minute_of_day in 0..24 * 60 {
    typed = TimeOfDay.from_ms_since_midnight(minute_of_day * 60_000)
    minute = minute_at(night, typed) else continue
    expect minute <= minutes_in(night) and clock_at(night, minute) == typed
  }
}

test "the small hours belong to the evening before" {
  small_hours = moment("2028-01-01T03:00:00-03:00")
  expect tonight(small_hours) == date("2027-12-31")
  expect latest_night(small_hours) == date("2027-12-31")
}

test "all year, the latest night changes just at dusk, and tonight just at dawn" {
  for night in date("2027-01-01").through(date("2027-12-31")) {
    expect latest_night(begins(night) - 1ms) == days_after(night, -1)
    expect latest_night(begins(night)) == night
    expect next_night(begins(night) - 1ms) == night
    expect tonight(ends(night) - 1ms) == night
    expect tonight(ends(night)) == days_after(night, 1)
  }
}

type Soon = Int where 0 <= it <= 100 * 366 * 24  // hours from the start of 2027

// The proof that a quiet night closes a fault takes it for granted that tonight isn't over.
test "at any hour this century, tonight is the first night that isn't over" (hours: Soon) {
  now = moment("2027-01-01T00:00:00Z") + 1h * hours - each(0ms, 1ms)
  expect ends(days_after(tonight(now), -1)) <= now < ends(tonight(now))
  expect begins(latest_night(now)) <= now < begins(next_night(now))
}
