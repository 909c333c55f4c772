// When nights begin and end at the observatory. A night is named for the date of its evening.
import time { Date, TimeOfDay }
import tzdata
import zone

const chile = tzdata.load("America/Santiago") else panic("tzdata has Santiago")
const dusk = TimeOfDay { hour: 18, minute: 0, second: 0, ms: 0 }
const near_dawn = TimeOfDay { hour: 5, minute: 0, second: 0, ms: 0 }
const dawn = TimeOfDay { hour: 7, minute: 0, second: 0, ms: 0 }

pub fn begins(night: Date) -> Moment { moment_at(night, dusk) }
pub fn ends(night: Date) -> Moment { moment_at(days_after(night, 1), dawn) }

// A log that's saved before this is only a forecast of the rest of the night.
pub fn sign_off_opens(night: Date) -> Moment { moment_at(days_after(night, 1), near_dawn) }

// This is 780, unless the clocks change.
pub fn minutes_in(night: Date) -> Size { minutes_between(begins(night), ends(night)) }

// Whole minutes, and none if `to` is the earlier.
pub fn minutes_between(from: Moment, to: Moment) -> Size { max(0, (to - from) / 1m) }

pub fn is_by_night(time_of_day: TimeOfDay) -> Bool { time_of_day >= dusk or time_of_day <= dawn }

// How many real minutes into a night its clocks first show this time. That's none if they skip it,
// or if it's a time of day.
pub fn minute_at(night: Date, time_of_day: TimeOfDay) -> Size? {
  if not is_by_night(time_of_day) { return none }
  date = if time_of_day >= dusk { night } else { days_after(night, 1) }
  match chile.to_moment(zone.LocalTime { date, time: time_of_day }) {
    :unique(moment) | :ambiguous(moment, _) => minutes_between(begins(night), moment)
    :skipped(_, _) => none
  }
}

// What the clocks show this many real minutes into a night.
pub fn clock_at(night: Date, minute: Int) -> TimeOfDay {
  TimeOfDay { ..chile.to_local(begins(night) + 1m * minute).time, second: 0, ms: 0 }
}

// The night that's under way, or by day the one that's coming.
pub fn tonight(now: Moment) -> Date { date_of_last(dawn, now) }

// The night that's under way, or by day the one that has just ended.
pub fn latest_night(now: Moment) -> Date { date_of_last(dusk, now) }

// The first night that begins after this moment.
pub fn next_night(moment: Moment) -> Date { days_after(latest_night(moment), 1) }

pub fn days_after(date: Date, days: Int) -> Date {
  date.plus_days(days) else panic("the date is near the present")
}

// The date on which the observatory's clocks last showed this time.
fn date_of_last(time_of_day: TimeOfDay, now: Moment) -> Date {
  local = chile.to_local(now)
  if local.time < time_of_day { days_after(local.date, -1) } else { local.date }
}

// Chile changes its clocks at midnight, so none of these times is ever skipped or repeated.
fn moment_at(date: Date, time_of_day: TimeOfDay) -> Moment {
  match chile.to_moment(zone.LocalTime { date, time: time_of_day }) {
    :unique(moment) | :ambiguous(moment, _) | :skipped(_, moment) => moment
  }
}
