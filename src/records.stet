// The rows that the server saves. A form shows the message that follows each `where`.
import time { Date }
import server/store
import ../share/vocabulary { ConditionKind }
import ./calendar
import ./hours { Hours, Span }
import ./rulebook

pub type UserName = Text
  where not it.is_blank() and it.char_count() <= 100, "Enter a name of up to 100 characters."

pub type ConditionName = Text
  where not it.is_blank() and it.char_count() <= 40, "Enter a name of up to 40 characters."

pub type Title = Text
  where not it.is_blank() and it.char_count() <= 120,
    "Say what went wrong, in up to 120 characters."

// With no conditions, even a night with the dome shut would pass for a test.
pub type Triggers = List<Int> where not it.is_empty(), "Tick at least one condition."

pub type TestLength = Int where 1 <= it <= 720, "Enter whole minutes, from 1 to 720."

pub type Explanation = Text
  where not it.is_blank() and it.char_count() <= 4_000,
    "Write something, in up to 4,000 characters."

pub type Notes = Text where it.char_count() <= 4_000, "Keep this to 4,000 characters."

// Who wrote something, and when.
pub data Stamp { user_id: Text, at: Moment }

// Something that can bring a fault on, such as high wind or one of the instruments. Retiring one
// only takes it off the forms.
pub data Condition { name: ConditionName, kind: ConditionKind, is_retired: Bool = false }

// What an operator says of a fault. It takes all of the conditions together, for this many minutes
// without a break, to test a repair. A report from before there were lengths has the default.
pub data Report {
  title: Title,
  details: Notes = "",
  conditions: Triggers,
  minutes: TestLength = 60,
}

pub data Fault { report: Report, first_seen: Date, signed: Stamp }

pub type RemarkKind = comment(Explanation) | amended(was: Report, became: Report)

// A line in a fault's history that's neither a repair nor a night.
pub data Remark { kind: RemarkKind, signed: Stamp }

// Says that a report was a mistake or a duplicate, and of which fault if the operator chose one.
pub data Withdrawal { reason: Explanation, signed: Stamp, duplicate_of: Int? = none }

pub data Repair { work: Explanation, signed: Stamp }

// What an operator says of a night: its conditions' ids and hours, and the numbers of the faults
// that recurred.
pub data Entry {
  conditions: List<Int> = [],
  came_back: List<Int> = [],
  notes: Notes = "",
  hours: Hours = [],
} where hours.all(it => conditions.has(it.condition))

// A night keeps its own hours, so that a later change to the calendar can't rewrite a proof.
pub data Night {
  date: Date,
  begins: Moment,
  ends: Moment,
  entry: Entry,
  signed: Stamp,
  version: Int = 1,
  is_partial: Bool = false,  // It has only had recurrences added, so its conditions aren't known.
  signed_off: Stamp? = none,  // the last save of its form, unless that was before 05:00
  reason: Explanation? = none,  // why this version struck out recurrences, if it did
  // This is false if its form was last saved before logs had hours, and it then counts in full.
  is_saved_since_hours: Bool = false,
} where begins < ends

// The part of the night that can be proof: the whole minutes before its sign-off. If it has none
// yet, this is all that a later one could cover.
pub fn Night.counted(self) -> Span {
  claim result.from == 0 and result.to == rulebook.minutes_that_count(self)

  until = if @is_saved_since_hours and @signed_off is some(sign_off) {
    min(sign_off.at, @ends)
  } else {
    @ends
  }

  Span { from: 0, to: calendar.minutes_between(@begins, until) }
}

pub Night is store.Row {
  version = 2
  is_saved_since_hours as "is_timed"
  removed = ["is_for_duplicate"]

  // An old log that gives its conditions is signed off by its writer, whatever the hour.
  fn upgrade(take old: NightV1) -> Night {
    claim result.signed_off == if old.is_partial { none } else { some(old.signed) }

    Night {
      date: old.date,
      begins: old.begins,
      ends: old.ends,
      entry: old.entry,
      signed: old.signed,
      version: old.version,
      is_partial: old.is_partial,
      signed_off: if old.is_partial { none } else { some(old.signed) },
    }
  }
}

// A night as it was saved before there were sign-offs.
data NightV1 {
  date: Date,
  begins: Moment,
  ends: Moment,
  entry: Entry,
  signed: Stamp,
  version: Int = 1,
  is_partial: Bool = false,
} where begins < ends

pub NightV1 is store.Row

// The conditions that the crew expects on a night. Nothing but the plan for that night reads this.
pub data Forecast { conditions: List<Int>, signed: Stamp, hours: Hours = [] }
  where hours.all(it => conditions.has(it.condition))
