// The rows that the server saves. A form shows the message that follows each `where`.
import time { Date }
import ../share/vocabulary { ConditionKind }

pub type UserName = Text
  where not it.is_blank() and it.char_count() <= 100, "Enter a name of up to 100 characters."

pub type ConditionName = Text
  where not it.is_blank() and it.char_count() <= 40, "Enter a name of up to 40 characters."

pub type Title = Text
  where not it.is_blank() and it.char_count() <= 120,
    "Say what went wrong, in up to 120 characters."

// With no conditions, even a night with the dome shut would pass for a test.
pub type Triggers = List<Int> where not it.is_empty(), "Tick at least one condition."

pub type Explanation = Text
  where not it.is_blank() and it.char_count() <= 4_000,
    "Write something, in up to 4,000 characters."

pub type Notes = Text where it.char_count() <= 4_000, "Keep this to 4,000 characters."

// Who wrote something, and when.
pub data Stamp { user_id: Text, at: Moment }

// Something that can bring a fault on, such as high wind or one of the instruments. Retiring one
// only takes it off the forms.
pub data Condition { name: ConditionName, kind: ConditionKind, is_retired: Bool = false }

// What an operator says of a fault. It takes all of the conditions together to test a repair.
pub data Report { title: Title, details: Notes = "", conditions: Triggers }

pub data Fault { report: Report, first_seen: Date, signed: Stamp }

pub type RemarkKind = comment(Explanation) | amended(was: Report, became: Report)

// A line in a fault's history that's neither a repair nor a night.
pub data Remark { kind: RemarkKind, signed: Stamp }

// Says that a report was a mistake or a duplicate.
pub data Withdrawal { reason: Explanation, signed: Stamp }

pub data Repair { work: Explanation, signed: Stamp }

// What an operator says of a night: its conditions' ids, and the numbers of the faults that
// recurred.
pub data Entry { conditions: List<Int> = [], came_back: List<Int> = [], notes: Notes = "" }

// A night keeps its own hours, so that a later change to the calendar can't rewrite a proof.
pub data Night {
  date: Date,
  begins: Moment,
  ends: Moment,
  entry: Entry,
  signed: Stamp,
  version: Int = 1,
  is_partial: Bool = false,  // It has only had recurrences added, so its conditions aren't known.
} where begins < ends

// The conditions that the crew expects on a night. Nothing but the plan for that night reads this.
pub data Forecast { conditions: List<Int>, signed: Stamp }
