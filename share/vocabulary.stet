// The words that the server and the page share, with the labels that people read.

pub table Role | label: Str {
  viewer       | "Viewer"
  operator     | "Night operator"
  engineer     | "Day engineer"
  admin        | "Admin"
}

// The things that only some roles may do. src/access.stet says which.
pub type Action = report | repair | log_night | forecast | comment | add_condition | manage

// The crew can arrange an instrument or a way of observing, but has to wait for weather.
pub table ConditionKind | label: Str    | can_be_arranged: Bool {
  weather               | "Weather"     | false
  instrument            | "Instruments" | true
  operation             | "Operations"  | true
}

// Where a fault stands. This is never saved, but worked out from its repairs and the night log.
pub table Stage | label: Str       | tone: Literal {
  reopened      | "Reopened"       | "danger"
  open          | "Needs repair"   | "warning"
  waiting       | "Awaiting proof" | "primary"
  closed        | "Closed"         | "success"
  withdrawn     | "Withdrawn"      | "muted"
}

// What one night says about a fault's latest repair.
pub type Verdict =
  | before_repair  // The night doesn't follow it, or there isn't one.
  | came_back
  | no_test      // One of the fault's conditions was missing.
  | lacked_then  // It lacked one that the fault had when it began, and has since lost.
  | too_short    // They weren't together for long enough before the sign-off.
  | not_signed_off
  | signed_by_repairer
  | under_way  // It will be proof if the log still says the same at dawn.
  | proof

// What tonight's expected conditions could do for a repair that awaits proof.
pub type Prospect =
  | closes  // This would be its last night of proof.
  | tests
  | within_reach   // Its weather would do, and the crew could arrange the rest.
  | needs_weather  // That's missing, or isn't together for long enough.
  | too_soon       // It was repaired after tonight began.

pub const nights_to_close = 3

pub fn in_minutes(count: Int) -> Text { count.with_noun("minute", "minutes") }
