// The words that the server and the page share, with the labels that people read.

pub table Role | label: Str {
  viewer       | "Viewer"
  operator     | "Night operator"
  engineer     | "Day engineer"
  admin        | "Admin"
}

// The things that only some roles may do. src/access.stet says which.
pub type Action = add_condition | manage

// The crew can arrange an instrument or a way of observing, but has to wait for weather.
pub table ConditionKind | label: Str    | can_be_arranged: Bool {
  weather               | "Weather"     | false
  instrument            | "Instruments" | true
  operation             | "Operations"  | true
}
