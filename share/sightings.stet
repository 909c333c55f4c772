// Which fault a sighting belongs to.

// Follows a report's duplicates until one isn't. That's none if they go round in a circle, which
// can come of striking out a duplicate's own recurrences, in logs from before those were refused.
pub fn logged_as(number: Int, duplicate_of: fn(Int) -> Int?) -> Int? {
  var at = number, passed = Set<Int>()
  while duplicate_of(at) is some(original) {
    if passed.has(at) { return none }
    passed.add(at)
    at = original
  }

  at
}
