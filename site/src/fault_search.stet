// What the words in a search for a fault mean.
import text_search
import ../../src/desk { Summary }
import ./labels { option_for }

// Whether the words are a fault's number, such as "F-1" or "f-1".
pub fn is_number(words: Str) -> Bool { digits_of(words) is not none }

// A number finds its own fault alone, since F-10 is no near miss for F-1.
pub fn finds(words: Str, fault: Summary) -> Bool {
  if digits_of(words) is some(digits) { return digits.to_int() == fault.number }
  text_search.contains(option_for(fault).label, words)
}

fn digits_of(words: Str) -> Text? {
  digits = try words.trim().lower_ascii().strip_prefix("f-")
  if not digits.is_empty() and digits.bytes.all(byte => byte.is_digit()) { digits } else { none }
}
