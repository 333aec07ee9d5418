// Which spellings in the bottle log mean the same thing. Two do just if their keys are equal.
import unicode

// A spreadsheet drops leading zeros, so identifiers with one key may be copies of one label.
pub fn identifier_key(identifier: Str) -> Str { identifier.trim_start_chars("0") }

// The key of a station, cast, bottle or container. Stations 7, 007 and 7.0 have one key, as do St 7
// and st07. Otherwise one bottle could pass for two, and be drawn from twice over. 7.1, 7.01, 7.10,
// 71 and 7 1 each have their own.
pub fn log_name_key(typed: Str) -> Text {
  var key = ""
  for word in unicode.words(typed) {
    var rest = word
    while not rest.is_empty() {
      (others, from_number) = unicode.split_prefix_where(rest, char => not char.is_digit())
      (digits, after) = unicode.split_prefix_where(from_number, char => char.is_digit())
      key.add(others)
      if not digits.is_empty() { add_number(edit key, digits) }
      rest = after
    }
  }

  unicode.name_key(without_final_zeros(key))
}

fn ends_with_digit(text: Str) -> Bool { text.bytes.last() is some(byte) and byte.is_digit() }

// Whether digits that came next would be a number's fraction.
pub fn ends_with_decimal_point(text: Str) -> Bool {
  text.strip_suffix(".") is some(whole) and ends_with_digit(whole)
}

fn add_number(edit key: Text, digits: Str) {
  is_fraction = ends_with_decimal_point(key)
  if ends_with_digit(key) { key.push(' ') }

  significant = if is_fraction { digits } else { digits.trim_start_chars("0") }
  key.add(if significant.is_empty() { "0" } else { significant })
}

// Drops each final .0, .00 and so on that follows a digit. 7.0.0 is 7.0, and so it's 7 too.
fn without_final_zeros(key: Str) -> Str {
  var kept = key
  while kept.ends_with("0")
      and kept.trim_end_chars("0").strip_suffix(".") is some(whole)
      and ends_with_digit(whole) {
    kept = whole
  }

  kept
}
