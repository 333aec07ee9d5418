// Sample identifiers: one or more digits, and then a check digit by Damm's algorithm.
import unicode

type Digit = Int where 0 <= it <= 9

// Damm's table. The row is the value so far, and the column is the next digit.
const damm: [[Digit; 10]; 10] = [
  [0, 3, 1, 7, 5, 9, 8, 6, 4, 2],
  [7, 0, 9, 2, 1, 5, 4, 8, 6, 3],
  [4, 2, 0, 6, 8, 7, 1, 3, 5, 9],
  [1, 7, 5, 0, 9, 8, 3, 4, 2, 6],
  [6, 1, 2, 3, 0, 4, 5, 9, 7, 8],
  [3, 6, 7, 4, 2, 0, 9, 5, 8, 1],
  [5, 8, 6, 9, 7, 2, 0, 1, 3, 4],
  [8, 9, 4, 5, 3, 6, 2, 0, 1, 7],
  [9, 4, 3, 8, 6, 1, 7, 2, 0, 5],
  [2, 5, 8, 1, 4, 3, 6, 7, 9, 0],
]

spec fn all_digits(typed: [u8]) -> Bool {
  every byte in typed { byte.is_digit() }
}

spec fn step(so_far: Digit, byte: u8) -> Digit {
  if byte.is_digit() { damm[so_far][byte - '0'] } else { so_far }
}

// The check digit of the first `count` digits.
spec fn check_after(digits: [u8], count: Int) -> Digit {
  if 0 < count <= digits.size { step(check_after(digits, count - 1), digits[count - 1]) } else { 0 }
}

spec fn check_digit_matches(typed: [u8]) -> Bool {
  typed.size >= 2
    and all_digits(typed)
    and typed[typed.size - 1] - '0' == check_after(typed, typed.size - 1)
}

// Returns none unless there are only digits, and at least one.
pub fn check_digit(digits: [u8]) -> Digit? {
  claim (result is not none) == (digits.size > 0 and all_digits(digits))
  claim if result is some(digit) { digit == check_after(digits, digits.size) }

  if digits.is_empty() { return none }
  var so_far: Digit = 0
  for byte in digits {
    if not byte.is_digit() { return none }
    so_far = damm[so_far][byte - '0']
  }

  so_far
}

pub fn is_valid(typed: [u8]) -> Bool {
  claim result == check_digit_matches(typed)

  // The table has its zeros on the diagonal, so only a matching check digit brings the value to 0.
  typed.size >= 2 and check_digit(typed) == 0
}

pub type SampleId = Text where is_valid(it)

// Returns the identifier that is made of these digits and their check digit.
pub fn label(digits: Str) -> SampleId? { "{digits}{try check_digit(digits)}" }

// Returns every valid identifier that differs from `typed` in one character, from left to right.
pub fn corrections(typed: Str) -> List<SampleId> {
  var found = List<SampleId>()
  for (at, char) in unicode.char_indices(typed) {
    for digit in "0123456789".chars {
      candidate = "{typed[..at]}{digit}{typed[at + char.utf8_size()..]}"
      if digit != char and is_valid(candidate) { found.push(candidate) }
    }
  }

  found
}

// Returns every valid identifier that swapping two adjacent digits gives, from left to right.
pub fn swaps(typed: Str) -> List<SampleId> {
  if not typed.bytes.all(byte => byte.is_digit()) { return [] }

  var found = List<SampleId>()
  for at in 1..typed.size {
    candidate = "{typed[..at - 1]}{Char(typed[at])}{Char(typed[at - 1])}{typed[at + 1..]}"
    if is_valid(candidate) { found.push(candidate) }
  }

  found
}

// Says what is wrong with an identifier that isn't valid, and how to correct it.
pub fn complaint(typed: Str) -> Text {
  fault = if typed.size >= 2 and typed.bytes.all(byte => byte.is_digit()) {
    "{typed} has the wrong check digit"
  } else {
    "\"{typed}\" isn't an identifier, which is two or more digits"
  }

  suggestions = corrections(typed)
  if suggestions.is_empty() {
    fault
  } else {
    "{fault}; one-digit corrections: {suggestions.join(" ")}"
  }
}

pub proof fn changing_a_digit_is_caught(right: [u8], typed: [u8], at: Size) {
  require is_valid(right), at < right.size, typed.size == right.size
  require every i in 0..right.size { (typed[i] != right[i]) == (i == at) }
  claim not is_valid(typed)

  if all_digits(typed) {
    same_start(right, typed, at)
    stays_apart(right, typed, at + 1, right.size)
  }
}

pub proof fn swapping_neighbors_is_caught(right: [u8], typed: [u8], at: Size) {
  require is_valid(right), at + 1 < right.size, typed.size == right.size
  require right[at] != right[at + 1], typed[at] == right[at + 1], typed[at + 1] == right[at]
  require every i in 0..right.size { i == at or i == at + 1 or typed[i] == right[i] }
  claim not is_valid(typed)

  // The values agree before the pair, differ just after it, and then stay different.
  same_start(right, typed, at)
  order_matters(check_after(right, at), right[at], right[at + 1])
  stays_apart(right, typed, at + 2, right.size)
}

proof fn order_matters(so_far: Digit, a: u8, b: u8) {
  require a.is_digit(), b.is_digit(), a != b
  claim step(step(so_far, a), b) != step(step(so_far, b), a)
}

proof fn same_start(a: [u8], b: [u8], count: Int) {
  require 0 <= count <= a.size, a.size == b.size, every i in 0..count { a[i] == b[i] }
  claim check_after(a, count) == check_after(b, count)

  if count > 0 { same_start(a, b, count - 1) }
}

// Once two values differ, the same digits never bring them together again.
proof fn stays_apart(a: [u8], b: [u8], from: Int, to: Int) {
  require 0 <= from <= to <= a.size, a.size == b.size, every i in from..to { a[i] == b[i] }
  require check_after(a, from) != check_after(b, from)
  claim check_after(a, to) != check_after(b, to)

  if from < to { stays_apart(a, b, from, to - 1) }
}
