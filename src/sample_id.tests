// The worked example that is usually given for Damm's algorithm.
expect label("572") == "5724"
expect is_valid("5724") and not is_valid("5727")

expect label("") is none and label("57a") is none
expect not is_valid("") and not is_valid("0") and not is_valid(" 5724") and not is_valid("-5724")
expect is_valid("005724")

test "a label is valid, and no other check digit is" (number: u64, last: Digit) {
  id = label("{number}") else panic("a number is digits")
  expect is_valid("{number}{last}") == (id == "{number}{last}")
}

test "the corrections are the valid identifiers that are one digit away" {
  all_valid = List.filled_by(1000, n => label(n.zero_pad(3)) else panic("a number is digits"))
  for number in 0..10_000 by 7 {
    typed = number.zero_pad(4)
    near = all_valid.filter(id => [0, 1, 2, 3].count(at => id[at] != typed[at]) == 1)
    expect corrections(typed).sorted() == near
  }
}

expect complaint("5727")
  == "5727 has the wrong check digit; one-digit corrections: 4727 5127 5797 5724"

expect complaint("57é4")
  == `"57é4" isn't an identifier, which is two or more digits; one-digit corrections: 5724`

expect complaint("ab") == `"ab" isn't an identifier, which is two or more digits`
