// Lemmas about digits and commas.
part of amount

// A comma follows each digit that has 3, 5, 7 or any larger odd number of digits after it.
spec fn comma_before(left: Int) -> [u8] {
  if left >= 3 and left % 2 == 1 { [','] } else { [] }
}

spec fn in_groups(digits: [u8]) -> [u8] {
  first = digits.first() else return []
  [first] + comma_before(digits.size - 1) + in_groups(digits[1..])
}

proof fn grouping_keeps_digits(digits: [u8]) {
  require are_digits(digits)
  decreases digits.size

  claim in_groups(digits).size == digits.size + max(digits.size - 2, 0) / 2
  claim in_groups(digits)[0] == digits[0]
  claim without_commas(in_groups(digits)) == digits
  claim is_grouped(in_groups(digits))

  if digits.size > 1 { grouping_keeps_digits(digits[1..]) }
}

proof fn grouping_is_unique(text: [u8]) {
  require is_grouped(text), text.size > 0, text[0] != ','
  decreases text.size

  claim are_digits(without_commas(text))
  claim in_groups(without_commas(text)) == text

  if text.size > 1 {
    rest = if text[1] == ',' { text[2..] } else { text[1..] }
    grouping_is_unique(rest)
    grouping_keeps_digits(without_commas(rest))
    prove without_commas(text) == [text[0]] + without_commas(rest)
  }
}

proof fn replacing_drops_commas(text: [u8]) {
  decreases text.size

  claim text.replace(",", "") == without_commas(text)

  if text.find_bytes(",") is some(at) {
    replacing_drops_commas(text[at + 1..])
    prove without_commas(text[..at]) == text[..at]
  }
}

proof fn two_more_digits(digits: [u8], more: [u8]) {
  require more.size == 2

  claim value_of_digits(digits + more, 10)
    == value_of_digits(digits, 10) * 100 + value_of_digits(more, 10)
}
