// Amounts of money, and how they're written in figures.
part proofs/amount

pub type Natural = Int where it >= 0

// An amount in paise.
pub type Amount = Natural

pub const paise_per_rupee = 100
pub const max_amount: Amount = Int.max_value()

pub table BadAmount | message: Str {
  not_figures       | "expected rupees in figures, such as 150000 or 1,50,000.25"
  misplaced_comma   | "its commas aren't in the Indian places, as in 1,50,000"
  too_precise       | "it has more than two decimal places"
  too_large         | "it's more paise than fit in 63 bits"
}

spec fn are_digits(text: [u8]) -> Bool {
  text.size > 0 and every c in text { '0' <= c <= '9' }
}

// Counting from the right, the 4th, 7th, 10th and so on are commas, and all the others are digits.
spec fn is_grouped(text: [u8]) -> Bool {
  every at, c in text {
    place = text.size - at
    if place >= 4 and place % 3 == 1 { c == ',' } else { '0' <= c <= '9' }
  }
}

spec fn is_whole_number(text: [u8]) -> Bool {
  are_digits(text) or (is_grouped(text) and text.size > 0 and '1' <= text[0] <= '9')
}

spec fn without_commas(text: [u8]) -> [u8] { text.filter(c => c != ',') }

// The exact paise that some figures stand for, however many, or none if they aren't figures.
pub spec fn paise_in(text: [u8]) -> Int? {
  (whole, fraction) = text.cut('.')
  if not is_whole_number(whole) { return none }
  rupees = value_of_digits(without_commas(whole), 10)
  decimals = fraction else return rupees * 100
  if not are_digits(decimals) or decimals.size > 2 { return none }
  rupees * 100 + value_of_digits(decimals, 10) * if decimals.size == 1 { 10 } else { 1 }
}

// Reads rupees with up to two decimal places, such as "150000.5" or "1,50,000.50".
pub fn from_figures(text: Str) -> Amount {
  // The amount is exactly the one that was typed, and any figures that fit are accepted.
  claim if succeeds { paise_in(text) == result }
  claim succeeds == (paise_in(text) is some(paise) and paise < 1 << 63)

  (whole, fraction) = text.cut('.')
  rupees = whole_number(whole)
  decimals = fraction else "00"
  if not is_digits(decimals) { fail BadAmount.not_figures }
  if decimals.size > 2 { fail BadAmount.too_precise }
  proof {
    padded = decimals.bytes.pad_end(2, '0')
    two_more_digits(signed_decimal(rupees), padded)
    prove are_digits(signed_decimal(rupees) + padded)
    prove paise_in(text) == rupees * 100 + value_of_digits(padded, 10)
  }

  "{rupees}{decimals.pad_end(2, '0')}".to_int() else fail BadAmount.too_large
}

// Reads "150000" or "1,50,000".
pub fn whole_number(text: Str) -> Natural {
  claim if succeeds { result == value_of_digits(without_commas(text), 10) }
  claim succeeds == (is_whole_number(text) and value_of_digits(without_commas(text), 10) < 1 << 63)

  proof {
    replacing_drops_commas(text)
    if are_digits(without_commas(text)) { grouping_keeps_digits(without_commas(text)) }
    if is_grouped(text) and text.size > 0 and text[0] != ',' { grouping_is_unique(text) }
  }

  digits = text.replace(",", "")
  if not is_digits(digits) { fail BadAmount.not_figures }

  // Whoever typed "1,50" or "0,500" may have meant a decimal comma.
  if text.has(',') and (text != with_indian_commas(digits) or text.starts_with("0")) {
    fail BadAmount.misplaced_comma
  }

  digits.to_int() else fail BadAmount.too_large
}

// Writes an amount as rupees, such as "1,50,000.50".
pub fn figures(amount: Amount) -> Text {
  // The figures stand for exactly this amount, with Indian commas and two decimal places.
  claim paise_in(result) == amount
  claim result.bytes.cut('.') is (whole, some(decimals))
    and is_grouped(whole)
    and decimals.size == 2

  rupees = with_indian_commas("{amount / paise_per_rupee}")
  proof {
    number_reads_back(amount % 100, 2)
    grouping_keeps_digits(signed_decimal(amount / 100))
    prove not rupees.bytes.has('.')
  }

  "{rupees}.{(amount % paise_per_rupee).zero_pad(2)}"
}

fn is_digits(text: Str) -> Bool {
  claim result == are_digits(text)

  not text.is_empty() and text.bytes.all(byte => byte.is_digit())
}

// The last three digits are one group, and those before them go in pairs.
fn with_indian_commas(digits: Str) -> Text {
  claim if are_digits(digits) { result.bytes == in_groups(digits) }

  var grouped = ""
  for at, digit in digits.bytes {
    invariant if are_digits(digits) {
      comma = if at > 0 { comma_before(digits.size - at) } else { [] }
      grouped.bytes + comma + in_groups(digits.bytes[at..]) == in_groups(digits)
    }

    left = digits.size - at
    if at > 0 and left >= 3 and left % 2 == 1 { grouped.push(',') }
    grouped.push_char(Char(digit))
  }

  grouped
}
