// Amounts of money, and how they're written in figures.

pub type Natural = Int where it >= 0

// An amount in paise.
pub type Amount = Natural

pub const paise_per_rupee = 100
pub const max_amount: Amount = Int.max_value()

pub table BadAmount | message: Str {
  not_figures       | "expected rupees in figures, such as 150000 or 1,50,000.25"
  misplaced_comma   | "its commas aren't in the Indian places, as in 1,50,000"
  too_precise       | "it has more than two decimal places"
  too_large         | "it's more paise than fit in 63 bits"
}

// Reads rupees with up to two decimal places, such as "150000.5" or "1,50,000.50".
pub fn from_figures(text: Str) -> Amount {
  (whole, fraction) = text.cut('.')
  rupees = whole_number(whole)
  decimals = fraction else "00"
  if not is_digits(decimals) { fail BadAmount.not_figures }
  if decimals.size > 2 { fail BadAmount.too_precise }
  "{rupees}{decimals.pad_end(2, '0')}".to_int() else fail BadAmount.too_large
}

// Reads "150000" or "1,50,000".
pub fn whole_number(text: Str) -> Natural {
  digits = text.replace(",", "")
  if not is_digits(digits) { fail BadAmount.not_figures }

  // Whoever typed "1,50" or "0,500" may have meant a decimal comma.
  if text.has(',') and (text != with_indian_commas(digits) or text.starts_with("0")) {
    fail BadAmount.misplaced_comma
  }

  digits.to_int() else fail BadAmount.too_large
}

// Writes an amount as rupees, such as "1,50,000.50".
pub fn figures(amount: Amount) -> Text {
  rupees = with_indian_commas("{amount / paise_per_rupee}")
  "{rupees}.{(amount % paise_per_rupee).zero_pad(2)}"
}

fn is_digits(text: Str) -> Bool {
  not text.is_empty() and text.bytes.all(byte => byte.is_digit())
}

// The last three digits are one group, and those before them go in pairs.
fn with_indian_commas(digits: Str) -> Text {
  var grouped = ""
  for at, digit in digits.char_list() {
    left = digits.size - at
    if at > 0 and left >= 3 and left % 2 == 1 { grouped.push(',') }
    grouped.push_char(digit)
  }

  grouped
}
