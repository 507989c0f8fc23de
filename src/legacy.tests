// These tests call the real C code.

test "splitting loses no paisa" (total: Amount) {
  parts = Legacy.split(total)
  expect parts.rupees * 100 + parts.paise == total
}

test "the old wording has one pattern, even where that reads badly" {
  expect Legacy.fixed_wording(0) == "Rupees Zero Only"
  expect Legacy.fixed_wording(1) == "Rupees Zero and One Paise Only"
  expect Legacy.fixed_wording(100) == "Rupees One Only"
  expect Legacy.fixed_wording(10_000_000) == "Rupees One Lakh Only"
  expect Legacy.fixed_wording(1_020_301_945)
    == "Rupees One Crore Two Lakh Three Thousand Nineteen and Forty Five Paise Only"
}

test "the old wording's buffer holds the longest amounts" {
  expect Legacy.fixed_wording(7_777_777_777_777_777_777).ends_with("Seventy Seven Paise Only")
  expect Legacy.fixed_wording(amount.max_amount).starts_with("Rupees Nine Hundred Twenty Two Crore")
}
