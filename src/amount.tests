test "rupees are read as exact paise" {
  expect from_figures("0") == 0
  expect from_figures("0.05") == 5
  expect from_figures("0.5") == 50
  expect from_figures("007") == 700
  expect from_figures("150000.29") == 15_000_029
  expect from_figures("1,50,000.29") == 15_000_029
}

test "figures are grouped in thousands, lakhs and crores" {
  expect figures(5) == "0.05"
  expect figures(99_999) == "999.99"
  expect figures(100_000) == "1,000.00"
  expect figures(10_000_000) == "1,00,000.00"
  expect figures(12_345_678_901) == "12,34,56,789.01"
}

test "figures read back as their amount" (amount: Amount) {
  expect from_figures(figures(amount)) == amount
}

test "nothing is rounded or guessed at" {
  for text in ["", ".", "1.", ".5", "-1", "+1", "1e3", "1 000", "1.2.3", "1.-5", "१२", ","] {
    expect from_figures(text) fails :not_figures
  }

  for text in ["1,50", "0,500", "150,000", ",100", "100,", "1,,000"] {
    expect from_figures(text) fails :misplaced_comma
  }

  expect from_figures("1.005") fails :too_precise
  expect from_figures("1.000") fails :too_precise
}

test "the largest amount is the last that's accepted" {
  expect from_figures("92233720368547758.07") == max_amount
  expect from_figures("92233720368547758.08") fails :too_large
}
