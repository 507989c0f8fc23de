import ./samples { english, english_with }

test "the boundaries surround each group" {
  amounts = grouping_boundaries(Needs.of(english()))
  expect amounts.first() == 0 and amounts.last() == max_amount
  for text in ["99,999", "99,999.99", "1,00,000", "1,00,000.01", "1,00,001", "99,99,999.99"] {
    expect amounts.count(total => total == amount.from_figures(text)) == 1
  }
}

test "an irregular form is a boundary" {
  expect not grouping_boundaries(Needs.of(english())).has(14_400)
  expect grouping_boundaries(Needs.of(english_with([("[words]", "144 = gross\n[words]")])))
    .has(14_400)
}
