import ./samples { english, english_with }

test "the English grammar changes no receipt" { expect compare(english()).findings.is_empty() }

test "compare shows a phrase that's withheld as a change" {
  expect compare(english_with([("lakh = Lakh", "")])).findings[0]
    == "1,00,000.00\n  old: Rupees One Lakh Only\n  new: (withheld: the word for lakh is missing)"
}
