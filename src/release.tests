import ./legacy { Legacy, Split }
import ./samples { english, english_with }

test "a sound grammar releases every amount" (total: Amount) {
  language = english()
  expect release(language, total).phrase == Legacy.fixed_wording(total)
}

test "a missing word isn't filled in from the C module's English" {
  language = english_with([("lakh = Lakh", "")])
  expect release(language, 10_000_000) fails :missing_word("lakh")
  expect release(language, 9_999_999).amount == 9_999_999
}

test "two amounts that share a wording are both withheld, and others aren't" {
  language = english_with([("Seventy", "six-ty")])
  expect release(language, 6_500) fails :ambiguous(7_500)
  expect release(language, 7_500) fails :ambiguous(6_500)
  expect release(language, 8_500).phrase == "Rupees Eighty Five Only"
}

test "rupees that could be taken for paise are withheld" {
  language = english_with([(`paise = rupees {rupees} and {paise} paise`, `paise = rupees {paise}`)])
  expect release(language, 50) fails :ambiguous(5_000)
  expect release(language, 5_000) fails :ambiguous(50)
}

test "an order that hides where a group ends is withheld" {
  language = english_with([(`{count} lakh`, `lakh {count}`)])

  // "Lakh Twenty One" is both 21 lakh, and 20 lakh and 1.
  expect release(language, 210_000_000) fails :ambiguous(200_000_100)
}

test "a wrong split from C is never released" {
  language = english()
  Legacy.split.answer_next(Split { rupees: 12, paise: 43 })
  expect release(language, 1_234) fails :misread(1_243)

  Legacy.split.answer_next(Split { rupees: Int.max_value(), paise: 0 })
  expect release(language, 1_234) fails :unreadable
}
