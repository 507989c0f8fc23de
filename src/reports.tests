import ./samples { english, english_with }

test "the English grammar changes no receipt" { expect compare(english()).findings.is_empty() }

test "compare shows a phrase that's withheld as a change" {
  expect compare(english_with([("lakh = Lakh", "")])).findings[0]
    == "1,00,000.00\n  old: Rupees One Lakh Only\n  new: (withheld: the word for lakh is missing)"
}

test "check lists a missing word once, however many phrases it stops" {
  expect check(english_with([("lakh = Lakh", "")])).findings == ["missing: the word for lakh"]
}

test "check finds a number's word that's given to another number" {
  for key in english().words.keys() {
    if key is "rupees" | "paise" | "and" | "only" | "7" | "lakh" { continue }
    var language = english()
    twin = if key.to_int() is none { "lakh" } else { "7" }
    language.words[key] = language.words.get(twin) else panic("English has this word")
    expect check(language).findings.any(finding => finding.starts_with("ambiguous"))
  }
}

test "check finds an order that hides where a group ends" {
  expect check(english_with([(`{count} lakh`, `lakh {count}`)])).findings[0]
    == `ambiguous: 20,00,001.00 is "Rupees Lakh Twenty One Only", `
      + "but its wording could also mean 21,00,000.00"
}
