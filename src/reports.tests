import ./samples { english, english_with, with_printed_word }

test "the English grammar changes no receipt" { expect compare(english()).findings.is_empty() }

test "compare shows a phrase that's withheld as a change" {
  expect compare(english_with([("\nlakh = Lakh", "")])).findings[0]
    == "1,00,000.00\n  old: Rupees One Lakh Only\n  new: (withheld: the word for lakh is missing)"
}

test "compare lists a change if any one English word is misspelled, blank or deleted" {
  words = english().words
  for key in words.printed_keys() {
    word = try words.printed(key)
    for line in ["{key} = {word.text}h", "{key} =", ""] {
      language = english_with([("\n{key} = {word.text}\n", "\n{line}\n")])
      expect not compare(language).findings.is_empty()
    }
  }
}

test "compare counts a word in capitals as a change" {
  report = compare(english_with([("11 = Eleven", "11 = ELEVEN")]))
  expect report.summary == "compared 119 amounts: 2 changed"
  expect report.findings == [
    "0.11\n  old: Rupees Zero and Eleven Paise Only\n  new: Rupees Zero and ELEVEN Paise Only",
    "11.00\n  old: Rupees Eleven Only\n  new: Rupees ELEVEN Only",
  ]
}

test "compare counts every difference that reading ignores as a change" {
  word = each("lakh", "La kh", "La-kh", "Lakh,", "La\u{ad}kh", "\u{ff2c}akh")
  expect letters_of(word) == letters_of("Lakh")
  expect compare(english_with([("lakh = Lakh", "lakh = {word}")])).findings.first()
    == "1,00,000.00\n  old: Rupees One Lakh Only\n  new: Rupees One {word} Only"
}

test "compare counts a pattern's spacing as a change" {
  expect compare(english_with([(`{count} lakh`, `{count}+lakh`)])).findings.first()
    == "1,00,000.00\n  old: Rupees One Lakh Only\n  new: Rupees OneLakh Only"
}

test "check lists a missing word once, however many phrases it stops" {
  expect check(english_with([("\nlakh = Lakh", "")])).findings == ["missing: the word for lakh"]
}

test "check finds a number's word that's given to another number" {
  set_time_limit(120s)
  whole = english()
  for key in whole.words.printed_keys() {
    if key is "rupees" | "paise" | "and" | "only" | "7" | "lakh" { continue }
    twin = if key.to_int() is none { "lakh" } else { "7" }
    language = with_printed_word(whole, key, some(try whole.words.printed(twin)))
    expect check(language).findings.any(finding => finding.starts_with("ambiguous"))
  }
}

test "check lists a phrase that an also line makes ambiguous" {
  expect check(english_with([("[words]", "[words]\nalso 90 = Nineteen")])).findings
    .has(`ambiguous: 19.00 is "Rupees Nineteen Only", but its wording could also mean 90.00`)
}

test "check lists each round sum with paise that's withheld, though no other amount is" {
  var words = "[words]", findings = List<Text>()
  for rupees in [100, 1_000, 100_000, 10_000_000] {
    for paise in 1..=99 {
      total = rupees * 100 + paise
      phrase = Legacy.fixed_wording(total)
      words.add("\nalso twin = {phrase}")
      findings.push(
        "ambiguous: {figures(total)} is \"{phrase}\", but its wording could also mean 7.00"
      )
    }
  }

  // This makes each of those whole phrases another wording for 7.00.
  language = english_with([("[rupees]", "[rupees]\nalso 7 = twin"), ("[words]", words)])
  expect check(language) == Report { findings, summary: "tried 1464 amounts: 396 withheld" }
}

test "also rules add no amounts, and what only they lack isn't missing" {
  language =
    english_with([("[words]", "also 12 = dozen\nalso 144 = gross\n[words]\ngross = Gross")])
  expect compare(language) == Report { findings: [], summary: "compared 119 amounts: 0 changed" }
  expect check(language) == Report { findings: [], summary: "tried 1464 amounts: 0 withheld" }
}

test "check finds an order that hides where a group ends" {
  expect check(english_with([(`{count} lakh`, `lakh {count}`)])).findings[0]
    == `ambiguous: 20,00,001.00 is "Rupees Lakh Twenty One Only", `
      + "but its wording could also mean 21,00,000.00"
}

test "compare reaches an irregular form that's only used for paise, or for lakhs" {
  for (slot, changed, rule, total) in [
    (`{paise} paise`, `{paise:special} paise`, "50 = odd", "0.50"),
    (`{count} lakh`, `{count:special} lakh`, "12 = odd", "12,00,000.00"),
  ] {
    special = "[special]\n1..99 = \{count:number}\n{rule}\n[words]\nodd = Odd"
    findings = compare(english_with([(slot, changed), ("[words]", special)])).findings
    expect findings.any(finding => finding.starts_with("{total}\n"))
  }
}

test "check reaches an irregular form that's only used for crores" {
  language = english_with([
    (`{count} crore`, `{count:crores} crore`),
    ("[words]", "[crores]\n1.. = \{count:number}\n500 = 5 thousand\n[words]"),
  ])
  expect check(language).findings.first()
    == `ambiguous: 5,00,00,00,000.00 is "Rupees Five Thousand Crore Only", `
      + "but its wording could also mean 50,00,00,00,000.00"
}

test "check reaches the words that only come after a lakh" {
  language = english_with([
    (`lakh {rest}`, `lakh {rest:after}`),
    ("[words]", "[after]\n1..3 = #.after\n4.. = \{count:number}\n[words]"),
    ("\nonly = Only", "\nonly = Only\n1.after = Ek\n2.after = Do\n3.after = Do"),
  ])
  expect check(language).findings.first()
    == `ambiguous: 1,00,002.00 is "Rupees One Lakh Do Only", `
      + "but its wording could also mean 1,00,003.00"
}

test "check and compare try every word of a rule that has hundreds, wherever it's used" {
  change = each(
    (`{rupees}`, `{rupees:own}`),
    (`lakh {rest}`, `lakh {rest:own}`),
    (`{count} crore`, `{count:own} crore`),
  )
  var added = "[own]\n0..299 = #.own\n300.. = \{count:number}\n[words]"
  for number in 0..300 { added.add("\n{number}.own = <{number}>") }
  language = english_with([change, ("[words]", added)])

  checked = boundaries.samples(Needs.of(language))
    .map(total => writer.draft(language, total).usual)
    .join("\n")
  compared = compare(language).findings.join("\n")
  for phrases in [checked, compared] {
    for number in 1..300 { expect phrases.contains("<{number}>") }
  }
}
