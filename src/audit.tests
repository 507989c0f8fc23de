import ./samples { english, english_with }

test "figures are taken as spell takes them, and the phrase is all the rest" {
  expect examine(english(), " 1,000.5 \tRupees One\tThousand and Fifty Paise Only\t") is none
  for typed in ["", "-5", "5.000", "5,0", "Five", "92233720368547758.08", "\t5"] {
    expect examine(english(), "{typed}\tRupees Five Only") == :malformed
  }
}

test "a line is listed if it's out by one paisa" {
  expect examine(english(), "5.01\tRupees Five Only") == :differs(501, 500)
}

test "a phrase that reads has no unknown word, however it's spaced" {
  expect examine(english(), "14\tRup ees Four teenOnly") is none
  expect examine(english(), "15\tRup ees Four teenOnly") == :differs(1_500, 1_400)
}

test "the first unknown part is quoted as typed, between spaces of any kind" {
  space = each(" ", "\t", "\u{a0}", "\u{3000}", " , ")
  phrase = ["RUPEES", "Fourty-Two,", "Onlly"].join(space)
  expect examine(english(), "42\t{phrase}") == :unknown_word("Fourty-Two,")
}

test "a part is known if it's any spellings joined, even those that no rule uses" {
  language = english_with([("[words]", "[words]\nspare = Spare\nalso other = Sixt")])
  for text in ["-", "\u{200b}", "ONLY,", "\u{ff2c}a\u{ad}kh", "SixTen", "SixTwo", "Spare-Sixt"] {
    expect examine(language, "1\t{text}") == :unreadable
  }

  for text in ["Sixte", "xSix", "SixxTen", "6", "other", "."] {
    expect examine(language, "1\t{text}") == :unknown_word(text)
  }
}

test "joined spellings are known even if their marks change places" {
  language = english_with([("[words]", "[words]\nstem = ज\u{94d}\nalso ending = \u{93c}य")])
  expect examine(language, "1\tज\u{94d}\u{93c}यOne") == :unreadable
}

test "a part that divides in very many ways isn't tried in each" {
  language = english_with([("[words]", "[words]\na = a\naa = aa")])
  text = "a".repeat(500) + "b"
  expect examine(language, "1\t{text}") == :unknown_word(text)
}

test "an unknown word is printed with its unsafe characters escaped, and no others" {
  expect Finding.unknown_word("\u{1b}[2J\u{202e}x\u{0}").description()
    == `unknown word: "\x1b[2J\xe2\x80\xaex\x00"`
  for text in [`{"a\b"}`, "र्\u{200d}य", "x".repeat(100_000)] {
    expect Finding.unknown_word(text).description() == "unknown word: \"{text}\""
  }
}

test "no phrase puts an unsafe character in a finding" (phrase: Text) {
  finding = examine(english(), "1\t\u{7}{phrase}") else panic("no word has a bell in it")
  expect not finding.description().char_list().any(c => c.is_unsafe_to_print())
}
