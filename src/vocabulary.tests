fn word(text: Str) -> Word { Word.of(text) else panic("the test's word is valid") }

test "a phrase is made of words, and a missing one stops it" {
  var words: Vocabulary = Map()
  words["1"] = word("एक")
  tokens: List<Token> = [:key("1"), :separator(" "), :key("lakh")]
  expect assemble(words, tokens) fails MissingWord { key: "lakh" }

  words["lakh"] = word("लाख")
  expect assemble(words, tokens) == "एक लाख"
}

test "wordings that a reader couldn't tell apart have the same letters" {
  expect letters_of("Twenty-One,") == letters_of("twenty\u{a0}one")
  expect letters_of("si\u{200d}x") == letters_of("six")
  expect letters_of("ह\u{95b}ार") == letters_of("हज\u{93c}ार")
}

test "vowel signs tell words apart" { expect letters_of("रुपया") != letters_of("रुपये") }

test "a word has to be visible, and safe to print" {
  for text in ["", "-", "\u{200b}", "one\ttwo", "\u{202e}one"] { expect Word.of(text) is none }

  // Indian scripts need the joiners.
  expect Word.of("र्\u{200d}य") is not none
}
