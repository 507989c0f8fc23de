import unicode

test "a phrase is made of words, and a missing one stops it" {
  var words = Vocabulary()
  words.add(Spelling { key: "1", word: Word.parse("एक"), is_printed: true })
  tokens: List<Token> = [:key("1"), :separator(" "), :key("lakh")]
  expect assemble(words, tokens) fails MissingWord { key: "lakh" }

  words.add(Spelling { key: "lakh", word: Word.parse("लाख"), is_printed: true })
  expect assemble(words, tokens) == "एक लाख"
}

// Every character that Unicode has given a meaning.
fn characters() -> List<Char> {
  var found = List<Char>()
  for code in 0..=0x10ffff {
    c = Char.of(u32(code)) else continue
    if unicode.category(c) is not :unassigned | :private_use { found.push(c) }
  }

  found
}

// Whether reading the words in turn takes all of the phrase's letters.
fn reads_back(words: [Word], phrase: Str) -> Bool {
  letters = letters_of(phrase)
  var place = Place.at(0)
  for next in words { place = next.end_in(letters, place) else return false }
  place == :at(letters.size)
}

test "joined words read back, whatever character is beside a mark" {
  set_time_limit(120s)
  mark = Word.parse(each("\u{93c}", "\u{301}", "\u{345}"))
  for c in characters() {
    other = Word.parse("{c}") catch _ { continue }
    for (first, second) in [(mark, other), (other, mark)] {
      phrase = first.text + second.text
      expect reads_back([first, second], phrase)
      expect letters_of("{first.text}\u{200d}{second.text}") == letters_of(phrase)
    }
  }
}

test "a word has to be visible, and safe to print" {
  expect Word.parse("") fails :placeholder
  for text in ["-", "\u{200b}", "\u{fffb}", "one\ttwo", "\u{202e}one"] {
    expect Word.parse(text) fails :unprintable
  }

  // Indian scripts need the joiners.
  expect Word.parse("र्\u{200d}य") succeeds
}
