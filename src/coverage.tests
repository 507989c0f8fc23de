import ./samples { english, english_with, with_printed_word }

fn described_gaps(changes: [(Str, Str)]) -> List<Text> {
  gaps(Needs.of(english_with(changes))).map(gap => gap.description())
}

test "a complete grammar has no gaps, and each word that's taken out is its only one" {
  expect gaps(Needs.of(english())).is_empty()
  for key in english().words.printed_keys() {
    language = with_printed_word(english(), key, none)
    expect gaps(Needs.of(language)) == [:word(key)]
  }
}

test "a word isn't needed if an irregular form takes its place" {
  expect described_gaps([("12 = Twelve", "dozen = Dozen"), ("[words]", "12 = dozen\n[words]")])
    .is_empty()
}

test "a gap is found however few amounts reach it" {
  expect described_gaps([("[words]", "7,65,432 = rare\n[words]")]) == ["the word for rare"]
}

test "numbers with no rule are listed as runs" {
  expect described_gaps([("0..19", "0..18"), ("100..999", "100..499")])
    == ["a rule in [number] for 19", "a rule in [number] for 500..999"]
}

test "a long run of missing words is one gap" {
  expect described_gaps([(`{count} crore`, "#.crore")])
    == ["the words for #.crore, where # is 1..9223372036"]
}
