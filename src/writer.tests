import ./samples { english, english_with, with_printed_word }
import ./vocabulary { MissingWord }

test "the English grammar words any amount as the C module does" (total: Amount) {
  expect draft(english(), total).usual == Legacy.fixed_wording(total)
}

test "an irregular form wins over the regular rule, even inside a larger number" {
  language = english_with([("[words]", "12 = dozen\n[words]\ndozen = A Dozen")])
  expect draft(language, 1_200).usual == "Rupees A Dozen Only"
  expect draft(language, 120_001_300).usual == "Rupees A Dozen Lakh Thirteen Only"
}

test "the grammar chooses the order" {
  language = english_with([
    (`#0 {rest}`, `{rest}-and-#0`),
    (`{count} lakh`, `lakh {count}`),
    (`rupees {rupees} only`, `{rupees} rupees`),
  ])

  expect draft(language, 240_000_000).usual == "Lakh Four-and-Twenty Rupees"
}

test "a missing word or rule stops only the phrases that need it" {
  language = english_with([("\nlakh = Lakh", ""), ("0..19", "0..18")])
  expect draft(language, 10_000_000) fails MissingWord { key: "lakh" }
  expect draft(language, 11_900) fails MissingRule { form: "number", number: 19 }
  expect draft(language, 1_000_000_000).usual == "Rupees One Crore Only"
}

test "taking out a word stops just the phrases in which the C module uses it" (total: Amount) {
  whole = english()
  expected = Legacy.fixed_wording(total)
  for key in whole.words.printed_keys() {
    word = try whole.words.printed(key)
    language = with_printed_word(whole, key, none)
    if expected.words().has(word.text) {
      expect draft(language, total) fails MissingWord { key: missing } and missing == key
    } else {
      expect draft(language, total).usual == expected
    }
  }
}

test "leaving out a key takes just its word from the C module's phrase" (total: Amount) {
  language = english()
  usual = Legacy.fixed_wording(total)
  for key in language.words.printed_keys() {
    word = try language.words.printed(key)
    shortened = usual.words().filter(each => each != word.text).join(" ")
    expect draft(language, total, [key]) == Draft { usual, shortened }
  }
}

test "a word is left out by its key, and not by its spelling" {
  language = english_with([("[words]", "12 = dozen just\n[words]\ndozen = A  Dozen\njust = Only")])
  expect draft(language, 1_200, ["only"]).shortened == "Rupees A  Dozen Only"
  expect draft(language, 1_200, ["dozen"]).shortened == "Rupees Only Only"
}
