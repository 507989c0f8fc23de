import ./coverage
import ./grammar_file
import ./legacy { Legacy, Split }
import ./needs { Needs }
import ./samples { english, english_text, english_with }

test "a sound grammar releases every amount" (total: Amount) {
  language = english()
  expect release(language, total).phrase == Legacy.fixed_wording(total)
}

test "a missing word isn't filled in from the C module's English" {
  language = english_with([("\nlakh = Lakh", "")])
  expect release(language, 10_000_000) fails :missing_word("lakh")
  expect release(language, 9_999_999).amount == 9_999_999
}

test "two amounts that share a wording are both withheld, and others aren't" {
  language = english_with([("Seventy", "six-ty")])
  expect release(language, 6_500) fails :ambiguous(7_500)
  expect release(language, 7_500) fails :ambiguous(6_500)
  expect release(language, 8_500).phrase == "Rupees Eighty Five Only"
}

test "an also spelling withholds only the amount whose phrase it gives a second meaning" {
  language = english_with([("[words]", "[words]\nalso 90 = Nineteen\nalso 20 = TWENTY")])
  expect release(language, 1_900) fails :ambiguous(9_000)
  expect release(language, 9_000).phrase == "Rupees Ninety Only"
  expect release(language, 2_000).phrase == "Rupees Twenty Only"
}

test "an also spelling is read, but never printed in place of a missing word" {
  language = english_with([("\nlakh = Lakh\n", "\nalso lakh = Lac\n")])
  expect release(language, 10_000_000) fails :missing_word("lakh")
  expect coverage.gaps(Needs.of(language)) == [:word("lakh")]
  expect read_back(language, "Rupees One Lac Only") == :exactly(10_000_000)
}

test "an also rule is read, but never printed in place of a missing rule" {
  language = english_with([("\n1,000..99,999 by", "\nalso 1,000..99,999 by")])
  expect release(language, 150_000) fails :missing_rule("number", 1_500)
  expect coverage.gaps(Needs.of(language)).map(gap => gap.description())
    == ["a rule in [number] for 1000..99999"]
  expect read_back(language, "Rupees Two Lakh One Thousand Only") == :exactly(20_100_000)
}

test "a joiner between two marks doesn't make a wording different" {
  language = english_with([("Two", "ज\u{94d}\u{93c}"), ("Three", "ज\u{94d}\u{200d}\u{93c}")])
  expect release(language, 200) fails :ambiguous(300)
  expect release(language, 300) fails :ambiguous(200)
}

test "words read back even if their marks change places where they're joined" {
  joined = ("[words]", "2 = stem+ending\n[words]\nstem = ज\u{94d}\nending = \u{93c}य")
  expect release(english_with([joined]), 200).phrase == "Rupees ज\u{94d}\u{93c}य Only"

  language = english_with([joined, ("Three", "ज\u{94d}\u{93c}य")])
  expect release(language, 200) fails :ambiguous(300)
  expect release(language, 300) fails :ambiguous(200)
}

test "an accent after an iota subscript doesn't hide that two wordings are the same" {
  three = ("Three", "ᾳ\u{301}")
  joined = ("[words]", "2 = stem+ending\n[words]\nstem = ᾳ\nending = \u{301}")
  language = english_with([each(joined, ("Two", "ᾳ\u{200d}\u{301}")), three])
  expect release(language, 200) fails :ambiguous(300)
  expect release(language, 300) fails :ambiguous(200)
}

test "an Urdu comma, a hidden character or an older encoding doesn't make a wording different" {
  (two, three) = each(
    ("ایک\u{60c} دو", "ایک دو"),
    ("Same\u{fffb}", "Same"),
    ("Same\u{fffc}", "Same"),
    ("ഒ\u{d7b}പത്", "ഒന്\u{200d}പത്"),
    ("স\u{9ce}", "সত্\u{200d}"),
  )
  language = english_with([("Two", two), ("Three", three)])
  expect release(language, 200) fails :ambiguous(300)
  expect release(language, 300) fails :ambiguous(200)
}

test "rupees that could be taken for paise are withheld" {
  language = english_with([(`paise = rupees {rupees} and {paise} paise`, `paise = rupees {paise}`)])
  expect release(language, 50) fails :ambiguous(5_000)
  expect release(language, 5_000) fails :ambiguous(50)
}

test "an order that hides where a group ends is withheld" {
  language = english_with([(`{count} lakh`, `lakh {count}`)])

  // "Lakh Twenty One" is both 21 lakh, and 20 lakh and 1.
  expect release(language, 210_000_000) fails :ambiguous(200_000_100)
}

test "a wrong split from C is never released" {
  language = english()
  Legacy.split.answer_next(Split { rupees: 12, paise: 43 })
  expect release(language, 1_234) fails :misread(1_243)

  Legacy.split.answer_next(Split { rupees: Int.max_value(), paise: 0 })
  expect release(language, 1_234) fails :unreadable
}

test "a typo in a grammar is refused, or else causes no panic and no shared wording" {
  set_time_limit(120s)
  for at in 0..english_text.size {
    for typo in ["", "0", "9", "#", " ", "\n"] {
      text = "{english_text[..at]}{typo}{english_text[at + 1..]}"
      language = grammar_file.parse(text) catch _ { continue }
      var phrases = Set<Text>()
      for total in [0, 1, 100, 2_000, 2_100, 10_000, 10_000_000, amount.max_amount] {
        released = release(language, total) catch e {
          if e is :missing_word(_) | :missing_rule(_, _) {
            expect not coverage.gaps(Needs.of(language)).is_empty()
          } else {
            expect e is :ambiguous(_)
          }

          continue
        }

        expect phrases.add(released.phrase)
      }
    }
  }
}

test "English releases any amount without its words for rupees and only" (total: Amount) {
  language = english()
  usual = Legacy.fixed_wording(total)
  expect release(language, total, ["rupees"]).phrase == usual.trim_prefix("Rupees ")
  expect release(language, total, ["only"]).phrase == usual.trim_suffix(" Only")
  expect release(language, total, ["only", "rupees"]).phrase
    == usual.trim_prefix("Rupees ").trim_suffix(" Only")
}

test "a shortened phrase is withheld unless it still means its amount alone" {
  language = english()
  expect release(language, 10_000_000, ["lakh"]) fails :misread(100)
  expect release(language, 10_005, ["paise"]) fails :misread(10_500)
  expect release(language, 750, ["and"]) fails :unreadable
  expect release(language, 500, ["rupees", "5", "only"]) fails :unreadable

  bare_paise = english_with([("[number]", "also paise = \{paise} only\n[number]")])
  expect release(bare_paise, 500).phrase == "Rupees Five Only"
  expect release(bare_paise, 500, ["rupees"]) fails :ambiguous(5)
}

test "leaving a word out doesn't release an amount that's usually withheld" {
  expect release(english_with([("\nonly = Only", "")]), 500, ["only"]) fails :missing_word("only")

  // The receipt would say "Rupees Five Hundred".
  language = english_with([("\nonly = Only", "\nonly = Hundred")])
  expect read_back(language, "Rupees Five") == :exactly(500)
  expect release(language, 500, ["only"]) fails :ambiguous(50_000)
}
