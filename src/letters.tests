import ./vocabulary { Word }

test "wordings that a reader couldn't tell apart have the same letters" {
  expect letters_of("Twenty-One,") == letters_of("twenty\u{a0}one")
  expect letters_of("si\u{200d}x") == letters_of("six")
  expect letters_of("ह\u{95b}ार") == letters_of("हज\u{93c}ार")
}

// Letters whose case or encoding can vary, and marks that can come in either order.
const awkward_letters = ["a", "ß", "É", "\u{95b}", "ज", "\u{93c}", "\u{94d}", "\u{301}", "\u{323}"]

test "no separator, invisible character, case or encoding tells wordings apart" (picks: List<u8>) {
  parts = picks.map(pick => awkward_letters[pick % awkward_letters.size])
  text = parts.join("")
  for gap in [" ", ",", "-", "\u{2013}", "\u{a0}", "\u{ad}", "\u{200c}", "\u{200d}", "\u{34f}"] {
    expect letters_of(parts.join(gap)) == letters_of(text)
  }

  for variant in [unicode.upper(text), unicode.lower(text), unicode.nfc(text), unicode.nfd(text)] {
    expect letters_of(variant) == letters_of(text)
  }
}

fn check_is_ignored(c: Char) {
  expect letters_of("six{c}ty") == "sixty"
  expect Word.parse("{c}") fails
}

test "whatever Unicode calls a space, a dash, invisible or formatting is ignored" {
  property = each("White_Space", "Dash", "Default_Ignorable_Code_Point", "Format")
  ranges = unicode.property_ranges(property) else panic("Unicode has this property")
  for range in ranges.chunks(2) {
    for code in range[0]..=range[1] {
      check_is_ignored(Char.of(u32(code)) else panic("it isn't a surrogate"))
    }
  }
}

// Unicode has no property for these. They're all the punctuation that it names as a comma.
test "the comma of any script is ignored" {
  for c in ",՝،߸፣᠂᠈⸲⸴⹁⹉⹌、꓾꘍꛵︐︑﹐﹑，､𑑍𑑚𖺗𝪇".chars { check_is_ignored(c) }
}

test "a letter is the same as the consonant, virama and joiner that used to encode it" {
  for (letters, consonants, virama) in [
    ("ৎ", "ত", "\u{9cd}"),
    ("ൔൕൖൺൻർൽൾൿ", "മയഴണനരലളക", "\u{d4d}"),
  ] {
    older = consonants.char_list().map(c => "{c}{virama}\u{200d}").join("")
    expect letters_of(letters) == letters_of(older)
    expect letters_of(letters) != letters_of(consonants)
  }
}

test "a symbol that prints as a blank or a dash counts as one" {
  expect letters_of("six\u{2800}ty\u{2212}one") == letters_of("sixty one")
  for c in "\u{2800}\u{fffc}\u{1d159}".chars { check_is_ignored(c) }
}

test "vowel signs tell words apart" { expect letters_of("रुपया") != letters_of("रुपये") }
