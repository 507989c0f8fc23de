import unicode
import ./audit
import ./samples { english, english_with }
import ./vocabulary { Word }

test "the marks are exactly the characters that Unicode says control direction" {
  ranges = unicode.property_ranges("Bidi_Control") else panic("Unicode has this property")
  for code in 0..=0x10ffff {
    c = Char.of(u32(code)) else continue
    expect has_mark("एक{c}x") == ranges.chunks(2).any(range => range[0] <= code <= range[1])
  }
}

test "audit lists any mark in a phrase before its other faults, and one in the figures as malformed" {
  language = english_with([("Seventy", "Sixty")])
  mark = each(marks)

  // Without the mark these pass, differ, are ambiguous, have an unknown word and are unreadable.
  for line in ["5\tFive", "6\tFive", "7\tSixty", "4\tFourty", "1\t"] {
    for at in 0..=line.size {
      expect audit.examine(language, "{line[..at]}{mark}{line[at..]}")
        == if at < 2 { :malformed } else { :direction_mark }
    }
  }
}

test "a character that only has a direction isn't a mark" {
  expect audit.examine(english(), "109\t\u{70f}One \u{70f}Hundred \u{70f}Nine") is none
}

test "no word has a mark, so none can have a phrase withheld" {
  expect Word.parse("One{each(marks)}") fails :unprintable
}
