// The Unicode rules for what counts as the same wording. Two texts do if they have the same
// letters.
import unicode

// Reduces text to what tells one wording from another. Case, spaces, dashes, commas, invisible
// characters and the way that a letter is encoded don't.
pub fn letters_of(text: Str) -> Text {
  var letters = ""
  for c in unicode.fold_full(unicode.nfkd(text)).chars {
    if is_separator(c) or is_invisible(c) { continue }
    if standard_spelling(c) is some(other) { letters.add(other) } else { letters.push_char(c) }
  }

  // What was dropped may have kept two marks from being put in their standard order.
  unicode.nfd(letters)
}

fn is_separator(c: Char) -> Bool { c.is_space() or is_dash(c) or is_comma(c) }

// Unicode doesn't file the swung dash or the minus sign with its dashes.
fn is_dash(c: Char) -> Bool {
  unicode.category(c) == :dash_punctuation or c is '\u{2053}' | '\u{2212}'
}

// The commas of every script, as they are after NFKD.
fn is_comma(c: Char) -> Bool {
  c is ',' | '\u{55d}' | '\u{60c}' | '\u{7f8}' | '\u{1363}' | '\u{1802}' | '\u{1808}' | '\u{2e32}'
    | '\u{2e34}' | '\u{2e41}' | '\u{2e49}' | '\u{2e4c}' | '\u{3001}' | '\u{a4fe}' | '\u{a60d}'
    | '\u{a6f5}' | '\u{1144d}' | '\u{1145a}' | '\u{16e97}' | '\u{1da87}'
}

// Unicode files the blank braille cell, the placeholder for an object and the null notehead as
// symbols, but they print as nothing.
fn is_invisible(c: Char) -> Bool {
  unicode.is_default_ignorable(c)
    or unicode.category(c) == :format
    or c is '\u{2800}' | '\u{fffc}' | '\u{1d159}'
}

// The letters that have two encodings, even after they're normalized and folded.
table standard_spelling(c: Char) -> Str? {
  // Folding turns the subscript into this letter, which the next word's marks couldn't pass.
  'ι'  => "\u{345}"

  // Older text has a consonant, a virama and a joiner for the khanda ta and for each chillu.
  'ৎ'  => "ত্"
  'ൔ'  => "മ്"
  'ൕ'  => "യ്"
  'ൖ'  => "ഴ്"
  'ൺ'  => "ണ്"
  'ൻ'  => "ന്"
  'ർ'  => "ര്"
  'ൽ'  => "ല്"
  'ൾ'  => "ള്"
  'ൿ'  => "ക്"
  else => none
}

const iota_subscript: Char = '\u{345}'

// Unicode sorts a run of marks such as the nukta and the virama, with the iota subscript last.
fn is_movable_mark(c: Char) -> Bool {
  c == iota_subscript or not unicode.nfd("{iota_subscript}{c}").starts_with("{iota_subscript}")
}

// The part of a word's letters that stays in place, whatever is joined on after them.
pub fn without_movable_end(letters: Str) -> Str {
  unicode.split_suffix_where(letters, is_movable_mark).0
}

// The letters that would give the whole if they were joined on after the first ones. If they begin
// with a mark, that may have been sorted in among the first ones' own.
pub fn letters_after(first: Str, whole: Str) -> Text? {
  var others: Text = whole
  for c in first.chars {
    (before, after) = others.cut_text("{c}")
    others = before + try after
  }

  if unicode.nfd(first + others) == whole { others } else { none }
}
