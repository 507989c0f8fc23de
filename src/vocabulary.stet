// One language's words, and the only place where they're put together into a phrase.
import unicode

pub type Word {
  pub readonly text: Text,
  letters: Text,        // what's compared when the word is read back
  fixed_letters: Text,  // those letters, without any movable marks at their end
}
  // Every word that's printed or read is one of these, so none stands in for a translation.
  claim not is_placeholder(@text)
  claim not has_stray_syntax(@text)

// A # begins a note, and an = comes of two lines of a grammar that were run together.
pub fn has_stray_syntax(text: Str) -> Bool { text.has('#') or text.has('=') }

// What a translator leaves for a word that's still to come: nothing, or the likes of ? and "".
fn is_placeholder(text: Str) -> Bool {
  text.char_list().all(c => c is '?' | '"' | '\'' or c.is_space())
}

pub type NotAWord =
  | stray_syntax
  | placeholder
  | unprintable  // it's invisible, or could move other text around on a receipt

pub fn Word.parse(text: Str) -> Word {
  if has_stray_syntax(text) { fail NotAWord.stray_syntax }
  if is_placeholder(text) { fail NotAWord.placeholder }
  letters = letters_of(text)
  if letters.is_empty() or text.char_list().any(c => c.is_unsafe_to_print()) {
    fail NotAWord.unprintable
  }

  (fixed_letters, _) = unicode.split_suffix_where(letters, is_movable_mark)
  Word { text, letters, fixed_letters }
}

const iota_subscript: Char = '\u{345}'

// Unicode sorts a run of marks such as the nukta and the virama, with the iota subscript last.
fn is_movable_mark(c: Char) -> Bool {
  c == iota_subscript or not unicode.nfd("{iota_subscript}{c}").starts_with("{iota_subscript}")
}

// How far a phrase's letters have been read.
pub type Place =
  | at(Size)
  | left_over(Text)  // the unread letters, once some have been read out of order

// Where this word ends, if it's next in the letters. The reader's claims ask this of every Place,
// so it gives none, and doesn't panic, for one that's past the end or inside a character.
pub inline fn Word.end_in(self, letters: Str, start: Place) -> Place? {
  unread = match start {
    :at(offset) => try letters.bytes.slice(offset, letters.size)
    :left_over(text) => text.bytes
  }

  if not begins_with(unread, @fixed_letters) { return none }
  if start is :at(offset) and unread.starts_with(@letters) { return :at(offset + @letters.size) }

  others = try @picked_out_of(try unread.utf8())
  if others.is_empty() { :at(letters.size) } else { :left_over(others) }
}

// Reading calls this for every word. Testing one byte first rules out nearly every word.
fn begins_with(letters: [u8], prefix: [u8]) -> Bool {
  last = prefix.last() else return true
  letters.get(prefix.size - 1) == last and letters.starts_with(prefix)
}

// If the next word begins with a mark, that may have been sorted in among this word's own. Returns
// the letters without this word's, if putting it in front of them would give the same wording.
fn Word.picked_out_of(self, letters: Str) -> Text? {
  var others: Text = letters
  for c in @letters.chars {
    (before, after) = others.cut_text("{c}")
    others = before + try after
  }

  if unicode.nfd(@letters + others) == letters { others } else { none }
}

// Reduces text to what tells one wording from another. Case, spaces, dashes, commas, invisible
// characters and the way that a letter is encoded don't.
pub fn letters_of(text: Str) -> Text {
  var letters = ""
  for c in unicode.fold_full(unicode.nfkd(text)).chars {
    if is_separator(c) or is_invisible(c) { continue }
    if standard_spelling(c) is some(other) { letters.add(other) } else { letters.push_char(c) }
  }

  // What was dropped may have kept two marks from being put in their standard order.
  unicode.nfd(letters)
}

fn is_separator(c: Char) -> Bool { c.is_space() or is_dash(c) or is_comma(c) }

// Unicode doesn't file the swung dash or the minus sign with its dashes.
fn is_dash(c: Char) -> Bool {
  unicode.category(c) == :dash_punctuation or c is '\u{2053}' | '\u{2212}'
}

// The commas of every script, as they are after NFKD.
fn is_comma(c: Char) -> Bool {
  c is ',' | '\u{55d}' | '\u{60c}' | '\u{7f8}' | '\u{1363}' | '\u{1802}' | '\u{1808}' | '\u{2e32}'
    | '\u{2e34}' | '\u{2e41}' | '\u{2e49}' | '\u{2e4c}' | '\u{3001}' | '\u{a4fe}' | '\u{a60d}'
    | '\u{a6f5}' | '\u{1144d}' | '\u{1145a}' | '\u{16e97}' | '\u{1da87}'
}

// Unicode files the blank braille cell, the placeholder for an object and the null notehead as
// symbols, but they print as nothing.
fn is_invisible(c: Char) -> Bool {
  unicode.is_default_ignorable(c)
    or unicode.category(c) == :format
    or c is '\u{2800}' | '\u{fffc}' | '\u{1d159}'
}

// The letters that have two encodings, even after they're normalized and folded.
table standard_spelling(c: Char) -> Str? {
  // Folding turns the subscript into this letter, which the next word's marks couldn't pass.
  'ι'  => "\u{345}"

  // Older text has a consonant, a virama and a joiner for the khanda ta and for each chillu.
  'ৎ'  => "ত্"
  'ൔ'  => "മ്"
  'ൕ'  => "യ്"
  'ൖ'  => "ഴ്"
  'ൺ'  => "ണ്"
  'ൻ'  => "ന്"
  'ർ'  => "ര്"
  'ൽ'  => "ല്"
  'ൾ'  => "ള്"
  'ൿ'  => "ക്"
  else => none
}

// Words by their keys, such as "lakh" or "47". A key is never part of a phrase.
pub type Vocabulary = Map<Text, Word>

// Another spelling for a key, which is read but never printed.
pub data AlsoWord { key: Text, word: Word }

// All that a phrase can have besides its words.
pub type Separator = Text where it is " " | "-" | ","

// A part of a phrase whose words haven't been looked up yet.
pub type Token = key(Text) | separator(Separator)

pub data MissingWord { key: Text }

pub fn assemble(words: Vocabulary, tokens: [Token]) -> Text uses nothing {
  // A missing word stops the phrase, and nothing else does.
  claim fails == any token in tokens { token is :key(key) and not words.has(key) }

  // The phrase is this vocabulary's words and the separators, in order, and nothing else.
  claim if succeeds {
    result.bytes == tokens.flat_map(token => spelling(words, token))
  }

  claim if succeeds { not has_stray_syntax(result) }

  var phrase = ""
  for token in tokens {
    match token {
      :separator(text) => phrase.add(text)
      :key(key) => {
        word = words.get(key) else fail MissingWord { key }
        phrase.add(word.text)
      }
    }
  }

  phrase
}

pub spec fn spelling(words: Vocabulary, token: Token) -> [u8] {
  match token {
    :separator(text) => text.bytes
    :key(key) => if words.get(key) is some(word) { word.text.bytes } else { [] }
  }
}
