// One language's words, and the only place where they're put together into a phrase.
import ./letters { letters_after, letters_of, without_movable_end }

pub type Word {
  pub readonly text: Text,
  letters: Text,        // what's compared when the word is read back
  fixed_letters: Text,  // those letters, without any movable marks at their end
}
  // Every word that's printed or read is one of these, so none stands in for a translation.
  claim not is_placeholder(@text)
  claim not has_stray_syntax(@text)

// A # begins a note, and an = comes of two lines of a grammar that were run together.
pub fn has_stray_syntax(text: Str) -> Bool { text.has('#') or text.has('=') }

// What a translator leaves for a word that's still to come: nothing, or the likes of ? and "".
fn is_placeholder(text: Str) -> Bool {
  text.char_list().all(c => c is '?' | '"' | '\'' or c.is_space())
}

pub type NotAWord =
  | stray_syntax
  | placeholder
  | unprintable  // it's invisible, or could move other text around on a receipt

pub fn Word.parse(text: Str) -> Word {
  if has_stray_syntax(text) { fail NotAWord.stray_syntax }
  if is_placeholder(text) { fail NotAWord.placeholder }
  letters = letters_of(text)
  if letters.is_empty() or text.char_list().any(c => c.is_unsafe_to_print()) {
    fail NotAWord.unprintable
  }

  Word { text, letters, fixed_letters: without_movable_end(letters) }
}

// How far a phrase's letters have been read.
pub type Place =
  | at(Size)
  | left_over(Text)  // the unread letters, once some have been read out of order

// Where this word ends, if it's next in the letters. The reader's claims ask this of every Place,
// so it gives none, and doesn't panic, for one that's past the end or inside a character.
pub inline fn Word.end_in(self, letters: Str, start: Place) -> Place? {
  unread = match start {
    :at(offset) => try letters.bytes.slice(offset, letters.size)
    :left_over(text) => text.bytes
  }

  if not begins_with(unread, @fixed_letters) { return none }
  if start is :at(offset) and unread.starts_with(@letters) { return :at(offset + @letters.size) }

  others = try letters_after(@letters, try unread.utf8())
  if others.is_empty() { :at(letters.size) } else { :left_over(others) }
}

// Reading calls this for every word. Testing one byte first rules out nearly every word.
fn begins_with(letters: [u8], prefix: [u8]) -> Bool {
  last = prefix.last() else return true
  letters.get(prefix.size - 1) == last and letters.starts_with(prefix)
}

// Words by their keys, such as "lakh" or "47". A key is never part of a phrase.
pub type Vocabulary = Map<Text, Word>

// Another spelling for a key, which is read but never printed.
pub data AlsoWord { key: Text, word: Word }

// All that a phrase can have besides its words.
pub type Separator = Text where it is " " | "-" | ","

// A part of a phrase whose words haven't been looked up yet.
pub type Token = key(Text) | separator(Separator)

pub data MissingWord { key: Text }

pub fn assemble(words: Vocabulary, tokens: [Token]) -> Text uses nothing {
  // A missing word stops the phrase, and nothing else does.
  claim fails == any token in tokens { token is :key(key) and not words.has(key) }

  // The phrase is this vocabulary's words and the separators, in order, and nothing else.
  claim if succeeds {
    result.bytes == tokens.flat_map(token => spelling(words, token))
  }

  claim if succeeds { not has_stray_syntax(result) }

  var phrase = ""
  for token in tokens {
    match token {
      :separator(text) => phrase.add(text)
      :key(key) => {
        word = words.get(key) else fail MissingWord { key }
        phrase.add(word.text)
      }
    }
  }

  phrase
}

pub spec fn spelling(words: Vocabulary, token: Token) -> [u8] {
  match token {
    :separator(text) => text.bytes
    :key(key) => if words.get(key) is some(word) { word.text.bytes } else { [] }
  }
}
