// One language's words, and the only place where they're put together into a phrase.
import ./letters { letters_after, letters_of, without_movable_end }

pub type Word {
  pub readonly text: Text,
  letters: Text,        // what's compared when the word is read back
  fixed_letters: Text,  // those letters, without any movable marks at their end
}
  // Every word that's printed or read is one of these, so none stands in for a translation.
  claim not is_placeholder(@text)
  claim not has_stray_syntax(@text)

// A # begins a note, and an = comes of two lines of a grammar that were run together.
pub fn has_stray_syntax(text: Str) -> Bool { text.has('#') or text.has('=') }

// What a translator leaves for a word that's still to come: nothing, or the likes of ? and "".
fn is_placeholder(text: Str) -> Bool {
  text.char_list().all(c => c is '?' | '"' | '\'' or c.is_space())
}

pub type NotAWord =
  | stray_syntax
  | placeholder
  | unprintable  // it's invisible, or could move other text around on a receipt

pub fn Word.parse(text: Str) -> Word {
  if has_stray_syntax(text) { fail NotAWord.stray_syntax }
  if is_placeholder(text) { fail NotAWord.placeholder }
  letters = letters_of(text)
  if letters.is_empty() or text.char_list().any(c => c.is_unsafe_to_print()) {
    fail NotAWord.unprintable
  }

  Word { text, letters, fixed_letters: without_movable_end(letters) }
}

// How far a phrase's letters have been read.
pub type Place =
  | at(Size)
  | left_over(Text)  // the unread letters, once some have been read out of order

// Where this word ends, if it's next in the letters. The reader's claims ask this of every Place,
// so it gives none, and doesn't panic, for one that's past the end or inside a character.
pub inline fn Word.end_in(self, letters: Str, start: Place) -> Place? {
  unread = match start {
    :at(offset) => try letters.bytes.slice(offset, letters.size)
    :left_over(text) => text.bytes
  }

  if not begins_with(unread, @fixed_letters) { return none }
  if start is :at(offset) and unread.starts_with(@letters) { return :at(offset + @letters.size) }

  others = try letters_after(@letters, try unread.utf8())
  if others.is_empty() { :at(letters.size) } else { :left_over(others) }
}

// Reading calls this for every word. Testing one byte first rules out nearly every word.
fn begins_with(letters: [u8], prefix: [u8]) -> Bool {
  last = prefix.last() else return true
  letters.get(prefix.size - 1) == last and letters.starts_with(prefix)
}

// A line of [words]. Its key is a name such as "lakh" or "47", which is never part of a phrase.
pub data Spelling {
  key: Text,
  word: Word,
  is_printed: Bool,  // false for an also line, which is only read
}

// Reading tries the spellings in order, which decides the two meanings that it reports of a phrase
// that has more.
pub type Vocabulary { pub readonly spellings: List<Spelling>, positions: Map<Text, List<Size>> }
  // The map is only an index. It has each key's positions in the list, in order.
  claim every at, spelling in @spellings {
    @positions.get(spelling.key) is some(found) and found.has(at)
  }

  claim every key, found in @positions {
    found.is_sorted() and every at in found { @spellings.get(at)?.key == key }
  }

pub fn Vocabulary.new() -> Vocabulary { Vocabulary { spellings: [], positions: Map() } }

pub fn Vocabulary.add(edit self, take spelling: Spelling) {
  @positions.get_or_insert(spelling.key, []).push(@spellings.size)
  @spellings.push(spelling)
}

// Where this key's spellings are in the list.
pub fn Vocabulary.positions_of(self, key: Str) -> [Size] {
  found = @positions.get(key) else return []
  found
}

// The word on the key's ordinary line, found without the index.
pub spec fn Vocabulary.ordinary_word(self, key: Str) -> Word? {
  @spellings.first_where(spelling => spelling.is_printed and spelling.key == key)?.word
}

// The word that a phrase has for this key, or none if it's missing.
pub fn Vocabulary.printed(self, key: Str) -> read Word? {
  // An also spelling is never printed, even if its key has no other.
  claim result == @ordinary_word(key)

  at = try @positions_of(key).first_where(each => @spellings[each].is_printed)
  @spellings[at].word
}

pub fn Vocabulary.can_print(self, key: Str) -> Bool { @printed(key) is not none }

pub fn Vocabulary.printed_keys(self) -> List<Text> {
  @spellings.filter_map(spelling => if spelling.is_printed { spelling.key } else { none })
}

// All that a phrase can have besides its words.
pub type Separator = Text where it is " " | "-" | ","

// A part of a phrase whose words haven't been looked up yet.
pub type Token = key(Text) | separator(Separator)

pub data MissingWord { key: Text }

pub fn assemble(words: Vocabulary, tokens: [Token]) -> Text uses nothing {
  // A missing word stops the phrase, and nothing else does.
  claim fails == any token in tokens { token is :key(key) and words.ordinary_word(key) is none }

  // The phrase is this vocabulary's words and the separators, in order, and nothing else.
  claim if succeeds {
    result.bytes == tokens.flat_map(token => printed_bytes(words, token))
  }

  claim if succeeds { not has_stray_syntax(result) }

  var phrase = ""
  for token in tokens {
    match token {
      :separator(text) => phrase.add(text)
      :key(key) => {
        word = words.printed(key) else fail MissingWord { key }
        phrase.add(word.text)
      }
    }
  }

  phrase
}

pub spec fn printed_bytes(words: Vocabulary, token: Token) -> [u8] {
  match token {
    :separator(text) => text.bytes
    :key(key) => if words.ordinary_word(key) is some(word) { word.text.bytes } else { [] }
  }
}
