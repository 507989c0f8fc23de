// One language's words, and the only place where they're put together into a phrase.
import unicode

// `letters` is what's compared when the word is read back.
pub type Word { pub readonly text: Text, pub readonly letters: Text }

// Returns none for text that's invisible, or that could move other text around on a receipt.
pub fn Word.of(text: Str) -> Word? {
  letters = letters_of(text)
  if letters.is_empty() or text.char_list().any(c => c.is_unsafe_to_print()) { return none }
  Word { text, letters }
}

// Reduces text to what tells one wording from another. Case, spaces, dashes, commas, invisible
// characters and the way that a letter is encoded don't.
pub fn letters_of(text: Str) -> Text {
  var letters = ""
  for c in unicode.fold_full(unicode.nfkd(text)).chars {
    is_separator = c.is_space() or c == ',' or unicode.category(c) == :dash_punctuation
    if not is_separator and not unicode.is_default_ignorable(c) { letters.push_char(c) }
  }

  // What was dropped may have kept two marks from being put in their standard order.
  unicode.nfd(letters)
}

// Words by their keys, such as "lakh" or "47". A key is never part of a phrase.
pub type Vocabulary = Map<Text, Word>

// A part of a phrase whose words haven't been looked up yet.
pub type Token = key(Text) | separator(Text)

pub data MissingWord { key: Text }

pub fn assemble(words: Vocabulary, tokens: [Token]) -> Text uses nothing {
  // A missing word stops the phrase, and nothing else does.
  claim fails == any token in tokens { token is :key(key) and not words.has(key) }

  // The phrase is this vocabulary's words and the separators, in order, and nothing else.
  claim if succeeds {
    result.bytes == tokens.flat_map(token => spelling(words, token))
  }

  var phrase = ""
  for token in tokens {
    match token {
      :separator(text) => phrase.add(text)
      :key(key) => {
        word = words.get(key) else fail MissingWord { key }
        phrase.add(word.text)
      }
    }
  }

  phrase
}

pub spec fn spelling(words: Vocabulary, token: Token) -> [u8] {
  match token {
    :separator(text) => text.bytes
    :key(key) => if words.get(key) is some(word) { word.text.bytes } else { [] }
  }
}
