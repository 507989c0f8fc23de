// Grammars for the other tests.
import ./grammar { Grammar }
import ./grammar_file
import ./vocabulary { Spelling, Vocabulary, Word }

pub const english_text: Str = embed "../grammars/english.grammar"
pub const hindi_text: Str = embed "../grammars/hindi.grammar"

// The English grammar's text, with the first of each pair replaced by the second.
pub fn english_text_with(changes: [(Str, Str)]) -> Text {
  var text: Text = english_text
  for (before, after) in changes {
    if not text.contains(before) { panic("the English grammar has the text to be replaced") }
    text = text.replace(before, after)
  }

  text
}

pub fn english_with(changes: [(Str, Str)]) -> Grammar {
  grammar_file.parse(english_text_with(changes))
}

pub fn english() -> Grammar { grammar_file.parse(english_text) }

pub fn without_also_lines(text: Str) -> Text {
  text.lines().filter(line => not line.starts_with("also ")).join("\n")
}

// The grammar with each of its spellings replaced, or dropped if the change gives none.
pub fn respelled(language: Grammar, change: fn(Spelling) -> Spelling?) -> Grammar {
  var words = Vocabulary()
  for spelling in language.words.spellings.filter_map(change) { words.add(spelling) }
  Grammar { ..language, words }
}

// The grammar with another printed word for this key, or with none. Its also spellings stay.
pub fn with_printed_word(language: Grammar, key: Str, word: Word?) -> Grammar {
  respelled(language, spelling => {
    if spelling.key != key or not spelling.is_printed { return spelling }
    Spelling { ..spelling, word: try word }
  })
}
