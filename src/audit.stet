// Checks that the words on a receipt match its figures.
import system
import unicode
import ./amount { Amount, figures }
import ./direction
import ./grammar { Grammar }
import ./letters { letters_of }
import ./reader { means_only, read_back }
import ./vocabulary { Place }

pub type Finding =
  | malformed
  | direction_mark
  | ambiguous(Amount, Amount)
  | differs(in_figures: Amount, in_words: Amount)
  | unknown_word(Text)
  | unreadable

// Whether a line is figures, a tab, and words that can mean those figures and no other amount.
pub spec fn passes(grammar: Grammar, line: Str) -> Bool {
  line.cut('\t') is (typed, some(phrase))
    and amount.paise_in(typed.trim()) is some(total)
    and 0 <= total < 1 << 63
    and means_only(grammar, phrase, total)
}

pub fn examine(grammar: Grammar, line: Str) -> Finding? {
  claim (result is none) == passes(grammar, line)

  // A line that passes has no direction mark, in its figures or in its words.
  claim if result is none { not direction.has_mark(line) }

  (typed, some(phrase)) = line.cut('\t') else return :malformed
  total = amount.from_figures(typed.trim()) catch _ { return :malformed }
  match read_back(grammar, phrase) {
    :exactly(found) if found == total => none
    :exactly(found) => :differs(total, found)
    :ambiguous(a, b) => :ambiguous(a, b)
    :direction_mark => :direction_mark
    :no_amount => {
      parts = unicode.words(phrase)
      unknown = parts.first_where(text => not is_known(grammar, text)) else return :unreadable
      :unknown_word(unknown)
    }
  }
}

// Whether the text is some of the grammar's spellings in a row, apart from what reading ignores.
fn is_known(grammar: Grammar, text: Str) -> Bool {
  letters = letters_of(text)

  // One spelling may begin another, so there can be many ways to a place. Each is left only once.
  var waiting: List<Place> = [:at(0)], seen = Set<Place>()
  while waiting.pop() is some(place) {
    if place == :at(letters.size) { return true }
    if not seen.add(place) { continue }
    for spelling in grammar.words.spellings {
      if spelling.word.end_in(letters, place) is some(end) { waiting.push(end) }
    }
  }

  false
}

pub fn Finding.description(self) -> Text {
  match self {
    :malformed => "malformed"
    :direction_mark => "direction mark"
    :ambiguous(a, b) => "ambiguous: {figures(a)} or {figures(b)}"
    :differs(total, found) => "differs: figures {figures(total)}, words {figures(found)}"
    :unknown_word(text) => "unknown word: {system.unquoted_line("\"{text}\"")}"
    :unreadable => "unreadable"
  }
}
