// Grammars and wording for the other tests.
import ./amount { Natural }
import ./grammar { Grammar }
import ./grammar_file
import ./legacy { Legacy }
import ./vocabulary { Spelling, Vocabulary, Word }

pub const english_text: Str = embed "../grammars/english.grammar"
pub const hindi_text: Str = embed "../grammars/hindi.grammar"
pub const tamil_text: Str = embed "../grammars/tamil.grammar"

// This is displayed as "Rupees Nine Hundred One Only".
pub const reordered_phrase = "Rupees \u{2067}\u{2066}One\u{2069} \u{2066}Hundred\u{2069} "
  + "\u{2066}Nine\u{2069}\u{2069} Only"

// The C module's words for a number.
pub fn in_english(number: Natural) -> Text {
  Legacy.fixed_wording(number * 100).trim_prefix("Rupees ").trim_suffix(" Only")
}

// The number that a complaint would give this line of the English grammar.
pub fn english_line_of(text: Str) -> Int {
  index = english_text.lines().find(text) else panic("the English grammar has this line")
  index + 1
}

// The English grammar's text, with the first of each pair replaced by the second.
pub fn english_text_with(changes: [(Str, Str)]) -> Text {
  var text: Text = english_text
  for (before, after) in changes {
    if not text.contains(before) { panic("the English grammar has the text to be replaced") }
    text = text.replace(before, after)
  }

  text
}

pub fn english_with(changes: [(Str, Str)]) -> Grammar {
  grammar_file.parse(english_text_with(changes))
}

pub fn english() -> Grammar { grammar_file.parse(english_text) }

pub fn without_also_lines(text: Str) -> Text {
  text.lines().filter(line => not line.starts_with("also ")).join("\n")
}

// English with just these also lines, in [amount], [number] and [words].
pub fn english_and_also(patterns: [Str], rules: [Str], words: [Str]) -> Text {
  without_also_lines(english_text)
    .replace("\n[number]", as_also_lines(patterns) + "\n[number]")
    .replace("\n[words]", as_also_lines(rules) + "\n[words]" + as_also_lines(words))
}

fn as_also_lines(lines: [Str]) -> Text { lines.map(line => "\nalso {line}").join("") }

pub const hundred_and = `100..999 by 100 = {count} hundred | {count} hundred and {rest}`

pub fn merchants_english() -> Text {
  english_and_also(
    [`rupees = {rupees} rupees only`, `rupees = rupees {rupees}`, `paise = {paise} paise only`],
    [hundred_and, `1,100..9,999 by 100 = {count} hundred | {count} hundred {rest}`],
    ["lakh = Lac", "lakh = Lakhs", "rupees = Rs."],
  )
}

// It has no word for 13, none for 100 to 999, and no rule for larger numbers.
pub fn unfinished_english() -> Text {
  var text = """
    [amount]
    rupees = rupees \{rupees}
    paise = \{paise} paise
    both = rupees \{rupees} and \{paise} paise
    [number]
    0..19 = #
    20..99 by 10 = #0 | #0 \{rest}
    100..999 = #.big
    [words]
    rupees = Rupees
    paise = Paise
    and = and
    """
  for number in 0..100 {
    has_own_word = number < 20 or number % 10 == 0
    if has_own_word and number != 13 { text.add("\n{number} = {in_english(number)}") }
  }

  text
}

// The grammar with each of its spellings replaced, or dropped if the change gives none.
pub fn respelled(language: Grammar, change: fn(Spelling) -> Spelling?) -> Grammar {
  var words = Vocabulary()
  for spelling in language.words.spellings.filter_map(change) { words.add(spelling) }
  Grammar { ..language, words }
}

// The grammar with another printed word for this key, or with none. Its also spellings stay.
pub fn with_printed_word(language: Grammar, key: Str, word: Word?) -> Grammar {
  respelled(language, spelling => {
    if spelling.key != key or not spelling.is_printed { return spelling }
    Spelling { ..spelling, word: try word }
  })
}
