import ./grammar_file
import ./legacy { Legacy }
import ./samples { english, english_text, english_with, respelled, without_also_lines }
import ./writer

test "the C module's wording of any amount reads back" (total: Amount) {
  expect read_back(english(), Legacy.fixed_wording(total)) == :exactly(total)
}

test "case, spacing and dashes don't matter" {
  expect read_back(english(), " rupees ONE lakh,  twenty-one only") == :exactly(10_002_100)
}

test "a phrase that breaks the rules is no amount" {
  for phrase in [
    "",
    "Rupees Only",
    "Rupees One Only Only",
    "Rupees One Million Only",
    "Rupees One Hundred Thousand Only",
    "Rupees One Thousand One Lakh Only",
    "Rupees One Lakh Zero Only",
    "Rupees One and One Hundred Paise Only",
  ] {
    expect read_back(english(), phrase) == :no_amount
  }
}

test "a word can be left out only if an also line says so" {
  plain = grammar_file.parse(without_also_lines(english_text))
  expect read_back(plain, "Rupees One") == :no_amount
  expect read_back(english(), "Rupees One") == :exactly(100)
}

test "one paisa past the largest amount is no amount" {
  largest = Legacy.fixed_wording(amount.max_amount)
  expect read_back(english(), largest) == :exactly(amount.max_amount)
  expect read_back(english(), largest.replace("Seven Paise", "Eight Paise")) == :no_amount
}

test "a word that's used twice is ambiguous" {
  language = english_with([("lakh = Lakh", "lakh = THOUSAND")])
  expect read_back(language, "Rupees Two Thousand Only") == :ambiguous(200_000, 20_000_000)
}

test "of three meanings, those of ordinary words are reported before an also spelling's" {
  language = english_with([("[words]", "[words]\nalso 1 = Five"), ("7 = Seven\n", "7 = Five\n")])
  expect read_back(language, "Rupees Five Only") == :ambiguous(500, 700)
}

test "a word that looks like two others is ambiguous" {
  language = english_with([("Nineteen", "Twentyone")])
  expect read_back(language, "Rupees Twenty One Only") == :ambiguous(1_900, 2_100)
}

test "an irregular form can't take another number's regular wording" {
  language = english_with([("[words]", "12 = dozen\n13 = 12\n[words]\ndozen = Dozen")])
  expect read_back(language, "Rupees Dozen Only") == :exactly(1_200)
  expect read_back(language, "Rupees Twelve Only") == :ambiguous(1_200, 1_300)
}

test "a grammar whose words are all the same is read without listing every meaning" {
  word = vocabulary.Word.parse("la")
  language = respelled(english(), spelling => {
    if spelling.is_printed { Spelling { ..spelling, word } } else { spelling }
  })

  expect read_back(language, "la ".repeat(30)) is :ambiguous(_, _)
}

// These often repeat or run together.
type Syllable = a | b | c | ab | ba | aa | d | e

const tiny_keys = ["0", "1", "2", "three", "nine", "rupees", "paise"]

fn tiny_grammar(syllables: [Syllable; 7], is_reversed: Bool) -> Grammar {
  nines = if is_reversed { `{rest} nine {count}` } else { `{count} nine {rest}` }
  var text = """
    [amount]
    rupees = \{rupees} rupees
    paise = \{paise:digit} paise
    both = \{rupees} rupees \{paise:digit}
    [digit]
    1..2 = #
    [number]
    0..2 = #
    3..10 by 3 = \{count} three | \{count} three \{rest}
    11..49 by 9 = \{count} nine | {nines}
    [words]
    """
  for at, key in tiny_keys { text.add("\n{key} = {syllables[at].name}") }
  grammar_file.parse(text)
}

test "reading agrees with wording every amount and comparing them" (
  syllables: [Syllable; 7],
  is_reversed: Bool,
) {
  language = tiny_grammar(syllables, is_reversed)
  var amounts_by_phrase = Map<Text, List<Amount>>()
  for rupees in 0..=49 {
    for paise in 0..=2 {
      total = rupees * 100 + paise
      phrase = writer.draft(language, total).usual.replace(" ", "")
      amounts_by_phrase.get_or_insert(phrase, []).push(total)
    }
  }

  for phrase, amounts in amounts_by_phrase {
    reading = read_back(language, phrase)
    if amounts is [only] {
      expect reading == :exactly(only)
    } else {
      expect reading is :ambiguous(a, b) and a < b and amounts.has(a) and amounts.has(b)
    }
  }
}
