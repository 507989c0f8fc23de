// Tests of the grammars in grammars/. What English prints is tested against the C module instead.
import random { Rng }
import ./amount { Amount, from_figures }
import ./grammar_file
import ./reader { read_back }
import ./release { Withheld, release }
import ./reports
import ./samples { english, hindi_text, in_english, tamil_text, with_printed_word }
import ./speakers { in_hindi, in_tamil }
import ./writer

fn spelled(language: Str, figures: Str, omitted: [Text] = []) -> Text {
  grammar = grammar_file.parse(language)
  release(grammar, from_figures(figures), omitted).phrase
}

test "Hindi has irregular numbers, and singulars" {
  expect spelled(hindi_text, "0") == "शून्य रुपये मात्र"
  expect spelled(hindi_text, "0.01") == "एक पैसा मात्र"
  expect spelled(hindi_text, "1.49") == "एक रुपया और उनचास पैसे मात्र"
  expect spelled(hindi_text, "101") == "एक सौ एक रुपये मात्र"
  expect spelled(hindi_text, "2,35,67,000") == "दो करोड़ पैंतीस लाख सड़सठ हज़ार रुपये मात्र"
}

test "Tamil changes endings, and joins words" {
  expect spelled(tamil_text, "0.01") == "ஒரு பைசா மட்டும்"
  expect spelled(tamil_text, "1,000") == "ரூபாய் ஆயிரம் மட்டும்"
  expect spelled(tamil_text, "2,000") == "ரூபாய் இரண்டாயிரம் மட்டும்"
  expect spelled(tamil_text, "21,250") == "ரூபாய் இருபத்து ஓராயிரத்து இருநூற்று ஐம்பது மட்டும்"
  expect spelled(tamil_text, "1,01,00,001") == "ரூபாய் ஒரு கோடியே ஒரு இலட்சத்து ஒன்று மட்டும்"
}

test "Hindi and Tamil leave out the words that a cheque has printed" {
  expect spelled(hindi_text, "1.49", ["only"]) == "एक रुपया और उनचास पैसे"
  expect spelled(hindi_text, "500", ["rupees"]) == "पाँच सौ मात्र"
  expect spelled(hindi_text, "1.50", ["rupee", "rupees"]) == "एक और पचास पैसे मात्र"
  expect spelled(tamil_text, "500", ["rupees"]) == "ஐந்நூறு மட்டும்"
  expect spelled(tamil_text, "500", ["only"]) == "ரூபாய் ஐந்நூறு"
  expect spelled(tamil_text, "1.50", ["rupees", "only"]) == "ஒன்று மற்றும் ஐம்பது பைசா"
  expect spelled(tamil_text, "2,000", ["rupees", "only"]) == "இரண்டாயிரம்"

  // Hindi's singular has a key of its own.
  expect spelled(hindi_text, "1.50", ["rupees"]) == "एक रुपया और पचास पैसे मात्र"
}

test "each grammar passes its check" {
  expect reports.check(grammar_file.parse(each(hindi_text, tamil_text))).findings == []
}

test "each grammar releases any amount" (total: Amount) {
  grammar = grammar_file.parse(each(hindi_text, tamil_text))
  expect release(grammar, total).amount == total
}

// Every two-digit count in each group, with nothing after it and with a rupee more.
fn counting_amounts() -> List<Amount> {
  var amounts = List<Amount>()
  for paise in [1, 100, 10_000, 100_000, 10_000_000, 1_000_000_000] {
    for count in 0..100 { amounts.extend([count * paise, count * paise + 100]) }
  }

  amounts
}

fn check_wording(amounts: [Amount]) {
  (hindi_grammar, tamil_grammar) = (grammar_file.parse(hindi_text), grammar_file.parse(tamil_text))
  for total in amounts {
    expect release(hindi_grammar, total).phrase == in_hindi(total / 100, total % 100)
    expect release(tamil_grammar, total).phrase == in_tamil(total / 100, total % 100)
  }
}

test "each grammar counts as its language's plain model does" { check_wording(counting_amounts()) }

test "each grammar words any amount as that model does" (total: Amount) { check_wording([total]) }

// Leaves out each choice of the words that a cheque may have printed.
fn check_cheques(amounts: [Amount]) {
  is_hindi = each(true, false)
  grammar = grammar_file.parse(if is_hindi { hindi_text } else { tamil_text })
  words: List<(Text, Text)> = if is_hindi {
    [("rupee", "रुपया"), ("rupees", "रुपये"), ("only", "मात्र")]
  } else {
    [("rupees", "ரூபாய்"), ("only", "மட்டும்")]
  }

  printed = Map.of_pairs(words.filter(_ => each(false, true)))
  for total in amounts {
    (rupees, paise) = (total / 100, total % 100)
    usual = if is_hindi { in_hindi(rupees, paise) } else { in_tamil(rupees, paise) }
    written = usual.words().filter(word => not printed.values().has(word)).join(" ")
    expect release(grammar, total, printed.keys()).phrase == written
  }
}

test "each grammar counts on any cheque" { check_cheques(counting_amounts()) }

test "each grammar releases any amount on any cheque" (total: Amount) { check_cheques([total]) }

test "counting uses every word, so none can change unnoticed" {
  whole = grammar_file.parse(each(hindi_text, tamil_text))
  amounts = counting_amounts()
  for key in whole.words.printed_keys() {
    grammar = with_printed_word(whole, key, none)
    expect any total in amounts { writer.draft(grammar, total) fails }
  }
}

test "English reads the wording that merchants use" {
  for (figures, phrase) in [
    ("2,00,000", "Rupees Two Lakhs Only"),
    ("105", "Rupees One Hundred and Five Only"),
    ("100.05", "Rupees One Hundred and Five Paise"),
    ("105.05", "INR One Hundred and Five and Paise Five Only."),
    ("1,510", "Fifteen Hundred and Ten Rupees"),
    ("1,100", "Rs Eleven Hundred"),
    ("9,999", "Rs. Ninety Nine Hundred Ninety Nine"),
    ("2,06,07,006", "Rupee Two Crores and Six Lacs and Seven Thousand and Six"),
    ("1.01", "One Rupee and One Paisa"),
    ("0.50", "Fifty Paise Only"),
    ("0.50", "Paise Fifty"),
    ("0.50", "Zero Rupees and Fifty Paise"),
    ("5", "Five"),
    ("5", "Five Only"),
    ("1,500", "Fifteen Hundred Only"),
    ("7.50", "Seven and Fifty Paise"),
    ("100.05", "One Hundred and Five Paise"),
  ] {
    expect read_back(english(), phrase) == :exactly(from_figures(figures))
  }
}

test "English reads no more than that" {
  for phrase in [
    "Only",
    "Five.",
    "Seven and Fifty",
    "Seven Fifty Paise",
    "and Fifty Paise",
    "Rupees Five.",
    "Rupees Five Only..",
    "Rs Five Rupees",
    "Rupees Ten Hundred Ninety Nine",
    "Rupees One Hundred Hundred",
    "Rupees One Thousand Eleven Hundred",
    "Rupees Twenty and Five",
    "Rupees One Hundred and",
    "Rupees Seven Fifty Paise",
  ] {
    expect read_back(english(), phrase) == :no_amount
  }
}

fn one_of(edit rng: Rng, choices: [Str]) -> Text { choices[rng.below(choices.size)] }

// Any of the ways to say a number in English.
fn loose_number(edit rng: Rng, number: Int) -> Text {
  if number < 100 { return in_english(number) }

  (unit, names) = match number {
    100..=999 => (100, "Hundred")
    1_100..=9_999 if rng.below(2) == 0 => (100, "Hundred")
    1_000..=99_999 => (1_000, "Thousand")
    100_000..=9_999_999 => (100_000, "Lakh Lakhs Lac Lacs")
    else => (10_000_000, "Crore Crores")
  }

  count = loose_number(edit rng, number / unit)
  group = "{count} {one_of(edit rng, names.words().list())}"
  if number % unit == 0 { return group }
  joint = one_of(edit rng, [" ", " and "])
  group + joint + loose_number(edit rng, number % unit)
}

fn loose_money(edit rng: Rng, number: Int, names: [Str]) -> Text {
  words = loose_number(edit rng, number)
  name = one_of(edit rng, names)
  if rng.below(2) == 0 { "{name} {words}" } else { "{words} {name}" }
}

test "English reads its other wordings in any combination" (seed: u64) {
  language = english()
  var rng = random.new(seed)
  for digits in [0, 2, 3, 4, 6, 9, 16] {
    rupees = rng.below(Int(10).pow(digits))
    paise = if rng.below(3) == 0 { 0 } else { rng.below(100) }
    var parts = List<Text>()
    if rupees > 0 or paise == 0 or rng.below(2) == 0 {
      parts.push(loose_money(edit rng, rupees, ["Rupees", "Rupee", "Rs", "Rs.", "INR", ""]))
    }

    if paise > 0 { parts.push(loose_money(edit rng, paise, ["Paise", "Paisa"])) }
    phrase = parts.join(" and ") + one_of(edit rng, ["", " Only", " Only."])
    expect read_back(language, phrase) == :exactly(rupees * 100 + paise)
  }
}

test "Hindi reads its other wordings in any combination" {
  total = from_figures(each("5,00,06,000.06", "6,00,05,000", "0.05"))
  phrase = in_hindi(total / 100, total % 100)
    .replace("पाँच", each("पाँच", "पांच"))
    .replace("छह", each("छह", "छः"))
    .replace("ज\u{93c}", each("ज\u{93c}", "ज"))
    .replace("ड\u{93c}", each("ड\u{93c}", "ड"))
    .replace("रुपये", each("रुपये", "रुपए"))
    .replace("मात्र", each("मात्र", "केवल", ""))
  expect read_back(grammar_file.parse(hindi_text), phrase) == :exactly(total)
}

expect read_back(grammar_file.parse(hindi_text), "पांच करोड छः हजार रुपए") == :exactly(5_000_600_000)
