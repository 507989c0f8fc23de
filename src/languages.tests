// Tests of the grammars in grammars/, other than English.
import ./amount { Amount, from_figures }
import ./grammar_file
import ./release { release }
import ./reports
import ./speakers { in_hindi, in_tamil }
import ./writer

const hindi: Str = embed "../grammars/hindi.grammar"
const tamil: Str = embed "../grammars/tamil.grammar"

fn spelled(language: Str, figures: Str) -> Text {
  grammar = grammar_file.parse(language)
  release(grammar, from_figures(figures)).phrase
}

test "Hindi has irregular numbers, and singulars" {
  expect spelled(hindi, "0") == "शून्य रुपये मात्र"
  expect spelled(hindi, "0.01") == "एक पैसा मात्र"
  expect spelled(hindi, "1.49") == "एक रुपया और उनचास पैसे मात्र"
  expect spelled(hindi, "101") == "एक सौ एक रुपये मात्र"
  expect spelled(hindi, "2,35,67,000") == "दो करोड़ पैंतीस लाख सड़सठ हज़ार रुपये मात्र"
}

test "Tamil changes endings, and joins words" {
  expect spelled(tamil, "0.01") == "ஒரு பைசா மட்டும்"
  expect spelled(tamil, "1,000") == "ரூபாய் ஆயிரம் மட்டும்"
  expect spelled(tamil, "2,000") == "ரூபாய் இரண்டாயிரம் மட்டும்"
  expect spelled(tamil, "21,250") == "ரூபாய் இருபத்து ஓராயிரத்து இருநூற்று ஐம்பது மட்டும்"
  expect spelled(tamil, "1,01,00,001") == "ரூபாய் ஒரு கோடியே ஒரு இலட்சத்து ஒன்று மட்டும்"
}

test "each grammar passes its check" {
  expect reports.check(grammar_file.parse(each(hindi, tamil))).findings == []
}

test "each grammar releases any amount" (total: Amount) {
  grammar = grammar_file.parse(each(hindi, tamil))
  expect release(grammar, total).amount == total
}

// Every two-digit count in each group, with nothing after it and with a rupee more.
fn counting_amounts() -> List<Amount> {
  var amounts = List<Amount>()
  for paise in [1, 100, 10_000, 100_000, 10_000_000, 1_000_000_000] {
    for count in 0..100 { amounts.extend([count * paise, count * paise + 100]) }
  }

  amounts
}

fn check_wording(amounts: [Amount]) {
  (hindi_grammar, tamil_grammar) = (grammar_file.parse(hindi), grammar_file.parse(tamil))
  for total in amounts {
    expect release(hindi_grammar, total).phrase == in_hindi(total / 100, total % 100)
    expect release(tamil_grammar, total).phrase == in_tamil(total / 100, total % 100)
  }
}

test "each grammar counts as its language's plain model does" { check_wording(counting_amounts()) }

test "each grammar words any amount as that model does" (total: Amount) { check_wording([total]) }

test "counting uses every word, so none can change unnoticed" {
  whole = grammar_file.parse(each(hindi, tamil))
  amounts = counting_amounts()
  for key in whole.words.keys() {
    var grammar = copy whole
    _ = grammar.words.swap_remove(key)
    expect any total in amounts { writer.draft(grammar, total) fails }
  }
}
