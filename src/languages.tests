// Tests of the grammars in grammars/, other than English.
import ./amount { Amount, from_figures }
import ./grammar_file
import ./release { release }
import ./reports

const hindi: Str = embed "../grammars/hindi.grammar"
const tamil: Str = embed "../grammars/tamil.grammar"

fn spelled(language: Str, figures: Str) -> Text {
  grammar = grammar_file.parse(language)
  release(grammar, from_figures(figures)).phrase
}

test "Hindi has irregular numbers, and singulars" {
  expect spelled(hindi, "0") == "शून्य रुपये मात्र"
  expect spelled(hindi, "0.01") == "एक पैसा मात्र"
  expect spelled(hindi, "1.49") == "एक रुपया और उनचास पैसे मात्र"
  expect spelled(hindi, "101") == "एक सौ एक रुपये मात्र"
  expect spelled(hindi, "2,35,67,000") == "दो करोड़ पैंतीस लाख सड़सठ हज़ार रुपये मात्र"
}

test "Tamil changes endings, and joins words" {
  expect spelled(tamil, "0.01") == "ஒரு பைசா மட்டும்"
  expect spelled(tamil, "1,000") == "ரூபாய் ஆயிரம் மட்டும்"
  expect spelled(tamil, "2,000") == "ரூபாய் இரண்டாயிரம் மட்டும்"
  expect spelled(tamil, "21,250") == "ரூபாய் இருபத்து ஓராயிரத்து இருநூற்று ஐம்பது மட்டும்"
  expect spelled(tamil, "1,01,00,001") == "ரூபாய் ஒரு கோடியே ஒரு இலட்சத்து ஒன்று மட்டும்"
}

test "each grammar passes its check" {
  expect reports.check(grammar_file.parse(each(hindi, tamil))).findings == []
}

test "each grammar releases any amount" (total: Amount) {
  grammar = grammar_file.parse(each(hindi, tamil))
  expect release(grammar, total).amount == total
}
