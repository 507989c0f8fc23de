import ./grammar_file
import ./samples { english, english_with }
import ./grammar { Grammar }

fn figures_for(grammar: Grammar, gap: Gap) -> Text? {
  amount.figures(try for_gap(Needs.of(grammar), gap))
}

test "each English word first comes in the paise, or else in its own group" {
  for (key, total) in [("0", "0.00"), ("14", "0.14"), ("90", "0.90"), ("lakh", "1,00,000.00")] {
    expect figures_for(english(), :word(key)) == total
  }
}

test "a word that no amount calls for adds no amount" {
  spare = english_with([("[words]", "[words]\nmillion = Million\n21 = Blackjack\n014 = Odd")])
  expect for_words_and_gaps(Needs.of(spare)) == for_words_and_gaps(Needs.of(english()))
}

test "the place that's smallest for one number may not be for another" {
  // The form [own] words 1..9 both as a count of hundreds, and after 500 rupees.
  language = grammar_file.parse("""
    [amount]
    rupees = \{rupees}
    paise = \{paise:plain}
    both = \{rupees:split} \{paise:plain}
    [own]
    1..9 = #.own
    [plain]
    0.. = #
    [number]
    100..999 by 100 = \{count:own} | # \{rest:plain}
    [split]
    500..509 by 500 = big | big \{rest:own}
    [words]
    """)
  expect figures_for(language, :word("5.own")) == "500.00"
  expect figures_for(language, :word("6.own")) == "506.01"
}

test "a gap that starts inside a rule is found at its own first number" {
  language = english_with([
    (`{count} crore`, `{count:own} crore`),
    ("[words]", "[own]\n1..499 = \{count:number}\n700.. = #.own\n[words]\n700.own = Many"),
  ])
  expect coverage.gaps(Needs.of(language)).map(gap => figures_for(language, gap))
    == ["7,01,00,00,000.00", "5,00,00,00,000.00"]
}

test "a run's word counts however a pattern calls for it" {
  run = Gap.counted_words(Span { low: 100, high: 999 }, "")
  for (rule, total) in [("", "100.00"), ("7 = 700", "0.07"), ("7 = #00", "0.07")] {
    language = english_with([
      (`100..999 by 100 = {count} hundred | {count} hundred {rest}`, "100..999 = #\n{rule}"),
    ])
    expect coverage.gaps(Needs.of(language)).has(run) and figures_for(language, run) == total
  }
}

test "the first count in a run is the one that trying each key finds" (a: u8, b: u8, c: u8, d: u8) {
  suffixes: List<Text> = ["", "0", "00", "5", "05", ".x", "0.x", "9".repeat(19)]
  (counts, run) = (span_between(a, b), span_between(c, d))
  for run_suffix in suffixes {
    keys = Set.of(numbers_in(run).map(count => "{count}{run_suffix}"))
    for suffix in suffixes {
      first = numbers_in(counts).filter(count => keys.has("{count}{suffix}")).min()
      expect first_count_in_run(counts, suffix, run, run_suffix) == first
    }
  }
}

fn span_between(a: u8, b: u8) -> Span { Span { low: Int(min(a, b)), high: Int(max(a, b)) } }

fn numbers_in(span: Span) -> List<Int> {
  List.filled_by(span.high - span.low + 1, offset => span.low + offset)
}

test "rules in falling order aren't followed again for each better place" {
  var rules = "[number]\n"
  for bit in reverse 1..56 {
    unit = 1 << bit
    rules.add("{unit}..{2 * unit - 1} by {unit} = bit{bit} | bit{bit} \{rest}\n")
  }

  language = english_with([("[number]", "{rules}0..1 = #\n[unused]")])
  expect for_word(Needs.of(language), "bit55") == 100 << 55
}
