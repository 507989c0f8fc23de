import ./boundaries
import ./coverage
import ./grammar_file

// The form [own] words 1..9 as a count of thousands, and further down as a count of tens.
fn met_twice() -> Grammar {
  grammar_file.parse("""
    [amount]
    rupees = \{rupees}
    paise = \{paise:plain}
    both = \{rupees} \{paise:plain}
    [own]
    1..4 = #
    5 = five
    6..9 = #
    [plain]
    0.. = #
    [number]
    1,000..9,999 by 1,000 = \{count:own} thousand | # \{rest:plain}
    10..99 by 10 = \{count:own} ten | # \{rest:plain}
    [words]
    """)
}

test "missing words are listed in the order of the file, with each slot's in its place" {
  expect coverage.gaps(Needs.of(met_twice())).filter(gap => gap is :word(_))
    == [:word("five"), :word("thousand"), :word("ten")]
}

test "a rule's ends are tried where it's first met, and its words where they're smallest" {
  needs = Needs.of(met_twice())
  ends = boundaries.grouping_boundaries(needs)
  expect ends.has(500_000) and not ends.has(5_000)
  expect needs.words.get("five") == 5_000
}
