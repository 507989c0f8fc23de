// Finds every word and rule that some amount needs and the grammar lacks. It covers every amount,
// so it doesn't depend on samples.
import ./needs { Needs }
import ./patterns { count_in_key, counted_key }
import ./spans { Span }

pub type Gap =
  | word(key: Text)
  | counted_words(counts: Span, suffix: Text)
  | rule(form: Text, numbers: Span)

// A longer run of missing words is one gap, since a rule with no end may lack billions.
const max_listed_run = 100

pub fn gaps(needs: Needs) -> List<Gap> {
  words = needs.grammar.words
  keys = words.printed_keys()
  var found = Set<Gap>()
  for suffix, wanted in needs.counted_words {
    present = keys.filter_map(key => some(Span.only(try count_in_key(key, suffix))))
    for counts in wanted.unmet(present) {
      if counts.high - counts.low >= max_listed_run {
        found.add(:counted_words(counts, suffix))
      } else {
        for count in counts.low..=counts.high { found.add(:word(counted_key(count, suffix))) }
      }
    }
  }

  for key, _ in needs.words {
    if not words.can_print(key) { found.add(:word(key)) }
  }

  for name, wanted in needs.forms {
    for numbers in wanted.numbers.unmet(wanted.form.rules.map(rule => rule.numbers)) {
      found.add(:rule(name, numbers))
    }
  }

  found.keys()
}

pub fn Gap.description(self) -> Text {
  match self {
    :word(key) => "the word for {key}"
    :counted_words(counts, suffix) =>
      "the words for #{suffix}, where # is {counts.low}..{counts.high}"
    :rule(form, numbers) if numbers.low == numbers.high => "a rule in [{form}] for {numbers.low}"
    :rule(form, numbers) => "a rule in [{form}] for {numbers.low}..{numbers.high}"
  }
}
