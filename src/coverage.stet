// Finds every word and rule that some amount needs and the grammar lacks. It follows the rules as
// the writer does, but with whole spans of numbers at once, so it doesn't depend on samples.
import ./grammar { Form, Grammar, Rule }
import ./patterns { FormId, count_in_key, counted_key }
import ./spans { Block, Span }

pub type Gap =
  | word(key: Text)
  | counted_words(counts: Span, suffix: Text)
  | rule(form: Text, numbers: Span)

// A longer run of missing words is one gap, since a rule with no end may lack billions.
const max_listed_run = 100

pub fn gaps(grammar: Grammar) -> List<Gap> {
  var needs = Needs {}
  needs.follow_form(grammar, grammar.amounts, Span.from(0))

  var found = Set<Gap>()
  for suffix, wanted in needs.counted_words {
    present = grammar.words.filter_map((key, _) => some(Span.only(try count_in_key(key, suffix))))
    for counts in unmet(wanted, present) {
      if counts.high - counts.low >= max_listed_run {
        found.add(:counted_words(counts, suffix))
      } else {
        for count in counts.low..=counts.high { found.add(:word(counted_key(count, suffix))) }
      }
    }
  }

  for key in needs.words {
    if not grammar.words.has(key) { found.add(:word(key)) }
  }

  for id, wanted in needs.numbers {
    form = grammar.forms[id]
    for numbers in unmet(wanted, form.rules.map(rule => rule.numbers)) {
      found.add(:rule(form.name, numbers))
    }
  }

  found.keys()
}

fn unmet(wanted: Set<Span>, present: [Span]) -> List<Span> {
  spans.merged(wanted.keys()).flat_map(span => span.without(present))
}

// All that the amounts ask of a grammar.
data Needs {
  words: Set<Text> = Set(),
  counted_words: Map<Text, Set<Span>> = Map(),  // the counts for each suffix
  numbers: Map<FormId, Set<Span>> = Map(),
}

fn Needs.follow_form(edit self, grammar: Grammar, form: Form, wanted: Span) {
  irregular = form.rules.filter(rule => rule.is_irregular()).map(rule => rule.numbers)
  regular = wanted.without(irregular)
  for rule in form.rules {
    blocks = if rule.is_irregular() {
      rule.blocks(wanted)
    } else {
      regular.flat_map(span => rule.blocks(span))
    }

    for block in blocks { @follow_block(grammar, rule, block) }
  }
}

fn Needs.follow_block(edit self, grammar: Grammar, rule: Rule, block: Block) {
  for piece in rule.pattern_for(block.rests.low) {
    match piece {
      :separator(_) => {}
      :word(key) => @words.add(key)
      :counted_word(suffix) => @counted_words.get_or_insert(suffix, Set()).add(block.counts)
      :slot(role, form) => {
        wanted = match role {
          :count => block.counts
          :rest => block.rests
        }

        is_new = @numbers.get_or_insert(form, Set()).add(wanted)
        if is_new { @follow_form(grammar, grammar.forms[form], wanted) }
      }
    }
  }
}

pub fn Gap.description(self) -> Text {
  match self {
    :word(key) => "the word for {key}"
    :counted_words(counts, suffix) =>
      "the words for #{suffix}, where # is {counts.low}..{counts.high}"
    :rule(form, numbers) if numbers.low == numbers.high => "a rule in [{form}] for {numbers.low}"
    :rule(form, numbers) => "a rule in [{form}] for {numbers.low}..{numbers.high}"
  }
}
