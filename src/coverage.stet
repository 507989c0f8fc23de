// Finds every word and rule that some amount needs and the grammar lacks, and the amounts that use
// each rule. It covers every amount, so it doesn't depend on samples.
import ./grammar { Form, Grammar, Rule }
import ./patterns { FormId, count_in_key, counted_key }
import ./spans { Span }
import ./uses { Demand, Use }

pub type Gap =
  | word(key: Text)
  | counted_words(counts: Span, suffix: Text)
  | rule(form: Text, numbers: Span)

// A longer run of missing words is one gap, since a rule with no end may lack billions.
const max_listed_run = 100

pub fn gaps(grammar: Grammar) -> List<Gap> {
  needs = Needs.of(grammar)
  var found = Set<Gap>()
  for suffix, wanted in needs.counted_words {
    present = grammar.words.filter_map((key, _) => some(Span.only(try count_in_key(key, suffix))))
    for counts in unmet(wanted, present) {
      if counts.high - counts.low >= max_listed_run {
        found.add(:counted_words(counts, suffix))
      } else {
        for count in counts.low..=counts.high { found.add(:word(counted_key(count, suffix))) }
      }
    }
  }

  for key in needs.words {
    if not grammar.words.has(key) { found.add(:word(key)) }
  }

  for id, wanted in needs.numbers {
    form = grammar.forms[id]
    for numbers in unmet(wanted, form.rules.map(rule => rule.numbers)) {
      found.add(:rule(form.name, numbers))
    }
  }

  found.keys()
}

fn unmet(wanted: Set<Span>, present: [Span]) -> List<Span> {
  spans.merged(wanted.keys()).flat_map(span => span.without(present))
}

// The uses of one rule, which between them have every number that it words.
pub type Uses = List<Use> where it.size > 0

// This leaves out any rule that no amount uses.
pub fn uses_by_rule(grammar: Grammar) -> List<Uses> {
  Needs.of(grammar).uses.map((_, uses) => uses)
}

// All that the amounts ask of a grammar.
data Needs {
  words: Set<Text> = Set(),
  counted_words: Map<Text, Set<Span>> = Map(),  // the counts for each suffix
  numbers: Map<FormId, Set<Span>> = Map(),
  uses: Map<(Text, Span), List<Use>> = Map(),  // by the form's name and the rule's numbers
}

fn Needs.of(grammar: Grammar) -> Needs {
  var needs = Needs {}
  needs.follow_form(grammar, grammar.amounts, Demand.for_every_amount())
  needs
}

fn Needs.follow_form(edit self, grammar: Grammar, form: Form, demand: Demand) {
  for (rule, use) in demand.uses_in(form) {
    @uses.get_or_insert((form.name, rule.numbers), []).push(use)
    @follow_use(grammar, rule, use)
  }
}

fn Needs.follow_use(edit self, grammar: Grammar, rule: Rule, use: Use) {
  for piece in rule.pattern_for(use.block.rests.low) {
    match piece {
      :separator(_) => {}
      :word(key) => @words.add(key)
      :counted_word(suffix) => @counted_words.get_or_insert(suffix, Set()).add(use.block.counts)
      :slot(role, form) => {
        demand = use.demand(role)
        is_new = @numbers.get_or_insert(form, Set()).add(demand.numbers)
        if is_new { @follow_form(grammar, grammar.forms[form], demand) }
      }
    }
  }
}

pub fn Gap.description(self) -> Text {
  match self {
    :word(key) => "the word for {key}"
    :counted_words(counts, suffix) =>
      "the words for #{suffix}, where # is {counts.low}..{counts.high}"
    :rule(form, numbers) if numbers.low == numbers.high => "a rule in [{form}] for {numbers.low}"
    :rule(form, numbers) => "a rule in [{form}] for {numbers.low}..{numbers.high}"
  }
}
