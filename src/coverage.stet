// Finds every word and rule that some amount needs and the grammar lacks, and the amounts that use
// each rule. It follows the rules as the writer does, but with whole spans of numbers at once, so
// it doesn't depend on samples.
import ./amount { Amount, Natural }
import ./grammar { Form, Grammar, Rule }
import ./patterns { FormId, count_in_key, counted_key }
import ./spans { Block, Span, Unit }

pub type Gap =
  | word(key: Text)
  | counted_words(counts: Span, suffix: Text)
  | rule(form: Text, numbers: Span)

// A longer run of missing words is one gap, since a rule with no end may lack billions.
const max_listed_run = 100

pub fn gaps(grammar: Grammar) -> List<Gap> {
  needs = Needs.of(grammar)
  var found = Set<Gap>()
  for suffix, wanted in needs.counted_words {
    present = grammar.words.filter_map((key, _) => some(Span.only(try count_in_key(key, suffix))))
    for counts in unmet(wanted, present) {
      if counts.high - counts.low >= max_listed_run {
        found.add(:counted_words(counts, suffix))
      } else {
        for count in counts.low..=counts.high { found.add(:word(counted_key(count, suffix))) }
      }
    }
  }

  for key in needs.words {
    if not grammar.words.has(key) { found.add(:word(key)) }
  }

  for id, wanted in needs.numbers {
    form = grammar.forms[id]
    for numbers in unmet(wanted, form.rules.map(rule => rule.numbers)) {
      found.add(:rule(form.name, numbers))
    }
  }

  found.keys()
}

fn unmet(wanted: Set<Span>, present: [Span]) -> List<Span> {
  spans.merged(wanted.keys()).flat_map(span => span.without(present))
}

// Where a number stands in an amount, such as in the lakhs of one that has a rupee more.
data Position { base: Amount, weight: Unit }

fn Position.amount(self, number: Natural) -> Amount { @base + number * @weight }

// Some numbers that a rule words, and where in an amount it does so.
pub type Use { pub readonly block: Block, unit: Unit, position: Position }

pub fn Use.number(self, count: Natural, rest: Natural) -> Natural { count * @unit + rest }

// The amount that has this count and rest at the rule's position.
pub fn Use.amount(self, count: Natural, rest: Natural) -> Amount {
  @position.amount(@number(count, rest))
}

// The uses of one rule, which between them have every number that it words.
pub type Uses = List<Use> where it.size > 0

// This leaves out any rule that no amount uses.
pub fn uses_by_rule(grammar: Grammar) -> List<Uses> {
  Needs.of(grammar).uses.map((_, uses) => uses)
}

// All that the amounts ask of a grammar.
data Needs {
  words: Set<Text> = Set(),
  counted_words: Map<Text, Set<Span>> = Map(),  // the counts for each suffix
  numbers: Map<FormId, Set<Span>> = Map(),
  uses: Map<(Text, Span), List<Use>> = Map(),  // by the form's name and the rule's numbers
}

fn Needs.of(grammar: Grammar) -> Needs {
  var needs = Needs {}
  needs.follow_form(grammar, grammar.amounts, Span.from(0), Position { base: 0, weight: 1 })
  needs
}

fn Needs.follow_form(edit self, grammar: Grammar, form: Form, wanted: Span, position: Position) {
  irregular = form.rules.filter(rule => rule.is_irregular()).map(rule => rule.numbers)
  regular = wanted.without(irregular)
  for rule in form.rules {
    blocks = if rule.is_irregular() {
      rule.blocks(wanted)
    } else {
      regular.flat_map(span => rule.blocks(span))
    }

    for block in blocks {
      use = Use { block, unit: rule.unit, position }
      @uses.get_or_insert((form.name, rule.numbers), []).push(use)
      @follow_use(grammar, rule, use)
    }
  }
}

fn Needs.follow_use(edit self, grammar: Grammar, rule: Rule, use: Use) {
  block = use.block
  weight = use.position.weight
  for piece in rule.pattern_for(block.rests.low) {
    match piece {
      :separator(_) => {}
      :word(key) => @words.add(key)
      :counted_word(suffix) => @counted_words.get_or_insert(suffix, Set()).add(block.counts)
      :slot(role, form) => {
        (wanted, position) = match role {
          :count => (
            block.counts,
            Position { base: use.amount(0, block.rests.low), weight: weight * rule.unit },
          )
          :rest => (block.rests, Position { base: use.amount(block.counts.low, 0), weight })
        }

        is_new = @numbers.get_or_insert(form, Set()).add(wanted)
        if is_new { @follow_form(grammar, grammar.forms[form], wanted, position) }
      }
    }
  }
}

pub fn Gap.description(self) -> Text {
  match self {
    :word(key) => "the word for {key}"
    :counted_words(counts, suffix) =>
      "the words for #{suffix}, where # is {counts.low}..{counts.high}"
    :rule(form, numbers) if numbers.low == numbers.high => "a rule in [{form}] for {numbers.low}"
    :rule(form, numbers) => "a rule in [{form}] for {numbers.low}..{numbers.high}"
  }
}
