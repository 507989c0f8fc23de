// Finds the smallest amount whose wording calls for each word and rule. It does so even if that
// wording lacks something else.
import ./amount { Amount, Natural }
import ./coverage { Gap }
import ./grammar { Form, Grammar }
import ./patterns { FormId, count_in_key, counted_key }
import ./spans { Span }
import ./uses { Demand }

// One for each of the grammar's words that any amount calls for, and one for each of its gaps.
pub fn for_words_and_gaps(grammar: Grammar) -> List<Amount> {
  calls = Calls.of(grammar)
  for_words = grammar.words.filter_map((key, _) => calls.for_word(key))
  for_gaps = coverage.gaps(grammar).map(gap => {
    calls.for_gap(gap) else panic("a gap is something that an amount calls for")
  })

  for_words + for_gaps
}

// The same numbers may stand in several places, and which gives the smaller amount can depend on
// the number. So each place is kept, unless an earlier one is as good for all of them.
type Demands { by_numbers: Map<Span, List<Demand>> = Map() }

// Returns whether it was kept.
fn Demands.add(edit self, demand: Demand) -> Bool {
  edit kept = @by_numbers.get_or_insert(demand.numbers, [])
  if kept.any(earlier => earlier.is_never_above(demand)) { return false }
  kept.push(demand)
  true
}

// The smallest amount, given a way to pick the lowest number that matters from a span.
fn Demands.smallest(self, pick: fn(Span) -> Natural?) -> Amount? {
  @by_numbers
    .filter_map((numbers, kept) => {
      number = try pick(numbers)
      kept.map(demand => demand.amount(number)).min()
    })
    .min()
}

// Where the amounts call for things.
data Calls {
  words: Map<Text, Amount> = Map(),
  counted_words: Map<Text, Demands> = Map(),  // by the suffix
  numbers: Map<Text, Demands> = Map(),        // by the form's name
}

// Smaller amounts are followed first. In the order of the file, each of exponentially many places
// could be better than the last, and have to be followed again.
fn Calls.of(grammar: Grammar) -> Calls {
  var calls = Calls {}
  var waiting = Heap.of(calls.follow(grammar.amounts, Demand.for_every_amount()), starts_lower)
  while waiting.pop(starts_lower) is some((id, demand)) {
    form = grammar.forms[id]
    if not calls.numbers.get_or_insert(form.name, Demands {}).add(demand) { continue }
    for slot in calls.follow(form, demand) { waiting.push(slot, starts_lower) }
  }

  calls
}

// Numbers that a form has yet to word.
type Slot = (FormId, Demand)

fn starts_lower(a: Slot, b: Slot) -> Bool { a.1.lowest() < b.1.lowest() }

// Notes the words in the patterns for these numbers, and returns their slots.
fn Calls.follow(edit self, form: Form, demand: Demand) -> List<Slot> {
  var slots = List<Slot>()
  for (rule, use) in demand.uses_in(form) {
    counts = use.demand(:count)
    for piece in rule.pattern_for(use.block.rests.low) {
      match piece {
        :separator(_) => {}
        :word(key) => {
          edit known = @words.get_or_insert(key, counts.lowest())
          known = min(known, counts.lowest())
        }
        :counted_word(suffix) => _ = @counted_words.get_or_insert(suffix, Demands {}).add(counts)
        :slot(role, inner) => slots.push((inner, use.demand(role)))
      }
    }
  }

  slots
}

fn Calls.for_gap(self, gap: Gap) -> Amount? {
  match gap {
    :word(key) => @for_word(key)
    :counted_words(run, suffix) => @for_run(run, suffix)
    :rule(form, numbers) => (try @numbers.get(form)).smallest(span => span.overlap(numbers)?.low)
  }
}

// A pattern may call for "20" by that name, as # with 20, or as #0 with 2.
fn Calls.for_word(self, key: Str) -> Amount? {
  var totals = @counted_words.filter_map((suffix, demands) => {
    count = try count_in_key(key, suffix)
    demands.smallest(counts => if counts.has(count) { count } else { none })
  })

  if @words.get(key) is some(total) { totals.push(total) }
  totals.min()
}

// A run may have billions of words, so they can't be looked up one by one.
fn Calls.for_run(self, run: Span, run_suffix: Str) -> Amount? {
  named = @words.filter_map((key, total) => {
    if run.has(try count_in_key(key, run_suffix)) { total } else { none }
  })

  counted = @counted_words.filter_map((suffix, demands) => {
    demands.smallest(counts => first_count_in_run(counts, suffix, run, run_suffix))
  })

  (named + counted).min()
}

// The lowest of the counts whose key is also one of the run's. Two suffixes only share keys if one
// is the other with digits before it.
fn first_count_in_run(counts: Span, suffix: Str, run: Span, run_suffix: Str) -> Natural? {
  if suffix.strip_suffix(run_suffix) is some(digits) { return first_head(counts, digits, run) }
  head = try first_head(run, try run_suffix.strip_suffix(suffix), counts)
  count_in_key(counted_key(head, run_suffix), suffix)
}

// The lowest of the heads that's one of the wholes once the digits are written after it.
fn first_head(heads: Span, digits: Str, wholes: Span) -> Natural? {
  if digits.is_empty() { return heads.overlap(wholes)?.low }
  tail = try digits.parse_digits(10)
  scale = try Int(10).checked_pow(digits.size)

  // No number is written with a 0 in front.
  low = max((wholes.low - tail).ceil_div(scale), 1)
  heads.overlap(try Span.of(low, (wholes.high - tail).floor_div(scale)))?.low
}
