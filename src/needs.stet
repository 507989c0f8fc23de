// Follows a grammar's rules for every amount at once, and notes the words and numbers that they
// call for. coverage.stet, smallest.stet and boundaries.stet all work from this one record.
import ./amount { Amount, Natural }
import ./grammar { Form, Grammar, Rule }
import ./patterns { FormId }
import ./spans { Span }
import ./uses { Demand, Use }

// All that the amounts ask of a grammar, whether or not it's there.
pub data Needs {
  grammar: read Grammar,
  words: Map<Text, Amount> = Map(),           // the smallest amount that names each key
  counted_words: Map<Text, Demands> = Map(),  // the counts for each suffix
  forms: Map<Text, FormNeeds> = Map(),        // by the form's name
}

pub data FormNeeds {
  form: read Form,
  numbers: Demands = Demands {},

  // These are by the rule's numbers. Each span that's asked of the form adds its uses once, at the
  // first place where the walk meets it.
  uses: Map<Span, List<Use>> = Map(),
}

// Numbers that a form has been asked for already, at some other place in an amount.
type Repeat = (FormId, Demand)

fn starts_lower(a: Repeat, b: Repeat) -> Bool { a.1.lowest() < b.1.lowest() }

// New numbers are followed at once, in the order of the file, which gives `check` the order of its
// gaps. A repeat adds no need, though it may give one a smaller amount. Repeats wait, and the
// smallest go first, since otherwise each of exponentially many could be better than the last.
pub fn Needs.of(grammar: Grammar) -> Needs {
  var needs = Needs { grammar }, repeats = Heap<Repeat>()
  needs.follow_form(grammar.amounts, Demand.for_every_amount(), edit repeats)
  while repeats.pop(starts_lower) is some((id, demand)) {
    needs.follow_form(grammar.forms[id], demand, edit repeats)
  }

  needs
}

fn Needs.is_new(self, form: Form, demand: Demand) -> Bool {
  known = @forms.get(form.name) else return true
  not known.numbers.by_numbers.has(demand.numbers)
}

fn Needs.follow_form(edit self, form: Form, demand: Demand, edit repeats: Heap<Repeat>) {
  from form

  is_new = @is_new(form, demand)
  edit known = @forms.get_or_insert(form.name, FormNeeds { form })
  if not known.numbers.add(demand) { return }

  found = demand.uses_in(form)
  if is_new {
    for (rule, use) in found { known.uses.get_or_insert(rule.numbers, []).push(use) }
  }

  for (rule, use) in found { @follow_use(rule, use, edit repeats) }
}

fn Needs.follow_use(edit self, rule: Rule, use: Use, edit repeats: Heap<Repeat>) {
  counts = use.demand(:count)
  for piece in rule.pattern_for(use.block.rests.low) {
    match piece {
      :separator(_) => {}
      :word(key) => {
        edit known = @words.get_or_insert(key, counts.lowest())
        known = min(known, counts.lowest())
      }
      :counted_word(suffix) => _ = @counted_words.get_or_insert(suffix, Demands {}).add(counts)
      :slot(role, id) => {
        form = @grammar.forms[id]
        demand = use.demand(role)
        if @is_new(form, demand) {
          @follow_form(form, demand, edit repeats)
        } else {
          repeats.push((id, demand), starts_lower)
        }
      }
    }
  }
}

// The uses of one rule, which between them have every number that it words.
pub type Uses = List<Use> where it.size > 0

// This leaves out any rule that no amount uses.
pub fn Needs.uses_by_rule(self) -> List<Uses> {
  var found = List<Uses>()
  for _, wanted in @forms {
    for _, uses in wanted.uses { found.push(uses) }
  }

  found
}

// The same numbers may stand in several places, and which gives the smaller amount can depend on
// the number. So each place is kept, unless an earlier one is as good for all of them.
pub type Demands { by_numbers: Map<Span, List<Demand>> = Map() }

// Returns whether it was kept.
fn Demands.add(edit self, demand: Demand) -> Bool {
  edit kept = @by_numbers.get_or_insert(demand.numbers, [])
  if kept.any(earlier => earlier.is_never_above(demand)) { return false }
  kept.push(demand)
  true
}

// The runs of these numbers that aren't among those present, in order.
pub fn Demands.unmet(self, present: [Span]) -> List<Span> {
  spans.merged(@by_numbers.keys()).flat_map(span => span.without(present))
}

// The smallest amount, given a way to pick the lowest number that matters from a span.
pub fn Demands.smallest(self, pick: fn(Span) -> Natural?) -> Amount? {
  @by_numbers
    .filter_map((numbers, kept) => {
      number = try pick(numbers)
      kept.map(demand => demand.amount(number)).min()
    })
    .min()
}
