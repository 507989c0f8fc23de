// Follows a grammar's rules as the writer does, but with whole spans of numbers at once, and keeps
// track of the amounts that those numbers are part of.
import ./amount { Amount, Natural }
import ./grammar { Form, Rule }
import ./patterns { Role }
import ./spans { Block, Span, Unit }

// Where a number stands in an amount, such as in the lakhs of one that has a rupee more.
data Position { base: Amount, weight: Unit }

fn Position.amount(self, number: Natural) -> Amount { @base + number * @weight }

// Some numbers that have to be worded, and where in an amount they stand.
pub type Demand { pub readonly numbers: Span, position: Position }

pub fn Demand.for_every_amount() -> Demand {
  Demand { numbers: Span.from(0), position: Position { base: 0, weight: 1 } }
}

pub fn Demand.amount(self, number: Natural) -> Amount { @position.amount(number) }

pub fn Demand.lowest(self) -> Amount { @amount(@numbers.low) }

// Whether each number's amount is no larger here than in the other. Both rise in even steps, so the
// two ends decide it.
pub fn Demand.is_never_above(self, other: Demand) -> Bool {
  require @numbers == other.numbers

  @lowest() <= other.lowest() and @amount(@numbers.high) <= other.amount(@numbers.high)
}

// How a form's rules divide these numbers among them. Any that have no rule are left out.
pub fn Demand.uses_in(self, form: Form) -> List<(read Rule, Use)> {
  irregular = form.rules.filter(rule => rule.is_irregular()).map(rule => rule.numbers)
  regular = @numbers.without(irregular)
  var found = List<(read Rule, Use)>()
  for rule in form.rules {
    blocks = if rule.is_irregular() {
      rule.blocks(@numbers)
    } else {
      regular.flat_map(span => rule.blocks(span))
    }

    for block in blocks {
      found.push((rule, Use { block, unit: rule.unit, position: @position }))
    }
  }

  found
}

// Some numbers that a rule words, and where in an amount it does so.
pub type Use { pub readonly block: Block, unit: Unit, position: Position }

fn Use.number(self, count: Natural, rest: Natural) -> Natural { count * @unit + rest }

// The amount that has this count and rest at the rule's position.
pub fn Use.amount(self, count: Natural, rest: Natural) -> Amount {
  @position.amount(@number(count, rest))
}

// The lowest or the highest of a use's numbers, and the amount that has it.
pub data End { number: Natural, amount: Amount }

pub fn Use.ends(self) -> List<End> {
  [(@block.counts.low, @block.rests.low), (@block.counts.high, @block.rests.high)].map(
    ((count, rest)) => End { number: @number(count, rest), amount: @amount(count, rest) }
  )
}

// The counts with the lowest rest, or the rests with the lowest count.
pub fn Use.demand(self, role: Role) -> Demand {
  weight = @position.weight
  match role {
    :count => Demand {
      numbers: @block.counts,
      position: Position { base: @amount(0, @block.rests.low), weight: weight * @unit },
    }
    :rest => Demand {
      numbers: @block.rests,
      position: Position { base: @amount(@block.counts.low, 0), weight },
    }
  }
}
