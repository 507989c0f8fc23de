// One language: its words, its irregular forms and its ordering rules. README.md describes the file
// that this is read from.
import ./amount { Natural }
import ./patterns { FormId, Pattern, says, says_nothing_twice }
import ./spans { Block, Span, Unit, is_in_block }
import ./vocabulary { Vocabulary }

// Words each of its numbers as `count * unit + rest`. Its patterns say whatever varies, once.
pub data Rule { numbers: Span, unit: Unit, without_rest: Pattern, with_rest: Pattern }
  where says_nothing_twice(without_rest)
    and says_nothing_twice(with_rest)
    and (unit == 1 or says(with_rest, :rest))
    and (numbers.low / unit == numbers.high / unit
      or (says(without_rest, :count) and (unit == 1 or says(with_rest, :count))))

// A rule for a single number is an irregular form.
pub fn Rule.is_irregular(self) -> Bool { @numbers.low == @numbers.high }

pub fn Rule.pattern_for(self, rest: Natural) -> read Pattern {
  if rest == 0 { @without_rest } else { @with_rest }
}

// Whether each slot gets a smaller number, or else a form that's above this rule's own.
fn Rule.makes_progress(self, own: FormId) -> Bool {
  if @unit > 1 { return @unit <= @numbers.low }
  not @without_rest.any(piece => piece is :slot(_, form) and form >= own)
}

// The counts and rests of the numbers in `wanted` that this rule can word.
pub fn Rule.blocks(self, wanted: Span) -> List<Block> {
  claim every block in result {
    block.is_part_of(@numbers, @unit) and block.is_part_of(wanted, @unit)
  }

  claim every number: Natural {
    if wanted.has(number) and @numbers.has(number) {
      any block in result { is_in_block(block, number / @unit, number % @unit) }
    }
  }

  numbers = @numbers.overlap(wanted) else return []
  numbers.blocks(@unit)
}

// One way to word numbers. A language may have several, such as one for a number that stands alone
// and another for one that comes before "lakh".
pub data Form {
  name: Text,
  rules: List<Rule>,
  also_rules: List<Rule>,  // these are read but never printed, and may overlap any others
}

pub spec fn Form.all_rules(self) -> [Rule] { @rules + @also_rules }

// Reading goes through both lists by position, since joining them would copy every rule.
pub fn Form.rule_at(self, at: Size) -> read Rule {
  claim result == @all_rules()[at]

  if at < @rules.size { @rules[at] } else { @also_rules[at - @rules.size] }
}

// An irregular form comes before a regular rule, wherever it's written.
pub fn Form.rule_for(self, number: Natural) -> read Rule? {
  claim (result is not none)
    == any rule in @rules { rule.numbers.low <= number <= rule.numbers.high }
  claim if result is some(chosen) {
    @rules.has(chosen) and chosen.numbers.low <= number <= chosen.numbers.high
  }

  claim if any rule in @rules { rule.numbers.low == number and rule.numbers.high == number } {
    result is some(chosen) and chosen.numbers.low == chosen.numbers.high
  }

  @rules.first_where(rule => rule.numbers == Span.only(number))
    else @rules.first_where(rule => rule.numbers.has(number))
}

// This condition is why writing and reading come to an end.
pub type Forms = List<Form>
  where every id in 0..it.size {
    it[id].rules.all(rule => rule.makes_progress(id))
      and it[id].also_rules.all(rule => rule.makes_progress(id))
  }

// The unit of `amounts` is the rupee, so its count is the rupees and its rest is the paise.
pub data Grammar { words: Vocabulary, amounts: Form, forms: Forms }
