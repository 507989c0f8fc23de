// One language: its words, its irregular forms and its ordering rules. README.md describes the file
// that this is read from.
import ./amount { Natural }
import ./patterns { Pattern }
import ./spans { Block, Span, Unit }
import ./vocabulary { Vocabulary }

// Words each of its numbers as `count * unit + rest`.
pub data Rule { numbers: Span, unit: Unit, without_rest: Pattern, with_rest: Pattern }

// A rule for a single number is an irregular form.
pub fn Rule.is_irregular(self) -> Bool { @numbers.low == @numbers.high }

pub fn Rule.pattern_for(self, rest: Natural) -> read Pattern {
  if rest == 0 { @without_rest } else { @with_rest }
}

// The counts and rests of the numbers in `wanted` that this rule can word.
pub fn Rule.blocks(self, wanted: Span) -> List<Block> {
  numbers = @numbers.overlap(wanted) else return []
  numbers.blocks(@unit)
}

// One way to word numbers. A language may have several, such as one for a number that stands alone
// and another for one that comes before "lakh".
pub data Form { name: Text, rules: List<Rule> = [] }

// An irregular form comes before a regular rule, wherever it's written.
pub fn Form.rule_for(self, number: Natural) -> read Rule? {
  @rules.first_where(rule => rule.numbers == Span.only(number))
    else @rules.first_where(rule => rule.numbers.has(number))
}

// The unit of `amounts` is the rupee, so its count is the rupees and its rest is the paise.
pub data Grammar { words: Vocabulary, amounts: Form, forms: List<Form> }
