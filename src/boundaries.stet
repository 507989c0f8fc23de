// The amounts at which wording is likeliest to go wrong.
import ./amount { Amount, max_amount, paise_per_rupee }
import ./grammar { Grammar }

// Each power of ten in rupees and each number at which one of the grammar's rules starts or stops,
// with the amounts that are a paisa and a rupee to either side. They're in order.
pub fn grouping_boundaries(grammar: Grammar) -> List<Amount> {
  var edges: List<i128> = [0], power = i128(1)
  while power <= max_amount {
    edges.push(power)
    power *= 10
  }

  for form in grammar.forms {
    for rule in form.rules {
      edges.extend([i128(rule.numbers.low), i128(rule.numbers.high) + 1])
    }
  }

  var candidates: List<i128> = [max_amount]
  for rupees in edges {
    for offset in [-paise_per_rupee, -1, 0, 1, paise_per_rupee] {
      candidates.push(rupees * paise_per_rupee + offset)
    }
  }

  amounts_among(candidates)
}

// An Indian group has two digits, so this many counts show all that a rule does with one.
const counts_per_rule = 100

// The grouping boundaries, every amount below two rupees, and the first multiples of each rule's
// unit with the rupee after each. They're in order.
pub fn samples(grammar: Grammar) -> List<Amount> {
  var candidates = grouping_boundaries(grammar).map(total => i128(total))
  for paise in 0..2 * paise_per_rupee { candidates.push(paise) }

  for form in grammar.forms {
    for rule in form.rules {
      first = i128(rule.numbers.low / rule.unit)
      for step in 0..counts_per_rule {
        rupees = (first + step) * rule.unit
        if rupees > rule.numbers.high { break }
        candidates.extend([rupees * paise_per_rupee, (rupees + 1) * paise_per_rupee])
      }
    }
  }

  amounts_among(candidates)
}

// Some candidates are below zero or past the largest amount.
fn amounts_among(candidates: [i128]) -> List<Amount> {
  var amounts = candidates.filter_map(paise => Amount.of(paise)).sorted()
  amounts.dedup()
  amounts
}
