// Chooses the amounts that the reports try, which are those whose wording is likeliest to go wrong.
// `compare` tries the `landmarks`, and `check` tries the `samples`, which include them.
import ./amount { Amount, max_amount, paise_per_rupee }
import ./needs { Needs, Uses }
import ./smallest

// Each power of ten in rupees and each number at which one of the grammar's rules starts or stops,
// with the amounts that are a paisa and a rupee to either side. A rule may not be for rupees at
// all, so there's also an amount for the lowest and the highest number that it words. They're in
// order.
pub fn grouping_boundaries(needs: Needs) -> List<Amount> {
  var edges: List<i128> = [0], power = i128(1)
  while power <= max_amount {
    edges.push(power)
    power *= 10
  }

  for form in needs.grammar.forms {
    for rule in form.rules {
      edges.extend([i128(rule.numbers.low), i128(rule.numbers.high) + 1])
    }
  }

  var candidates: List<i128> = [max_amount]
  for rupees in edges {
    for offset in [-paise_per_rupee, -1, 0, 1, paise_per_rupee] {
      candidates.push(rupees * paise_per_rupee + offset)
    }
  }

  for uses in needs.uses_by_rule() {
    candidates.extend(amounts_at_ends(uses).map(total => i128(total)))
  }

  amounts_among(candidates)
}

// The smallest amount that these uses give the rule's lowest number, and the same for its highest.
fn amounts_at_ends(uses: Uses) -> List<Amount> {
  ends = uses.flat_map(use => use.ends())
  lowest = ends.sorted_by(end => (end.number, end.amount))[0]
  highest = ends.sorted_by(end => (-end.number, end.amount))[0]
  [lowest.amount, highest.amount]
}

// The grouping boundaries, and the smallest amount that calls for each word, or for each word or
// rule that's missing. They're in order.
pub fn landmarks(needs: Needs) -> List<Amount> {
  amounts = grouping_boundaries(needs) + smallest.for_words_and_gaps(needs)
  amounts_among(amounts.map(total => i128(total)))
}

// An Indian group has two digits, so this many counts show all that a rule does with one.
const counts_per_rule = 100

// After these, paise may be taken for more rupees, as in "One Hundred Twenty Five Paise".
const round_sums = [100, 1_000, 100_000, 10_000_000]

// The landmarks, every amount below two rupees, the round sums with every number of paise, and
// amounts that use each rule's first counts. They're in order.
pub fn samples(needs: Needs) -> List<Amount> {
  var candidates = landmarks(needs).map(total => i128(total))
  for paise in 0..2 * paise_per_rupee { candidates.push(paise) }
  for rupees in round_sums {
    for paise in 1..paise_per_rupee { candidates.push(rupees * paise_per_rupee + paise) }
  }

  for uses in needs.uses_by_rule() {
    for total in first_counts(uses) { candidates.push(total) }
  }

  amounts_among(candidates)
}

// The smallest amount for each of a rule's first counts, both with a rest and without one.
fn first_counts(uses: Uses) -> List<Amount> {
  first = uses.map(use => use.block.counts.low).sorted()[0]
  var smallest = Map<(Int, Bool), Amount>()
  for use in uses {
    rest = use.block.rests.low
    for count in use.block.counts.low..=use.block.counts.high {
      if count - first >= counts_per_rule { break }
      total = use.amount(count, rest)
      edit known = smallest.get_or_insert((count, rest == 0), total)
      known = min(known, total)
    }
  }

  smallest.values()
}

// Some candidates are below zero or past the largest amount.
fn amounts_among(candidates: [i128]) -> List<Amount> {
  var amounts = candidates.filter_map(paise => Amount.of(paise)).sorted()
  amounts.dedup()
  amounts
}
