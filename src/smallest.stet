// Finds the smallest amount whose wording calls for each word and rule. It does so even if that
// wording lacks something else.
import ./amount { Amount, Natural }
import ./coverage { Gap }
import ./needs { Needs }
import ./patterns { count_in_key, counted_key }
import ./spans { Span }

// One for each of the grammar's words that any amount calls for, and one for each of its gaps.
pub fn for_words_and_gaps(needs: Needs) -> List<Amount> {
  for_words = needs.grammar.words.printed_keys().filter_map(key => for_word(needs, key))
  for_gaps = coverage.gaps(needs).map(gap => {
    for_gap(needs, gap) else panic("each gap was found among these same needs")
  })

  for_words + for_gaps
}

fn for_gap(needs: Needs, gap: Gap) -> Amount? {
  match gap {
    :word(key) => for_word(needs, key)
    :counted_words(run, suffix) => for_run(needs, run, suffix)
    :rule(form, numbers) =>
      (try needs.forms.get(form)).numbers.smallest(span => span.overlap(numbers)?.low)
  }
}

// A pattern may call for "20" by that name, as # with 20, or as #0 with 2.
fn for_word(needs: Needs, key: Str) -> Amount? {
  var totals = needs.counted_words.filter_map((suffix, demands) => {
    count = try count_in_key(key, suffix)
    demands.smallest(counts => if counts.has(count) { count } else { none })
  })

  if needs.words.get(key) is some(total) { totals.push(total) }
  totals.min()
}

// A run may have billions of words, so they can't be looked up one by one.
fn for_run(needs: Needs, run: Span, run_suffix: Str) -> Amount? {
  named = needs.words.filter_map((key, total) => {
    if run.has(try count_in_key(key, run_suffix)) { total } else { none }
  })

  counted = needs.counted_words.filter_map((suffix, demands) => {
    demands.smallest(counts => first_count_in_run(counts, suffix, run, run_suffix))
  })

  (named + counted).min()
}

// The lowest of the counts whose key is also one of the run's. Two suffixes only share keys if one
// is the other with digits before it.
fn first_count_in_run(counts: Span, suffix: Str, run: Span, run_suffix: Str) -> Natural? {
  if suffix.strip_suffix(run_suffix) is some(digits) { return first_head(counts, digits, run) }
  head = try first_head(run, try run_suffix.strip_suffix(suffix), counts)
  count_in_key(counted_key(head, run_suffix), suffix)
}

// The lowest of the heads that's one of the wholes once the digits are written after it.
fn first_head(heads: Span, digits: Str, wholes: Span) -> Natural? {
  if digits.is_empty() { return heads.overlap(wholes)?.low }
  tail = try digits.parse_digits(10)
  scale = try Int(10).checked_pow(digits.size)

  // No number is written with a 0 in front.
  low = max((wholes.low - tail).ceil_div(scale), 1)
  heads.overlap(try Span.of(low, (wholes.high - tail).floor_div(scale)))?.low
}
