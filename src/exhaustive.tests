// Compares the program with a model that lists every wording of every amount in a small grammar.
import ./amount { Amount }
import ./audit
import ./boundaries
import ./coverage
import ./grammar { Grammar }
import ./grammar_file
import ./needs { Needs }
import ./patterns
import ./reader { read_back }
import ./release { Withheld, release }
import ./reports
import ./sketches { Need, Sketch, Step, max_paise, max_rupees }

const plain_letters = ["a", "b", "c"]

// To Unicode, these two marks are the same in either order.
const nukta = "\u{93c}"
const virama = "\u{94d}"

// The amounts that each wording can mean.
type Meanings = Map<Text, List<Amount>>

fn bare(phrase: Str) -> Text {
  var text = phrase.replace(" ", "").replace("-", "").replace(",", "")
  while text.contains(virama + nukta) { text = text.replace(virama + nukta, nukta + virama) }
  text
}

fn every_amount() -> List<Amount> {
  var amounts = List<Amount>()
  for rupees in 0..=max_rupees {
    for paise in 0..=max_paise { amounts.push(rupees * 100 + paise) }
  }

  amounts
}

fn meanings_in(sketch: Sketch) -> Meanings {
  var meanings: Meanings = Map()
  for total in every_amount() {
    for phrase in sketch.phrases(:understood, total / 100, total % 100) {
      meanings.get_or_insert(bare(phrase), []).push_unique(total)
    }
  }

  meanings
}

fn check_reading(language: Grammar, meanings: Meanings, phrase: Str) {
  reading = read_back(language, phrase)
  match meanings.get(bare(phrase)) {
    none => expect reading == :no_amount
    some([only]) => expect reading == :exactly(only)
    some(amounts) =>
      expect reading is :ambiguous(a, b) and a < b and amounts.has(a) and amounts.has(b)
  }
}

fn check_reader(sketch: Sketch) {
  language = grammar_file.parse(sketch.source())
  meanings = meanings_in(sketch)
  for phrase, _ in meanings {
    // The near misses often mean nothing, or something else.
    for text in [phrase, "{phrase}a", "{phrase.first_bytes(phrase.size - 1)}"] {
      check_reading(language, meanings, text)
    }
  }
}

type Outcome = released | ambiguous | incomplete

fn check_release(sketch: Sketch) -> List<Outcome> {
  language = grammar_file.parse(sketch.source())
  meanings = meanings_in(sketch)
  gaps = coverage.gaps(Needs.of(language))
  every_amount().map(total => {
    [phrase] = sketch.phrases(:written, total / 100, total % 100) else {
      expect release(language, total) fails reason and is_listed(reason, gaps)
      return Outcome.incomplete
    }

    amounts = meanings.get(bare(phrase)) else panic("what's written is understood")
    if amounts == [total] {
      expect release(language, total).phrase == phrase
      Outcome.released
    } else {
      expect release(language, total) fails :ambiguous(other)
        and other != total
        and amounts.has(other)
      Outcome.ambiguous
    }
  })
}

fn is_listed(reason: Withheld, gaps: [coverage.Gap]) -> Bool {
  match reason {
    :missing_word(key) => gaps.has(:word(key))
    :missing_rule(form, number) =>
      gaps.any(gap => gap is :rule(name, numbers) and name == form and numbers.has(number))
    :ambiguous(_) | :misread(_) | :unreadable => false
  }
}

test "the reader finds the meanings that the model lists, and no others" (seed: u64) {
  check_reader(Sketch(seed, plain_letters))
}

test "an amount is released just when its phrase is complete and has one meaning" (seed: u64) {
  _ = check_release(Sketch(seed, plain_letters))
}

test "reading and releasing agree with the model when one word's marks mingle with the next's" {
  set_time_limit(120s)
  sketch = Sketch(u64(each(0..40)), ["ज", "य", nukta, virama])
  check_reader(sketch)
  _ = check_release(sketch)
}

test "reading and releasing agree with the model when there are also lines" (seed: u64) {
  set_time_limit(120s)
  sketch = Sketch.with_also_lines(seed, plain_letters)
  check_reader(sketch)
  _ = check_release(sketch)
}

test "a shortened phrase is released just when it and the usual one mean the amount alone" {
  set_time_limit(120s)
  var released = 0, withheld = 0
  for seed in 0..300 {
    sketch = Sketch.with_also_lines(u64(seed), plain_letters)
    language = grammar_file.parse(sketch.source())
    meanings = meanings_in(sketch)
    keys = language.words.printed_keys().first_items(1 + seed % 6)
    silent = sketch.with_silent_words(keys)
    for total in every_amount() {
      [usual] = sketch.phrases(:written, total / 100, total % 100) else {
        expect release(language, total, keys) fails :missing_word(_) | :missing_rule(_, _)
        continue
      }

      shortened = silent.phrases(:written, total / 100, total % 100)[0]
      if [usual, shortened].all(phrase => meanings.get(bare(phrase)) == [total]) {
        expect release(language, total, keys).phrase.replace(" ", "") == shortened.replace(" ", "")
        released += Int(shortened != usual)
      } else {
        expect release(language, total, keys) fails :ambiguous(_) | :misread(_) | :unreadable
        withheld += Int(meanings.get(bare(usual)) == [total])
      }
    }
  }

  // These count just the phrases to which leaving out made a difference.
  expect released >= 100 and withheld >= 100
}

test "audit passes a line just when the model gives its words that amount alone" {
  set_time_limit(120s)
  sketch = Sketch.with_also_lines(u64(each(0..20)), plain_letters)
  language = grammar_file.parse(sketch.source())
  for phrase, amounts in meanings_in(sketch) {
    for total in [amounts[0], amounts[0] + 1] {
      finding = audit.examine(language, "{amount.figures(total)}\t{phrase}")
      match amounts {
        [only] if only == total => expect finding is none
        [only] => expect finding == :differs(total, only)
        else =>
          expect finding is some(:ambiguous(a, b)) and a < b and amounts.has(a) and amounts.has(b)
      }
    }
  }
}

test "also lines change no phrase and fill no gap, though they may have one withheld" (seed: u64) {
  plain = grammar_file.parse(Sketch(seed, plain_letters).source())
  wider = grammar_file.parse(Sketch.with_also_lines(seed, plain_letters).source())
  for total in every_amount() {
    before = release(plain, total) catch e {
      expect release(wider, total) fails reason
        and if e is :ambiguous(_) { reason is :ambiguous(_) } else { reason == e }
      continue
    }

    after = release(wider, total) catch :ambiguous(_) { continue }
    expect after.phrase == before.phrase
  }
}

test "also lines add no gaps, and no amounts to try" (seed: u64) {
  plain = grammar_file.parse(Sketch(seed, plain_letters).source())
  wider = grammar_file.parse(Sketch.with_also_lines(seed, plain_letters).source())
  expect coverage.gaps(Needs.of(wider)) == coverage.gaps(Needs.of(plain))
  expect boundaries.landmarks(Needs.of(wider)) == boundaries.landmarks(Needs.of(plain))
  expect boundaries.samples(Needs.of(wider)) == boundaries.samples(Needs.of(plain))
}

fn steps_for(sketch: Sketch, amounts: [Amount]) -> List<Step> {
  amounts.flat_map(total => sketch.steps(total / 100, total % 100))
}

test "the boundaries reach the lowest and the highest number that each rule words" (seed: u64) {
  sketch = Sketch(seed, plain_letters)
  reached =
    steps_for(sketch, boundaries.grouping_boundaries(Needs.of(grammar_file.parse(sketch.source()))))
  for _, steps in steps_for(sketch, every_amount()).group_by(step => (step.form, step.numbers)) {
    by_number = steps.sorted_by(step => step.number)
    expect reached.has(by_number[0]) and reached.has(by_number[by_number.size - 1])
  }
}

// The steps that agree in all of this use the same pattern, with the same count.
fn kind_of(step: Step) -> (Int, (Int, Int), Int, Bool) {
  (step.form, step.numbers, step.number / step.unit, step.number % step.unit == 0)
}

test "the samples reach each pattern with each count that any amount gives it" (seed: u64) {
  sketch = Sketch(seed, plain_letters)
  samples = boundaries.samples(Needs.of(grammar_file.parse(sketch.source())))
  reached = Set.of(steps_for(sketch, samples).map(kind_of))
  for step in steps_for(sketch, every_amount()) { expect reached.has(kind_of(step)) }
}

// The smallest amount that calls for each thing. One past the limits is the first to have no rule.
fn first_needs(sketch: Sketch) -> Map<Need, Amount> {
  var first = Map<Need, Amount>()
  for rupees in 0..=max_rupees + 1 {
    for paise in 0..=max_paise + 1 {
      for need in sketch.needs(rupees, paise) {
        if not first.has(need) { first[need] = rupees * 100 + paise }
      }
    }
  }

  first
}

fn is_in_gap(need: Need, gap: coverage.Gap) -> Bool {
  match gap {
    :word(key) => need == :word(key)
    :counted_words(counts, suffix) => any count in counts.low..=counts.high {
      need == :word("{count}{suffix}")
    }
    :rule(form, numbers) => need is :number(name, number) and name == form and numbers.has(number)
  }
}

// The smallest amount for each of the grammar's words that's ever used, and for each of its gaps.
fn amounts_to_try(sketch: Sketch, language: Grammar) -> List<Amount> {
  first = first_needs(sketch)
  for_words = language.words.printed_keys().filter_map(key => some(try first.get(:word(key))))
  for_gaps = coverage.gaps(Needs.of(language)).map(gap => {
    lacking = first.filter_map((need, total) => if is_in_gap(need, gap) { total } else { none })
    lacking.min() else panic("some amount lacks what's listed as missing")
  })

  for_words + for_gaps
}

test "compare tries the boundaries and the smallest amount for each word and gap" (seed: u64) {
  sketch = Sketch(seed, plain_letters)
  language = grammar_file.parse(sketch.source())
  wanted = boundaries.grouping_boundaries(Needs.of(language)) + amounts_to_try(sketch, language)

  // No sketch is English, so each amount that's tried is a finding.
  tried = reports.compare(language).findings.map(finding => amount.from_figures(finding.lines()[0]))
  expect tried == Set.of(wanted).keys().sorted()
}

test "check tries the smallest amount for each word and gap, once and in order" (seed: u64) {
  sketch = Sketch(seed, plain_letters)
  language = grammar_file.parse(sketch.source())
  tried = boundaries.samples(Needs.of(language))
  expect tried == Set.of(tried + amounts_to_try(sketch, language)).keys().sorted()
}

test "check tries each round sum with every number of paise, whatever the grammar" (seed: u64) {
  tried = boundaries.samples(Needs.of(grammar_file.parse(Sketch(seed, plain_letters).source())))
  for rupees in [100, 1_000, 100_000, 10_000_000] {
    for paise in 1..=99 {
      expect tried.count(total => total == rupees * 100 + paise) == 1
    }
  }
}

test "each kind of also line often gives a sketch wordings that it wouldn't otherwise read" {
  set_time_limit(120s)
  var words = 0, patterns_read = 0, rules = 0
  for seed in 0..20 {
    sketch = Sketch.with_also_lines(u64(seed), plain_letters)
    plain = grammar_file.parse(Sketch(u64(seed), plain_letters).source())
    wider = grammar_file.parse(sketch.source())
    meanings = meanings_in(sketch)
    words += Int(misses_any(Grammar { ..wider, words: plain.words }, meanings))
    patterns_read += Int(misses_any(Grammar { ..wider, amounts: plain.amounts }, meanings))
    rules += Int(misses_any(Grammar { ..wider, forms: plain.forms }, meanings))
  }

  expect words >= 5 and patterns_read >= 5 and rules >= 5
}

fn misses_any(language: Grammar, meanings: Meanings) -> Bool {
  meanings.any((phrase, _) => read_back(language, phrase) == :no_amount)
}

test "the sketches have every kind of rule, and often reach each outcome" {
  drawn = List.filled_by(20, seed => Sketch(u64(seed), plain_letters))
  sources = drawn.map(sketch => sketch.source())
  for mark in ["+", "#0", "#.x", `{count:stem}`] {
    expect sources.count(source => source.contains(mark)) >= 5
  }

  rules = sources.flat_map(source => grammar_file.parse(source).forms.flat_map(form => form.rules))
  expect rules.any(rule => rule.is_irregular() and rule.unit == 1)
  expect rules.any(rule => rule.is_irregular() and rule.unit > 1)
  expect rules.any(rule => not rule.is_irregular() and not patterns.says(rule.without_rest, :count))

  outcomes = drawn.flat_map(sketch => check_release(sketch))
  for kind in Outcome.all {
    expect outcomes.count(each => each == kind) >= outcomes.size / 10
  }
}
