// Reads a phrase back from its text alone, trying every way that the grammar's rules could fit it.
//
// An irregular form doesn't cancel the regular reading. Someone who says "a dozen" still
// understands "twelve", so no other number may be worded that way. The same goes for also lines.
part proofs/reader

import ./amount { Amount, Natural }
import ./direction
import ./grammar { Form, Grammar, Rule }
import ./letters { letters_of }
import ./patterns { FormId, Piece, has_role }
import ./spans { Block, Span, Unit, is_in_block }
import ./vocabulary { Place, Spelling }

pub type Reading =
  | direction_mark  // its words could be displayed as another amount, so they aren't read
  | no_amount
  | exactly(Amount)
  | ambiguous(Amount, Amount)  // two of its amounts, of which there may be more

// Whether some choice among the grammar's rules words this amount with these letters.
spec fn can_mean(grammar: Grammar, letters: Str, amount: Amount) -> Bool {
  Search { grammar, letters }.form_fits(grammar.amounts, amount, :at(0), :at(letters.size))
}

spec fn is_sole_meaning(grammar: Grammar, letters: Str, amount: Amount) -> Bool {
  can_mean(grammar, letters, amount)
    and every other: Amount { other == amount or not can_mean(grammar, letters, other) }
}

// A phrase means what its letters do, unless it has a direction mark.
pub spec fn means_only(grammar: Grammar, phrase: Str, amount: Amount) -> Bool {
  not direction.has_mark(phrase) and is_sole_meaning(grammar, letters_of(phrase), amount)
}

// No meaning is missed, and none is made up.
pub spec fn is_true_reading(reading: Reading, grammar: Grammar, letters: Str) -> Bool {
  match reading {
    :direction_mark => false
    :no_amount => every amount: Amount { not can_mean(grammar, letters, amount) }
    :exactly(amount) => is_sole_meaning(grammar, letters, amount)
    :ambiguous(a, b) => a < b and can_mean(grammar, letters, a) and can_mean(grammar, letters, b)
  }
}

pub fn read_back(grammar: Grammar, phrase: Str) -> Reading uses nothing {
  claim (result is :direction_mark) == direction.has_mark(phrase)
  claim result is :direction_mark or is_true_reading(result, grammar, letters_of(phrase))

  if direction.has_mark(phrase) { return :direction_mark }
  read_letters(grammar, letters_of(phrase))
}

fn read_letters(grammar: Grammar, letters: Str) -> Reading {
  claim is_true_reading(result, grammar, letters)

  var memo: Memo = Map()
  (start, end) = (Place.at(0), Place.at(letters.size))
  matches = Search { grammar, letters }.match_form(edit memo, grammar.amounts, Span.from(0), start)
  amounts = values_at(matches, end)
  prove every amount: Amount {
    if can_mean(grammar, letters, amount) { amounts.has(amount) or amounts.size > 1 }
  }

  match amounts {
    [] => :no_amount
    [only] => :exactly(only)
    [first, second, ..] => :ambiguous(first, second)
  }
}

data Search { grammar: read Grammar, letters: Str }

// Whether the letters from `start` to `end` word this number, by any of the form's rules for it.
spec fn Search.form_fits(self, form: Form, number: Natural, start: Place, end: Place) -> Bool {
  any rule in form.all_rules() {
    rule.numbers.has(number) and @rule_fits(rule, number, start, end)
  }
}

spec fn Search.rule_fits(self, rule: Rule, number: Natural, start: Place, end: Place) -> Bool {
  @fits(rule.pattern_for(number % rule.unit), number / rule.unit, number % rule.unit, start, end)
}

// Whether they're each of the pattern's pieces in turn.
spec fn Search.fits(
  self,
  pattern: [Piece],
  count: Natural,
  rest: Natural,
  start: Place,
  end: Place,
) -> Bool {
  decreases (max(count, rest), patterns.level(pattern), pattern.size)

  piece = pattern.last() else return start == end
  number = number_in(piece, count, rest)
  any middle: Place {
    @fits(pattern[..pattern.size - 1], count, rest, start, middle)
      and @piece_fits(piece, number, middle, end)
  }
}

spec fn number_in(piece: Piece, count: Natural, rest: Natural) -> Natural {
  match piece.role() {
    none => 0
    some(:count) => count
    some(:rest) => rest
  }
}

spec fn Search.piece_fits(self, piece: Piece, number: Natural, start: Place, end: Place) -> Bool {
  decreases (number, if piece is :slot(_, form) { form + 1 } else { 0 }, 0)

  match piece {
    :separator(_) => start == end
    :word(key) => @key_fits(key, start, end)
    :counted_word(suffix) => @key_fits("{number}{suffix}", start, end)
    :slot(_, form) => form < @grammar.forms.size and any rule in @grammar.forms[form].all_rules() {
      rest = number % rule.unit
      rule.numbers.has(number)
        and @fits(rule.pattern_for(rest), number / rule.unit, rest, start, end)
    }
  }
}

// Whether they're any of the key's spellings.
spec fn Search.key_fits(self, key: Str, start: Place, end: Place) -> Bool {
  any spelling in @grammar.words.spellings {
    spelling.key == key and spelling.word.end_in(@letters, start) == end
  }
}

// The letters from some start up to `end` can mean `value`.
data Match { end: Place, value: Natural }

fn values_at(matches: [Match], end: Place) -> List<Natural> {
  proved require is_distinct(matches)
  claim every value in result { has_match(matches, end, value) }
  claim every found in matches {
    if found.end == end { result.has(found.value) }
  }

  claim if result.size > 1 { result[0] < result[1] }

  matches.filter(found => found.end == end).map(found => found.value).sorted()
}

// What each form has matched, by the numbers that were wanted and the start.
type Memo = Map<(FormId, Span, Place), List<Match>>

// A muddled grammar can give a phrase billions of meanings, so only two are kept for each end.
// That's enough only because a match is never dropped for its value later: each search is told
// which numbers it may find.
fn keep(edit matches: List<Match>, found: Match) {
  proved require is_distinct(matches)
  claim is_distinct(matches) and covers(matches, found.end, found.value)
  claim is_within(old matches, matches)
  claim every kept in matches { kept == found or (old matches).has(kept) }

  if matches.count(other => other.end == found.end) < 2 { matches.push_unique(found) }
}

// Keeps each of `more`, with `base + value * weight` in place of its value.
fn keep_all(edit matches: List<Match>, more: [Match], base: Natural, weight: Unit) {
  proved require is_distinct(matches)
  claim is_distinct(matches) and is_within(old matches, matches)
  claim every kept in matches {
    (old matches).has(kept) or comes_from(kept, more, base, weight)
  }

  claim every end: Place {
    every value: Natural {
      if covers(more, end, value) { covers(matches, end, base + value * weight) }
    }
  }

  for at, found in more {
    invariant every done in more[..at] { covers(matches, done.end, base + done.value * weight) }

    keep(edit matches, Match { end: found.end, value: base + found.value * weight })
  }
}

fn Search.match_form(self, edit memo: Memo, form: Form, wanted: Span, start: Place) -> List<Match> {
  proved require @is_right(memo)
  claim @is_right(memo) and is_distinct(result) and @answers_form(result, form, wanted, start)

  var matches = List<Match>()
  for at in 0..form.rules.size + form.also_rules.size {
    // Each match is a meaning, and the matches cover all that the rules so far can mean.
    invariant @is_right(memo)
      and is_distinct(matches)
      and @are_meanings(matches, form, wanted, start)
    invariant every done in form.all_rules()[..at] { @covers_rule(matches, done, wanted, start) }

    rule = form.rule_at(at)
    blocks = @blocks_to_try(edit memo, rule, wanted, start)
    for block_at, block in blocks {
      invariant @is_right(memo)
        and is_distinct(matches)
        and @are_meanings(matches, form, wanted, start)
      invariant every done in blocks[..block_at] { @covers_block(matches, rule, done, start) }

      keep_all(edit matches, @match_block(edit memo, rule, block, start), base: 0, weight: 1)
    }
  }

  matches
}

// Leaves out the blocks whose pattern can't begin here. Most can't, and it's several times quicker
// to find that out for all of a rule's counts at once than for each block's.
fn Search.blocks_to_try(
  self,
  edit memo: Memo,
  rule: Rule,
  wanted: Span,
  start: Place,
) -> List<Block> {
  proved require @is_right(memo)
  claim @is_right(memo) and @hold_every_match(result, rule, wanted, start)
  claim every block in result {
    block.is_part_of(rule.numbers, rule.unit) and block.is_part_of(wanted, rule.unit)
  }

  if rule.unit == 1 { return rule.blocks(wanted) }  // There's at most one.

  numbers = rule.numbers.overlap(wanted) else return []
  counts = Span { low: numbers.low / rule.unit, high: numbers.high / rule.unit }
  may_be_whole = @may_begin(edit memo, rule.without_rest, counts, start)
  may_have_rest = @may_begin(edit memo, rule.with_rest, counts, start)
  if not may_be_whole and not may_have_rest { return [] }
  rule.blocks(wanted)
    .filter(block => if block.rests.low == 0 { may_be_whole } else { may_have_rest })
}

// Whether the pieces before the pattern's rest fit, for any of the counts.
fn Search.may_begin(self, edit memo: Memo, pattern: [Piece], counts: Span, start: Place) -> Bool {
  proved require @is_right(memo)
  claim @is_right(memo) and (result or @has_every_end([], pattern, counts, start))

  var matches: List<Match> = [Match { end: start, value: 0 }]
  for at, piece in pattern {
    // Only the ends matter here, and not the values.
    invariant @is_right(memo) and @has_every_end(matches, pattern[..at], counts, start)

    if piece.role() == :rest { break }
    spec earlier = matches
    @advance(edit memo, edit matches, piece, counts, weight: 1)
    proof ends_carry_on(self, earlier, matches, pattern, at, counts, start)
    if matches.is_empty() {
      proof dead_end(self, pattern, at + 1, counts, start)
      return false
    }
  }

  true
}

fn Search.match_block(
  self,
  edit memo: Memo,
  rule: Rule,
  block: Block,
  start: Place,
) -> List<Match> {
  proved require @is_right(memo) and block.is_part_of(rule.numbers, rule.unit)
  claim @is_right(memo) and @covers_block(result, rule, block, start)
  claim every found in result { @is_block_match(rule, block, start, found.end, found.value) }

  pattern = rule.pattern_for(block.rests.low)

  // A pattern can only leave out the count if its rule has just one.
  implied = if patterns.says(pattern, :count) { 0 } else { block.counts.low * rule.unit }

  var matches: List<Match> = [Match { end: start, value: implied }]
  proof first_step(self, matches, pattern, rule.unit, block, start)
  for at, piece in pattern {
    // Each match is a way to read the pieces so far, and the matches cover every such way.
    invariant @answers_partly(matches, pattern, at, rule.unit, block, start)

    (wanted, weight) = if piece.role() == :rest {
      (block.rests, 1)
    } else {
      (block.counts, rule.unit)
    }

    spec earlier = matches
    @advance(edit memo, edit matches, piece, wanted, weight)
    proof next_step(self, earlier, matches, pattern, at, rule.unit, block, start, wanted, weight)
  }

  proof last_step(self, matches, rule, block, start)
  matches
}

// Carries each match on through a piece, and adds `weight` times the number that the piece says.
fn Search.advance(
  self,
  edit memo: Memo,
  edit matches: List<Match>,
  piece: Piece,
  wanted: Span,
  weight: Unit,
) {
  proved require @is_right(memo)
  claim @is_right(memo)
  claim every found in matches { @follows(found, old matches, piece, wanted, weight) }
  claim every before in old matches { @carries_on(matches, before, piece, wanted, weight) }

  if piece is :separator(_) { return }  // It has no letters.

  for before in replace(edit matches, []) {
    keep_all(edit matches, @match_piece(edit memo, piece, wanted, before.end), before.value, weight)
  }
}

fn Search.match_piece(
  self,
  edit memo: Memo,
  piece: Piece,
  wanted: Span,
  start: Place,
) -> List<Match> {
  proved require @is_right(memo)
  claim @is_right(memo) and @answers_piece(result, piece, wanted, start)

  match piece {
    :separator(_) => [Match { end: start, value: 0 }]
    :word(key) => @match_word(key, start)
    :counted_word(suffix) =>
      @grammar.words.spellings.filter_map(spelling => @match_count(spelling, suffix, wanted, start))
    :slot(_, form) => {
      if memo.get((form, wanted, start)) is some(known) { return known }
      matches = @match_form(edit memo, @grammar.forms[form], wanted, start)
      memo[(form, wanted, start)] = matches
      matches
    }
  }
}

fn Search.match_word(self, key: Str, start: Place) -> List<Match> {
  claim every found in result { found.value == 0 and @key_fits(key, start, found.end) }
  claim every end: Place {
    if @key_fits(key, start, end) { has_match(result, end, 0) }
  }

  @grammar.words.positions_of(key).filter_map(at => {
    some(Match { end: try @grammar.words.spellings[at].word.end_in(@letters, start), value: 0 })
  })
}

// Matches one spelling, if its key is one of the wanted counts and then the suffix.
fn Search.match_count(self, spelling: Spelling, suffix: Str, wanted: Span, start: Place) -> Match? {
  end = try spelling.word.end_in(@letters, start)
  count = try patterns.count_in_key(spelling.key, suffix)
  if wanted.has(count) { Match { end, value: count } } else { none }
}
