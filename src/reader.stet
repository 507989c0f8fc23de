// Reads a phrase back from its text alone, trying every way that the grammar's rules could fit it.
//
// An irregular form doesn't cancel the regular reading. Someone who says "a dozen" still
// understands "twelve", so no other number may be worded that way.
import ./amount { Amount, Natural }
import ./grammar { Form, Grammar, Rule }
import ./patterns { FormId, Piece }
import ./spans { Block, Span }
import ./vocabulary { Place }

pub type Reading =
  | no_amount
  | exactly(Amount)
  | ambiguous(Amount, Amount)  // two of its amounts, of which there may be more

pub fn read_back(grammar: Grammar, phrase: Str) -> Reading uses nothing {
  read_letters(grammar, vocabulary.letters_of(phrase))
}

fn read_letters(grammar: Grammar, letters: Str) -> Reading {
  var memo: Memo = Map()
  (start, end) = (Place.at(0), Place.at(letters.size))
  matches = Search { grammar, letters }.match_form(edit memo, grammar.amounts, Span.from(0), start)
  match matches.filter(found => found.end == end).map(found => found.value).sorted() {
    [] => :no_amount
    [only] => :exactly(only)
    [first, second, ..] => :ambiguous(first, second)
  }
}

data Search { grammar: read Grammar, letters: Str }

// The letters from some start up to `end` can mean `value`.
data Match { end: Place, value: Natural }

// What each form has matched, by the numbers that were wanted and the start.
type Memo = Map<(FormId, Span, Place), List<Match>>

// A muddled grammar can give a phrase billions of meanings, so only two are kept for each end.
// That's enough only because a match is never dropped for its value later: each search is told
// which numbers it may find.
fn keep(edit matches: List<Match>, found: Match) {
  if matches.count(other => other.end == found.end) < 2 { matches.push_unique(found) }
}

fn Search.match_form(self, edit memo: Memo, form: Form, wanted: Span, start: Place) -> List<Match> {
  var matches = List<Match>()
  for rule in form.rules {
    for block in rule.blocks(wanted) {
      for found in @match_block(edit memo, rule, block, start) { keep(edit matches, found) }
    }
  }

  matches
}

fn Search.match_block(
  self,
  edit memo: Memo,
  rule: Rule,
  block: Block,
  start: Place,
) -> List<Match> {
  pattern = rule.pattern_for(block.rests.low)

  // A pattern can only leave out the count if its rule has just one.
  implied = if patterns.says(pattern, :count) { 0 } else { block.counts.low * rule.unit }

  var matches: List<Match> = [Match { end: start, value: implied }]
  for piece in pattern {
    if matches.is_empty() { break }
    if piece is :separator(_) { continue }  // It has no letters.

    (wanted, weight) = if piece.role() == :rest {
      (block.rests, 1)
    } else {
      (block.counts, rule.unit)
    }

    for before in replace(edit matches, []) {
      for found in @match_piece(edit memo, piece, wanted, before.end) {
        keep(edit matches, Match { end: found.end, value: before.value + found.value * weight })
      }
    }
  }

  matches
}

fn Search.match_piece(
  self,
  edit memo: Memo,
  piece: Piece,
  wanted: Span,
  start: Place,
) -> List<Match> {
  match piece {
    :separator(_) => [Match { end: start, value: 0 }]
    :word(key) => {
      word = @grammar.words.get(key) else return []
      end = word.end_in(@letters, start) else return []
      [Match { end, value: 0 }]
    }
    :counted_word(suffix) => @grammar.words.filter_map((key, word) => {
      end = try word.end_in(@letters, start)
      count = try patterns.count_in_key(key, suffix)
      if wanted.has(count) { some(Match { end, value: count }) } else { none }
    })
    :slot(_, form) => {
      if memo.get((form, wanted, start)) is some(known) { return known }
      matches = @match_form(edit memo, @grammar.forms[form], wanted, start)
      memo[(form, wanted, start)] = matches
      matches
    }
  }
}
