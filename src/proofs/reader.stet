// Why the search finds a phrase's meanings, though it keeps only two for each end.
//
// A list of matches "answers" a search if each of them is right, and they cover all that are right.
// That's shown for a piece, then for a pattern one piece at a time, and then for a form.
part of reader

spec fn is_distinct(matches: [Match]) -> Bool {
  every j in 0..matches.size {
    every i in 0..j { matches[i] != matches[j] }
  }
}

spec fn has_match(matches: [Match], end: Place, value: Int) -> Bool {
  any found in matches { found.end == end and found.value == value }
}

spec fn has_two(matches: [Match], end: Place) -> Bool {
  any a in matches {
    any b in matches { a.end == end and b.end == end and a.value != b.value }
  }
}

// A match may be left out only if two others have its end.
spec fn covers(matches: [Match], end: Place, value: Int) -> Bool {
  opaque
  has_match(matches, end, value) or has_two(matches, end)
}

spec fn is_within(fewer: [Match], more: [Match]) -> Bool {
  opaque
  every found in fewer { more.has(found) }
}

proof fn stays_covered(fewer: [Match], more: [Match], end: Place, value: Int) {
  about is_within(fewer, more), covers(fewer, end, value)

  claim if is_within(fewer, more) and covers(fewer, end, value) { covers(more, end, value) }
}

spec fn comes_from(kept: Match, more: [Match], base: Int, weight: Int) -> Bool {
  any found in more {
    kept.end == found.end and kept.value == base + found.value * weight
  }
}

spec fn Search.is_piece_match(
  self,
  piece: Piece,
  wanted: Span,
  start: Place,
  end: Place,
  value: Natural,
) -> Bool {
  opaque
  (if piece.role() is none { value == 0 } else { wanted.has(value) })
    and @piece_fits(piece, value, start, end)
}

spec fn Search.answers_piece(
  self,
  matches: [Match],
  piece: Piece,
  wanted: Span,
  start: Place,
) -> Bool {
  (every found in matches {
    @is_piece_match(piece, wanted, start, found.end, found.value)
  })
    and every end: Place {
      every value: Natural {
        if @is_piece_match(piece, wanted, start, end, value) { covers(matches, end, value) }
      }
    }
}

spec fn Search.answers_form(
  self,
  matches: [Match],
  form: Form,
  wanted: Span,
  start: Place,
) -> Bool {
  opaque
  (every found in matches {
    wanted.has(found.value) and @form_fits(form, found.value, start, found.end)
  })
    and every end: Place {
      every value: Natural {
        if wanted.has(value) and @form_fits(form, value, start, end) { covers(matches, end, value) }
      }
    }
}

spec fn Search.is_right(self, memo: Memo) -> Bool {
  opaque
  every key, known in memo {
    key.0 < @grammar.forms.size and @answers_form(known, @grammar.forms[key.0], key.1, key.2)
  }
}

// Two matches that end at `middle` still differ when both are carried on to `end`, so whatever they
// stood in for stays covered. This is why two are enough.
proof fn covers_onward(
  earlier: [Match],
  later: [Match],
  middle: Place,
  base: Int,
  end: Place,
  added: Int,
) {
  require covers(earlier, middle, base)
  require every found in earlier {
    if found.end == middle { covers(later, end, found.value + added) }
  }

  claim covers(later, end, base + added)
}

// Whether a match is one of the earlier ones, followed by the piece.
spec fn Search.follows(
  self,
  later: Match,
  earlier: [Match],
  piece: Piece,
  wanted: Span,
  weight: Int,
) -> Bool {
  opaque
  any before in earlier {
    any value: Natural {
      @is_piece_match(piece, wanted, before.end, later.end, value)
        and later.value == before.value + value * weight
    }
  }
}

// Whether the matches cover each way for the piece to follow an earlier match.
spec fn Search.carries_on(
  self,
  later: [Match],
  before: Match,
  piece: Piece,
  wanted: Span,
  weight: Int,
) -> Bool {
  every end: Place {
    every value: Natural {
      if @is_piece_match(piece, wanted, before.end, end, value) {
        covers(later, end, before.value + value * weight)
      }
    }
  }
}

// What the first pieces of a pattern add up to. A count that's never said is there from the start.
spec fn value_so_far(pattern: [Piece], done: Int, unit: Int, count: Int, rest: Int) -> Int {
  require 0 <= done <= pattern.size

  has_count = has_role(pattern[..done], :count) or not has_role(pattern, :count)
  (if has_count { count * unit } else { 0 })
    + if has_role(pattern[..done], :rest) { rest } else { 0 }
}

// Whether a match is a way to read the pattern's first pieces, for some number in the block.
spec fn Search.is_partial(
  self,
  found: Match,
  pattern: [Piece],
  done: Int,
  unit: Int,
  block: Block,
  start: Place,
) -> Bool {
  opaque

  require 0 <= done <= pattern.size

  any count: Natural {
    any rest: Natural {
      is_in_block(block, count, rest)
        and @fits(pattern[..done], count, rest, start, found.end)
        and found.value == value_so_far(pattern, done, unit, count, rest)
    }
  }
}

spec fn Search.answers_partly(
  self,
  matches: [Match],
  pattern: [Piece],
  done: Int,
  unit: Int,
  block: Block,
  start: Place,
) -> Bool {
  opaque

  require 0 <= done <= pattern.size

  (every found in matches { @is_partial(found, pattern, done, unit, block, start) })
    and every count: Natural {
      every rest: Natural {
        every end: Place {
          if is_in_block(block, count, rest) and @fits(pattern[..done], count, rest, start, end) {
            covers(matches, end, value_so_far(pattern, done, unit, count, rest))
          }
        }
      }
    }
}

// Pieces that don't say the count, or the rest, fit whatever it is.
proof fn unsaid_is_ignored(
  search: Search,
  pattern: [Piece],
  count: Natural,
  rest: Natural,
  other_count: Natural,
  other_rest: Natural,
  start: Place,
  end: Place,
) {
  require count == other_count or not has_role(pattern, :count)
  require rest == other_rest or not has_role(pattern, :rest)
  decreases pattern.size

  claim search.fits(pattern, count, rest, start, end)
    == search.fits(pattern, other_count, other_rest, start, end)

  if pattern.size > 0 {
    earlier = pattern[..pattern.size - 1]
    prove every middle: Place {
      search.fits(earlier, count, rest, start, middle)
        == search.fits(earlier, other_count, other_rest, start, middle)
    } by {
      unsaid_is_ignored(search, earlier, count, rest, other_count, other_rest, start, middle)
    }
  }
}

spec fn Search.are_meanings(
  self,
  matches: [Match],
  form: Form,
  wanted: Span,
  start: Place,
) -> Bool {
  every found in matches {
    wanted.has(found.value) and @form_fits(form, found.value, start, found.end)
  }
}

spec fn Search.covers_rule(self, matches: [Match], rule: Rule, wanted: Span, start: Place) -> Bool {
  every end: Place {
    every value: Natural {
      if wanted.has(value) and rule.numbers.has(value) and @rule_fits(rule, value, start, end) {
        covers(matches, end, value)
      }
    }
  }
}

spec fn Search.is_block_match(
  self,
  rule: Rule,
  block: Block,
  start: Place,
  end: Place,
  value: Natural,
) -> Bool {
  is_in_block(block, value / rule.unit, value % rule.unit) and @rule_fits(rule, value, start, end)
}

spec fn Search.covers_block(
  self,
  matches: [Match],
  rule: Rule,
  block: Block,
  start: Place,
) -> Bool {
  every end: Place {
    every value: Natural {
      if @is_block_match(rule, block, start, end, value) { covers(matches, end, value) }
    }
  }
}

// The pattern says whatever varies in the block, once.
spec fn suits(pattern: [Piece], block: Block) -> Bool {
  (has_role(pattern, :count) or block.counts.low == block.counts.high)
    and (has_role(pattern, :rest) or block.rests.high == 0)
    and every at, piece in pattern {
      if piece.role() is some(role) { not has_role(pattern[..at], role) }
    }
}

proof fn first_step(
  search: Search,
  matches: [Match],
  pattern: [Piece],
  unit: Int,
  block: Block,
  start: Place,
) {
  require suits(pattern, block), matches.size == 1, matches[0].end == start
  require matches[0].value == if has_role(pattern, :count) { 0 } else { block.counts.low * unit }

  claim search.answers_partly(matches, pattern, 0, unit, block, start)
}

// How one more piece changes what fits, and what it adds up to.
proof fn one_more_piece(
  search: Search,
  pattern: [Piece],
  at: Int,
  unit: Int,
  block: Block,
  count: Natural,
  rest: Natural,
  start: Place,
  end: Place,
) {
  require suits(pattern, block), 0 <= at < pattern.size

  spec number = number_in(pattern[at], count, rest)
  claim value_so_far(pattern, at + 1, unit, count, rest)
    == value_so_far(pattern, at, unit, count, rest)
      + if pattern[at].role() == :rest { number } else { number * unit }
  claim search.fits(pattern[..at + 1], count, rest, start, end) == any middle: Place {
    search.fits(pattern[..at], count, rest, start, middle)
      and search.piece_fits(pattern[at], number, middle, end)
  }
}

// A right match that's carried through the next piece is still right.
proof fn follower_is_partial(
  search: Search,
  before: Match,
  later: Match,
  value: Natural,
  pattern: [Piece],
  at: Int,
  unit: Int,
  block: Block,
  start: Place,
  wanted: Span,
  weight: Int,
) {
  require suits(pattern, block), 0 <= at < pattern.size
  require if pattern[at].role() == :rest {
    wanted == block.rests and weight == 1
  } else {
    wanted == block.counts and weight == unit
  }

  require search.is_partial(before, pattern, at, unit, block, start)
  require search.is_piece_match(pattern[at], wanted, before.end, later.end, value)
  require later.value == before.value + value * weight

  claim search.is_partial(later, pattern, at + 1, unit, block, start)

  prove every count: Natural {
    every rest: Natural {
      if is_in_block(block, count, rest)
          and search.fits(pattern[..at], count, rest, start, before.end)
          and before.value == value_so_far(pattern, at, unit, count, rest) {
        search.is_partial(later, pattern, at + 1, unit, block, start)
      }
    }
  } by {
    new_count = if pattern[at].role() == :count { value } else { count }
    new_rest = if pattern[at].role() == :rest { value } else { rest }
    unsaid_is_ignored(search, pattern[..at], count, rest, new_count, new_rest, start, before.end)
    one_more_piece(search, pattern, at, unit, block, new_count, new_rest, start, later.end)
  }
}

proof fn next_step(
  search: Search,
  earlier: [Match],
  later: [Match],
  pattern: [Piece],
  at: Int,
  unit: Int,
  block: Block,
  start: Place,
  wanted: Span,
  weight: Int,
) {
  require suits(pattern, block), 0 <= at < pattern.size, unit >= 1
  require if pattern[at].role() == :rest {
    wanted == block.rests and weight == 1
  } else {
    wanted == block.counts and weight == unit
  }

  require search.answers_partly(earlier, pattern, at, unit, block, start)
  require every found in later { search.follows(found, earlier, pattern[at], wanted, weight) }
  require every before in earlier {
    search.carries_on(later, before, pattern[at], wanted, weight)
  }

  claim search.answers_partly(later, pattern, at + 1, unit, block, start)

  piece = pattern[at]
  prove every found in later {
    search.is_partial(found, pattern, at + 1, unit, block, start)
  } by {
    prove every before in earlier {
      every value: Natural {
        if search.is_piece_match(piece, wanted, before.end, found.end, value)
            and found.value == before.value + value * weight {
          search.is_partial(found, pattern, at + 1, unit, block, start)
        }
      }
    } by {
      follower_is_partial(
        search, before, found, value, pattern, at, unit, block, start, wanted, weight,
      )
    }
  }

  prove every count: Natural {
    every rest: Natural {
      every end: Place {
        if is_in_block(block, count, rest)
            and search.fits(pattern[..at + 1], count, rest, start, end) {
          covers(later, end, value_so_far(pattern, at + 1, unit, count, rest))
        }
      }
    }
  } by {
    number = number_in(piece, count, rest)
    base = value_so_far(pattern, at, unit, count, rest)
    prove every middle: Place {
      if search.fits(pattern[..at], count, rest, start, middle)
          and search.piece_fits(piece, number, middle, end) {
        covers(later, end, base + number * weight)
      }
    } by {
      covers_onward(earlier, later, middle, base, end, number * weight)
    }
  }
}

proof fn last_step(search: Search, matches: [Match], rule: Rule, block: Block, start: Place) {
  spec pattern = rule.pattern_for(block.rests.low)

  require block.is_part_of(rule.numbers, rule.unit)
  require search.answers_partly(matches, pattern, pattern.size, rule.unit, block, start)

  claim search.covers_block(matches, rule, block, start)
  claim every found in matches {
    search.is_block_match(rule, block, start, found.end, found.value)
  }
}

// Whether the blocks have each of the wanted numbers that the rule can match.
spec fn Search.hold_every_match(
  self,
  blocks: [Block],
  rule: Rule,
  wanted: Span,
  start: Place,
) -> Bool {
  every end: Place {
    every value: Natural {
      if wanted.has(value) and rule.numbers.has(value) and @rule_fits(rule, value, start, end) {
        any block in blocks { is_in_block(block, value / rule.unit, value % rule.unit) }
      }
    }
  }
}

// Whether some match ends wherever the pattern can. With no matches, it says that nothing fits.
spec fn Search.has_every_end(
  self,
  matches: [Match],
  pattern: [Piece],
  counts: Span,
  start: Place,
) -> Bool {
  every count: Natural {
    every rest: Natural {
      every end: Place {
        if counts.has(count) and @fits(pattern, count, rest, start, end) {
          any found in matches { found.end == end }
        }
      }
    }
  }
}

proof fn ends_carry_on(
  search: Search,
  earlier: [Match],
  later: [Match],
  pattern: [Piece],
  at: Int,
  counts: Span,
  start: Place,
) {
  require 0 <= at < pattern.size, pattern[at].role() != :rest
  require search.has_every_end(earlier, pattern[..at], counts, start)
  require every before in earlier { search.carries_on(later, before, pattern[at], counts, 1) }

  claim search.has_every_end(later, pattern[..at + 1], counts, start)
}

// If a pattern's first pieces don't fit, nor does the whole of it.
proof fn dead_end(search: Search, pattern: [Piece], size: Int, counts: Span, start: Place) {
  require 0 <= size <= pattern.size, search.has_every_end([], pattern[..size], counts, start)
  decreases pattern.size - size

  claim search.has_every_end([], pattern, counts, start)

  if size < pattern.size { dead_end(search, pattern, size + 1, counts, start) }
}
