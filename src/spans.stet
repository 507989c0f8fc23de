// Runs of whole numbers, and how a run divides by a unit such as the lakh.
import ./amount { Natural }

pub type Unit = Int where it >= 1

// Both ends are included.
pub data Span { low: Natural, high: Natural } where low <= high

pub fn Span.of(low: Natural, high: Int) -> Span? {
  if low <= high { Span { low, high } } else { none }
}

pub fn Span.only(number: Natural) -> Span { Span { low: number, high: number } }

pub fn Span.from(low: Natural) -> Span { Span { low, high: Int.max_value() } }

pub fn Span.has(self, number: Int) -> Bool { @low <= number <= @high }

pub fn Span.overlap(self, other: Span) -> Span? {
  Span.of(max(@low, other.low), min(@high, other.high))
}

// The runs of this span's numbers that are in none of the holes, in order.
pub fn Span.without(self, holes: [Span]) -> List<Span> {
  var runs = List<Span>(), next: Natural = @low
  for hole in holes.filter_map(each => @overlap(each)).sorted_by(each => each.low) {
    if Span.of(next, hole.low - 1) is some(run) { runs.push(run) }
    if hole.high == @high { return runs }
    next = max(next, hole.high + 1)
  }

  runs.push(Span { low: next, high: @high })
  runs
}

// The same numbers, in order and in as few spans as possible.
pub fn merged(spans: [Span]) -> List<Span> {
  everything = Span.from(0)
  everything.without(everything.without(spans))
}

// The numbers `count * unit + rest`, for each of the counts with each of the rests.
pub data Block { counts: Span, rests: Span }

pub spec fn is_in_block(block: Block, count: Int, rest: Int) -> Bool {
  block.counts.low <= count <= block.counts.high and block.rests.low <= rest <= block.rests.high
}

// Whether a block's numbers are all in the span, and all or none of them are multiples of the unit.
pub spec fn Block.is_part_of(self, span: Span, unit: Int) -> Bool {
  @rests.high < unit
    and (@rests.high == 0 or @rests.low > 0)
    and span.low <= @counts.low * unit + @rests.low
    and @counts.high * unit + @rests.high <= span.high
}

// Divides the span into blocks, in each of which the count and the rest can be chosen
// independently.
pub fn Span.blocks(self, unit: Unit) -> List<Block> {
  // The blocks hold every number of the span, and no other.
  claim every number in @low..=@high {
    any block in result { is_in_block(block, number / unit, number % unit) }
  }

  claim every block in result {
    block.rests.high < unit
      and @low <= block.counts.low * unit + block.rests.low
      and block.counts.high * unit + block.rests.high <= @high
  }

  // Multiples of the unit are worded differently, so they don't share a block with other numbers.
  claim every block in result { block.rests.high == 0 or block.rests.low > 0 }

  first = @low / unit
  last = @high / unit
  first_rest = max(@low % unit, 1)
  last_rest = @high % unit

  var blocks = List<Block>()
  add_block(edit blocks, Span.of(@low.ceil_div(unit), last), Span.only(0))
  if first == last {
    add_block(edit blocks, Span.only(first), Span.of(first_rest, last_rest))
  } else {
    add_block(edit blocks, Span.only(first), Span.of(first_rest, unit - 1))
    add_block(edit blocks, Span.of(first + 1, last - 1), Span.of(1, unit - 1))
    add_block(edit blocks, Span.only(last), Span.of(1, last_rest))
  }

  blocks
}

fn add_block(edit blocks: List<Block>, any_counts: Span?, any_rests: Span?) {
  if any_counts is some(counts) and any_rests is some(rests) {
    blocks.push(Block { counts, rests })
  }
}
