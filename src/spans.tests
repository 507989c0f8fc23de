test "a span's blocks hold each of its numbers once" (low: u8, extra: u8) {
  span = Span { low: Int(low), high: Int(low) + extra }
  for unit in [1, 2, 7, 10, 100] {
    var numbers = List<Int>()
    for block in span.blocks(unit) {
      for count in block.counts.low..=block.counts.high {
        for rest in block.rests.low..=block.rests.high { numbers.push(count * unit + rest) }
      }
    }

    expect numbers.sorted() == List.filled_by(Int(extra) + 1, offset => span.low + offset)
  }
}

test "a span with no end divides without overflow" {
  expect Span.from(0).blocks(1) == [Block { counts: Span.from(0), rests: Span.only(0) }]
  expect Span.from(0).blocks(100).last()?.rests == Span { low: 1, high: 7 }
}

fn small_span(low: u8, extra: u8) -> Span { Span { low: Int(low), high: Int(low) + extra } }

test "a span without its holes has each other number once" (
  low: u8,
  extra: u8,
  cuts: List<(u8, u8)>,
) {
  span = small_span(low, extra)
  holes = cuts.map(cut => small_span(cut.0, cut.1))
  runs = span.without(holes)
  for number in 0..512 {
    is_left = span.has(number) and not holes.any(hole => hole.has(number))
    expect runs.count(run => run.has(number)) == if is_left { 1 } else { 0 }
  }
}

test "spans that overlap or touch are merged" {
  expect merged([Span.from(9), small_span(1, 3), small_span(2, 1), Span.only(5)])
    == [Span { low: 1, high: 5 }, Span.from(9)]
}
