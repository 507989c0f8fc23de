test "a span's blocks hold each of its numbers once" (low: u8, extra: u8) {
  span = Span { low: Int(low), high: Int(low) + extra }
  for unit in [1, 2, 7, 10, 100] {
    var numbers = List<Int>()
    for block in span.blocks(unit) {
      for count in block.counts.low..=block.counts.high {
        for rest in block.rests.low..=block.rests.high { numbers.push(count * unit + rest) }
      }
    }

    expect numbers.sorted() == List.filled_by(Int(extra) + 1, offset => span.low + offset)
  }
}

test "a span with no end divides without overflow" {
  expect Span.from(0).blocks(1) == [Block { counts: Span.from(0), rests: Span.only(0) }]
  expect Span.from(0).blocks(100).last()?.rests == Span { low: 1, high: 7 }
}
