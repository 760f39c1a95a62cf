import big { Nat }

test "every count outside a window comes back exactly" (window: Window, random: Count) {
  for count in [random, 0, window.low - 1, window.high + 1, Int.max_value()] {
    if count < 0 or window.has(count) { continue }
    var writer = Writer.new()
    window.put_escaped(edit writer, count)
    var reader = Reader.new(writer.finish(Nat.from_u64(7)))
    expect window.next_escaped(edit reader) == count
    expect reader.finish() == Nat.from_u64(7)
  }
}

test "an excess that's too large for any count is refused" {
  var writer = Writer.new()
  writer.put_unlimited(Int.max_value() - 1)
  var reader = Reader.new(writer.finish(Nat.zero()))
  expect Window { low: 0, high: 1 }.next_escaped(edit reader) fails Malformed {}
}
