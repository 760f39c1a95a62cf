import big { Nat }

test "every count outside a window comes back exactly" (window: Window, random: Count) {
  for count in [random, 0, window.low - 1, window.high + 1, Int.max_value()] {
    if count < 0 or window.has(count) { continue }
    var writer = Writer.new()
    window.put_escaped(edit writer, count)
    var reader = Reader.new(writer.finish(Nat.from_u64(7)))
    expect window.next_escaped(edit reader) == count
    expect reader.finish() == Nat.from_u64(7)
  }
}

test "an excess that's too large for any count is refused" {
  var writer = Writer.new()
  writer.put_unlimited(Int.max_value() - 1)
  var reader = Reader.new(writer.finish(Nat.zero()))
  expect Window { low: 0, start: 0, high: 1 }.next_escaped(edit reader) fails Malformed {}
}

fn counts_in_order(yesterday: Cell) -> List<Int> {
  window = Window.of_change(Shearer { name: "A", low: 10, high: 17 }, yesterday, 3)
  List.filled_by(Int(window.top()) + 1, digit => Int(window.count_at(Digit(digit))))
}

test "small changes have small digits, and stay within the limits" {
  expect counts_in_order(:sheared(13)) == [13, 12, 14, 11, 15, 10, 16]
  expect counts_in_order(:sheared(11)) == [11, 10, 12, 13, 14]
  expect counts_in_order(:sheared(17)) == [17, 16, 15, 14]

  unusable = each(Cell.absent, Cell.sheared(9), Cell.sheared(Int.max_value()))
  expect counts_in_order(unusable) == [10, 11, 12, 13, 14, 15, 16, 17]
}
