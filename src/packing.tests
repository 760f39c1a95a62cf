type Unlimited = Int where 0 <= it < Int.max_value()
type Field = digit(u32, u32) | flag(Bool) | unlimited(Unlimited) | marks(List<Bool>)

fn radix_above(a: u32, b: u32) -> Int { Int(max(a, b)) + 1 }

test "the first field is the lowest digit" {
  var writer = Writer.new()
  writer.put(59, 60)
  writer.put(3, 24)
  expect writer.finish(Nat.from_u64(2)) == Nat.from_u64(59 + 60 * (3 + 24 * 2))
}

test "fields are read back in order" (fields: List<Field>, last: u64) {
  var writer = Writer.new()
  for field in fields {
    match field {
      :digit(a, b) => writer.put(min(a, b), radix_above(a, b))
      :flag(flag) => writer.put_flag(flag)
      :unlimited(value) => writer.put_unlimited(value)
      :marks(marks) => writer.put_marks(marks)
    }
  }

  var reader = Reader.new(writer.finish(Nat.from_u64(last)))
  for field in fields {
    match field {
      :digit(a, b) => expect reader.next(radix_above(a, b)) == min(a, b)
      :flag(flag) => expect reader.next_flag() == flag
      :unlimited(value) => expect reader.next_unlimited() == value
      :marks(marks) => expect reader.next_marks(marks.size) == marks
    }
  }

  expect reader.finish() == Nat.from_u64(last)
}

test "marks take no more room than their choices need" {
  var writer = Writer.new()
  writer.put_marks(List.filled(40, false))
  expect writer.scale == Nat.from_u64(2)

  // It takes three bits to say "two", and there are 780 ways to choose two of 40.
  writer = Writer.new()
  writer.put_marks(List.filled_by(40, i => i == 7 or i == 30))
  expect writer.scale == Nat.from_u64(8 * 780)
}

test "a number that's too large, or more marks than items, is refused" {
  var reader = Reader.new(Nat.from_u64(u64.max_value()))
  expect reader.next_unlimited() fails Malformed {}

  var writer = Writer.new()
  writer.put_marks([true, true, true])
  reader = Reader.new(writer.finish(Nat.zero()))
  expect reader.next_marks(2) fails Malformed {}
}
