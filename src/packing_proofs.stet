// What each kind of field adds to a number.
part of packing

// A number of any size, so that a claim can be about whatever fields may follow.
pub spec data Number { value: Int }

// The whole number, if `rest` follows the fields that have been written.
pub spec fn Writer.below(self, rest: Number) -> Number {
  opaque

  Number { value: @number.value() + @scale.value() * rest.value }
}

pub spec fn Reader.unread(self) -> Number { Number { value: @rest.value() } }

pub spec fn with_digit(digit: Int, radix: Int, rest: Number) -> Number {
  opaque

  claim if 0 <= digit < radix {
    lowest(result, radix) == digit and higher(result, radix) == rest
  }

  Number { value: digit + radix * rest.value }
}

pub spec fn lowest(number: Number, radix: Int) -> Int {
  opaque

  require radix > 0

  number.value.floor_mod(radix)
}

pub spec fn higher(number: Number, radix: Int) -> Number {
  opaque

  require radix > 0

  Number { value: number.value.floor_div(radix) }
}

pub spec fn with_flag(flag: Bool, rest: Number) -> Number { with_digit(Int(flag), 2, rest) }

pub spec fn with_unlimited(value: Int, rest: Number) -> Number { from_group(1, value, rest) }

// What's left of an unlimited field, once the groups that are smaller than `size` have been passed.
spec fn from_group(size: Int, value: Int, rest: Number) -> Number {
  require size >= 1
  decreases max(value + 1 - size, 0)

  if value + 1 >= 2 * size { return with_flag(true, from_group(2 * size, value, rest)) }
  with_flag(false, with_digit(value + 1 - size, size, rest))
}

pub spec fn with_marks(marks: [Bool], rest: Number) -> Number {
  opaque

  digits = digits_of(marks)
  choices = ranking.lists_with(ones(marks), digits.sum())
  with_unlimited(digits.sum(), with_digit(ranking.position_of(digits, ones(marks)), choices, rest))
}

spec fn digits_of(marks: [Bool]) -> [Digit] {
  claim 0 <= result.sum() <= marks.size

  marks.map(is_marked => Digit(Int(is_marked)))
}

spec fn ones(marks: [Bool]) -> [Digit] { marks.map(_ => Digit(1)) }
