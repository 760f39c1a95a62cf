// Packs a series of fields into one long integer, as digits that each have their own radix. The
// first field is the lowest digit. Nothing is rounded up to whole bits, and the last field needs no
// radix, so it takes only as much room as its value does.
//
// Each kind of field has a spec function that puts it below the rest of a number. Its writer claims
// to do that, and its reader claims to give back both the value and the rest.
part packing_proofs

import big { Nat }
import ./ranking { Digit }

// The number has a field that no Writer would have written.
pub data Malformed {}

pub type Writer { number: Nat, scale: Nat }

pub type Reader { rest: Nat }

pub fn Writer.new() -> Writer {
  claim every rest: Number { result.below(rest) == rest }

  Writer { number: Nat.zero(), scale: Nat.from_u64(1) }
}

pub fn Reader.new(take number: Nat) -> Reader {
  claim result.unread().value == number.value()

  Reader { rest: number }
}

// Returns the whole number, with `last` as its highest field.
pub fn Writer.finish(self, last: Nat) -> Nat {
  claim result.value() == @below(Number { value: last.value() }).value

  @number.add(last.mul(@scale))
}

pub fn Reader.finish(take self) -> Nat {
  claim result.value() == @unread().value

  @rest
}

fn Writer.put_long(edit self, digit: Nat, radix: Nat) {
  claim every rest: Number {
    @below(rest) == (old self).below(with_digit(digit.value(), radix.value(), rest))
  }

  @number = @finish(digit)
  @scale = @scale.mul(radix)
}

fn Reader.next_long(edit self, radix: Nat) -> Nat {
  proved require radix.value() > 0

  claim never panics except ["deep recursion"]
  claim result.value() < radix.value()
  claim (old self).unread() == with_digit(result.value(), radix.value(), @unread())

  division = @rest.div_rem(radix) else panic("a radix is at least 1")
  @rest = division.quotient
  division.remainder
}

pub fn Writer.put(edit self, digit: Int, radix: Int) {
  require 0 <= digit < radix

  claim every rest: Number {
    @below(rest) == (old self).below(with_digit(digit, radix, rest))
  }

  @put_long(Nat.from_u64(u64(digit)), Nat.from_u64(u64(radix)))
}

pub fn Reader.next(edit self, radix: Int) -> Int {
  require radix > 0

  claim 0 <= result < radix and (old self).unread() == with_digit(result, radix, @unread())

  digit = @next_long(Nat.from_u64(u64(radix))).to_u64() else panic("a digit is below its radix")
  Int(digit)
}

pub fn Writer.put_flag(edit self, flag: Bool) {
  claim every rest: Number { @below(rest) == (old self).below(with_flag(flag, rest)) }

  @put(Int(flag), 2)
}

pub fn Reader.next_flag(edit self) -> Bool {
  claim (old self).unread() == with_flag(result, @unread())

  @next(2) == 1
}

// Writes a number that has no agreed limit, in Elias's gamma code. The numbers are in groups of 1,
// 2, 4, 8 and so on. There's a flag for each group that's passed, and then a place in the next.
pub fn Writer.put_unlimited(edit self, value: Int) {
  require 0 <= value < Int.max_value()

  claim never panics except ["deep recursion"]
  claim terminates
  claim every rest: Number {
    @below(rest) == (old self).below(with_unlimited(value, rest))
  }

  var group_size = 1
  while (value + 1) / 2 >= group_size {
    decreases value + 1 - group_size
    invariant 1 <= group_size <= value + 1
    invariant every rest: Number {
      @below(from_group(group_size, value, rest)) == (old self).below(with_unlimited(value, rest))
    }

    @put_flag(true)
    group_size *= 2
  }

  @put_flag(false)
  @put(value + 1 - group_size, group_size)
}

pub fn Reader.next_unlimited(edit self) -> Int {
  claim never panics except ["deep recursion"]
  claim terminates
  claim if succeeds { result >= 0 }
  claim every value in 0..Int.max_value() {
    every rest: Number {
      if (old self).unread() == with_unlimited(value, rest) {
        succeeds and result == value and @unread() == rest
      }
    }
  }

  var group_size = 1
  while @next_flag() {
    decreases Int.max_value() - group_size
    invariant group_size.is_power_of_two() and 1 <= group_size <= 1 << 62
    invariant every value in 0..Int.max_value() {
      every rest: Number {
        if (old self).unread() == with_unlimited(value, rest) {
          group_size <= value + 1 and @unread() == from_group(group_size, value, rest)
        }
      }
    }

    group_size = group_size.checked_mul(2) else fail Malformed {}
  }

  group_size - 1 + @next(group_size)
}

// Writes how many items are marked, and then the position of this choice among all the choices of
// that many. With no marks, it takes one bit.
pub fn Writer.put_marks(edit self, marks: [Bool]) {
  claim never panics except [ranking.too_many_digits, "deep recursion"]
  claim every rest: Number { @below(rest) == (old self).below(with_marks(marks, rest)) }

  digits = marks.map(is_marked => Digit(Int(is_marked)))
  place = ranking.place_of(digits, List.filled(marks.size, Digit(1)))
  @put_unlimited(place.total)
  @put_long(place.position, place.peers)
}

pub fn Reader.next_marks(edit self, size: Size) -> List<Bool> {
  claim never panics except ["deep recursion"]
  claim if succeeds { result.size == size }
  claim every marks: List<Bool> {
    every rest: Number {
      if marks.size == size and (old self).unread() == with_marks(marks, rest) {
        succeeds and result == marks and @unread() == rest
      }
    }
  }

  marked = @next_unlimited()
  if marked > size { fail Malformed {} }
  tops = List.filled(size, Digit(1))
  proof ranking.every_total_is_reached(tops, marked)
  position = @next_long(ranking.count_with_total(marked, tops))
  digits = ranking.digits_with_total(marked, position, tops)
  prove every marks: List<Bool> {
    every rest: Number {
      if marks.size == size and (old self).unread() == with_marks(marks, rest) {
        digits == digits_of(marks) and @unread() == rest
      }
    }
  } by {
    ranking.number_is_in_range(digits_of(marks), tops)
    ranking.numbers_differ(digits, digits_of(marks), tops)
  }

  digits.map(digit => digit == 1)
}
