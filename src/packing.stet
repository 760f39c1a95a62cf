// Packs a series of fields into one long integer, as digits that each have their own radix. The
// first field is the lowest digit. Nothing is rounded up to whole bits, and the last field needs no
// radix, so it takes only as much room as its value does.
import big { Nat }
import ./ranking { Digit }

// The number has a field that no Writer would have written.
pub data Malformed {}

pub type Writer { number: Nat, scale: Nat }

pub type Reader { rest: Nat }

pub fn Writer.new() -> Writer { Writer { number: Nat.zero(), scale: Nat.from_u64(1) } }

pub fn Reader.new(take number: Nat) -> Reader { Reader { rest: number } }

// Returns the whole number, with `last` as its highest field.
pub fn Writer.finish(self, last: Nat) -> Nat { @number.add(last.mul(@scale)) }

pub fn Reader.finish(take self) -> Nat { @rest }

fn Writer.put_long(edit self, digit: Nat, radix: Nat) {
  @number = @finish(digit)
  @scale = @scale.mul(radix)
}

fn Reader.next_long(edit self, radix: Nat) -> Nat {
  division = @rest.div_rem(radix) else panic("a radix is at least 1")
  @rest = division.quotient
  division.remainder
}

pub fn Writer.put(edit self, digit: Int, radix: Int) {
  require 0 <= digit < radix

  @put_long(Nat.from_u64(u64(digit)), Nat.from_u64(u64(radix)))
}

pub fn Reader.next(edit self, radix: Int) -> Int {
  require radix > 0

  digit = @next_long(Nat.from_u64(u64(radix))).to_u64() else panic("a digit is below its radix")
  Int(digit)
}

pub fn Writer.put_flag(edit self, flag: Bool) { @put(Int(flag), 2) }

pub fn Reader.next_flag(edit self) -> Bool { @next(2) == 1 }

// Writes a number that has no agreed limit, in Elias's gamma code. The numbers are in groups of 1,
// 2, 4, 8 and so on. There's a flag for each group that's passed, and then a place in the next.
pub fn Writer.put_unlimited(edit self, value: Int) {
  require 0 <= value < Int.max_value()

  var group_size = 1
  while (value + 1) / 2 >= group_size {
    @put_flag(true)
    group_size *= 2
  }

  @put_flag(false)
  @put(value + 1 - group_size, group_size)
}

pub fn Reader.next_unlimited(edit self) -> Int {
  var group_size = 1
  while @next_flag() {
    group_size = group_size.checked_mul(2) else fail Malformed {}
  }

  group_size - 1 + @next(group_size)
}

// Writes how many items are marked, and then the position of this choice among all the choices of
// that many. With no marks, it takes one bit.
pub fn Writer.put_marks(edit self, marks: [Bool]) {
  digits = marks.map(is_marked => Digit(Int(is_marked)))
  place = ranking.place_of(digits, List.filled(marks.size, Digit(1)))
  @put_unlimited(place.total)
  @put_long(place.position, place.peers)
}

pub fn Reader.next_marks(edit self, size: Size) -> List<Bool> {
  marked = @next_unlimited()
  if marked > size { fail Malformed {} }
  tops = List.filled(size, Digit(1))
  position = @next_long(ranking.count_with_total(marked, tops))
  ranking.digits_with_total(marked, position, tops).map(digit => digit == 1)
}
