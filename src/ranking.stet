// The enumerative coder. It numbers every list of digits in which each digit is between 0 and its
// own top. Lists with a smaller total come first, and those with the same total are in dictionary
// order. No number is skipped, so a list with a small total has a small number.
part ranking_proofs

import big { Nat }

pub type Digit = u16

// For some list of tops, `at_most[t]` is how many lists of digits add up to t or less.
//
// Read as a power series, that's the product of 1 + x + … + x^top over the tops, divided by 1 - x.
// Each factor is (1 - x^(top + 1)) / (1 - x), so a digit can be added or removed in two passes,
// whatever its top. One row is therefore enough, where the usual method keeps one for each digit.
type Table { at_most: List<Nat> }

// The table for no digits. The one empty list has a total of 0.
fn Table.empty(max_total: Size) -> Table {
  claim result.at_most.size == max_total + 1 and result.is_for([])

  Table { at_most: List.filled(max_total + 1, Nat.from_u64(1)) }
}

fn Table.of(tops: [Digit], max_total: Size) -> Table {
  claim result.at_most.size == max_total + 1 and result.is_for(tops)

  var table = Table.empty(max_total)
  for i in reverse 0..tops.size { table.add_first(tops[i..]) }

  table
}

// Turns the table for `tops[1..]` into the one for `tops`. `remove_first` undoes it.
fn Table.add_first(edit self, tops: [Digit]) {
  proved require tops.size > 0 and @is_for(tops[1..])

  claim @at_most.size == old @at_most.size and @is_for(tops)
  claim never panics

  proof table_rises(self, tops[1..], Int(tops[0]) + 1)
  take_differences(edit @at_most, Int(tops[0]) + 1)
  take_running_sums(edit @at_most, 1)
}

fn Table.remove_first(edit self, tops: [Digit]) {
  proved require tops.size > 0 and @is_for(tops)

  claim @at_most.size == old @at_most.size and @is_for(tops[1..])
  claim never panics

  proof table_rises(self, tops, 1)
  take_differences(edit @at_most, 1)
  take_running_sums(edit @at_most, Int(tops[0]) + 1)
}

// How many lists add up to less than `total`.
fn Table.below(self, total: Size) -> Nat {
  require total <= @at_most.size

  if total == 0 { Nat.zero() } else { @at_most[total - 1] }
}

// How many lists have a total from `low` to `high`, inclusive.
fn Table.between(self, low: Size, high: Size) -> Nat {
  require low <= @at_most.size, high < @at_most.size
  proved require term(@at_most, low - 1) <= term(@at_most, high)

  claim never panics

  minus(@at_most[high], @below(low))
}

// Multiplies the series by 1 - x^lag.
fn take_differences(edit series: [Nat], lag: Size) {
  require lag >= 1
  proved require every t in lag..series.size { series[t - lag].value() <= series[t].value() }

  claim never panics
  claim series.size == old series.size
  claim every t in 0..series.size {
    series[t].value() == (old series)[t].value() - term(old series, t - lag)
  }

  for t in reverse lag..series.size { series[t] = minus(series[t], series[t - lag]) }
}

// Divides the series by 1 - x^lag.
fn take_running_sums(edit series: [Nat], lag: Size) {
  require lag >= 1

  claim series.size == old series.size
  claim every t in 0..series.size {
    series[t].value() == (old series)[t].value() + term(series, t - lag)
  }

  for t in lag..series.size {
    invariant every u in 0..series.size {
      series[u].value() == (old series)[u].value() + if u < t { term(series, u - lag) } else { 0 }
    }

    series[t] = series[t].add(series[t - lag])
  }
}

fn minus(a: Nat, b: Nat) -> Nat {
  proved require b.value() <= a.value()

  claim never panics

  a.checked_sub(b) else panic("a count can't be negative")
}

fn is_less(a: Nat, b: Nat) -> Bool { a.compare(b) < 0 }

fn add_up(digits: [Digit]) -> Size {
  claim result == digits.sum()
  claim never panics except [too_many_digits]

  if digits.size > 1 << 40 { too_many_digits() }
  digits.sum(digit => Int(digit))
}

// This is the one panic that the coder's claims allow. It takes a sheet of over 2^40 cells.
pub fn too_many_digits() -> never { panic("the digits' total may not fit in a Size") }

// Where a list stands among all the lists for its tops.
pub data Place {
  total: Size,
  smaller: Nat,   // how many lists have a smaller total
  peers: Nat,     // how many have the same total, including this one
  position: Nat,  // how many of those come before it
}

pub fn Place.number(self) -> Nat { @smaller.add(@position) }

pub fn place_of(digits: [Digit], tops: [Digit]) -> Place {
  require digits.size == tops.size, every i in 0..tops.size { digits[i] <= tops[i] }

  claim result.total == digits.sum() and result.position.value() == position_of(digits, tops)
  claim result.smaller.value() == lists_up_to(tops, digits.sum() - 1)
  claim result.peers.value() == lists_with(tops, digits.sum())
  claim never panics except [too_many_digits]

  total = add_up(digits)
  var table = Table.empty(total), position = Nat.zero(), rest = 0
  for i in reverse 0..tops.size {
    invariant rest == digits[i..].sum() and position.value() == position_of(digits[i..], tops[i..])

    proof never_falls(tops[i + 1..], rest, rest + digits[i])

    // A list that has a smaller digit here leaves more of the total to the digits after it.
    position = position.add(table.between(rest + 1, rest + digits[i]))
    rest += digits[i]
    table.add_first(tops[i..])
  }

  proof never_falls(tops, total - 1, total)
  Place { total, smaller: table.below(total), peers: table.between(total, total), position }
}

// Returns the list that has this number, or none if there aren't that many lists.
pub fn digits_at(number: Nat, tops: [Digit]) -> List<Digit>? {
  claim never panics except [too_many_digits]
  claim terminates
  claim if result is some(digits) {
    fits(digits, tops) and number_of(digits, tops) == number.value()
  }

  claim if result is none { number.value() >= lists_up_to(tops, tops.sum()) }
  claim every digits: List<Digit> {
    if fits(digits, tops) and number_of(digits, tops) == number.value() { result == digits }
  } by {
    number_is_in_range(digits, tops)
    if result is some(found) { numbers_differ(found, digits, tops) }
  }

  // The total isn't known yet. Growing the table keeps the work in step with it, however generous
  // the tops are.
  max_total = add_up(tops)
  var reach = min(64, max_total)
  loop {
    decreases max_total - reach

    table = Table.of(tops, reach)
    if table.at_most.find_where(count => is_less(number, count)) is some(total) {
      position = minus(number, table.below(total))
      return read_digits(table, tops, total, position)
    }

    if reach == max_total { return none }
    reach = min(2 * reach, max_total)
  }
}

pub fn count_with_total(total: Size, tops: [Digit]) -> Nat {
  claim result.value() == lists_with(tops, total)
  claim never panics

  proof never_falls(tops, total - 1, total)
  Table.of(tops, total).between(total, total)
}

pub fn digits_with_total(total: Size, take position: Nat, tops: [Digit]) -> List<Digit> {
  proved require position.value() < lists_with(tops, total)

  claim fits(result, tops) and result.sum() == total
  claim position_of(result, tops) == position.value()
  claim never panics

  read_digits(Table.of(tops, total), tops, total, position)
}

// Returns the list at a position among those with this total. `table` is the one for `tops`.
fn read_digits(take table: Table, tops: [Digit], total: Size, take position: Nat) -> List<Digit> {
  proved require table.is_for(tops) and total < table.at_most.size
  proved require position.value() < lists_with(tops, total)

  claim fits(result, tops) and result.sum() == total
  claim position_of(result, tops) == (old position).value()
  claim never panics

  var digits = List.filled(tops.size, Digit(0)), rest = total
  for i in 0..tops.size {
    invariant table.is_for(tops[i..]) and 0 <= rest < table.at_most.size
    invariant digits[..i].sum() + rest == total
    invariant passed_by(digits[..i], tops, total) + position.value() == (old position).value()

    table.at_most.truncate(rest + 1)
    table.remove_first(tops[i..])
    digit = table.first_digit(tops[i..], rest, position)
    proof never_falls(tops[i + 1..], rest - digit, rest)
    position = minus(position, table.between(rest - digit + 1, rest))
    rest -= digit
    digits[i] = digit
  }

  proof passed_by_all(digits, tops, total, tops.size)
  digits
}

// Returns the first digit of the list at this position. The table is for the digits after it.
fn Table.first_digit(self, tops: [Digit], total: Size, position: Nat) -> Digit {
  proved require tops.size > 0 and @is_for(tops[1..]) and total < @at_most.size
  proved require position.value() < lists_with(tops, total)

  claim result <= tops[0] and result <= total
  claim starting_below(tops, total, result)
    <= position.value()
    < starting_below(tops, total, result + 1)
  claim never panics
  claim terminates

  prove every t in -1..total { lists_up_to(tops[1..], t) <= lists_up_to(tops[1..], total) } by {
    never_falls(tops[1..], t, total)
  }

  var digit: Digit = 0
  while not is_less(position, @between(total - digit, total)) {
    invariant digit <= tops[0] and digit <= total
    decreases total - digit

    digit += 1
  }

  digit
}
