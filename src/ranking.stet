// The enumerative coder. It numbers every list of digits in which each digit is between 0 and its
// own top. Lists with a smaller total come first, and those with the same total are in dictionary
// order. No number is skipped, so a list with a small total has a small number.
import big { Nat }

pub type Digit = u16

// For some list of tops, `at_most[t]` is how many lists of digits add up to t or less.
//
// Read as a power series, that's the product of 1 + x + … + x^top over the tops, divided by 1 - x.
// Each factor is (1 - x^(top + 1)) / (1 - x), so a digit can be added or removed in two passes,
// whatever its top. One row is therefore enough, where the usual method keeps one for each digit.
type Table { at_most: List<Nat> }

// The table for no digits. The one empty list has a total of 0.
fn Table.empty(max_total: Size) -> Table {
  Table { at_most: List.filled(max_total + 1, Nat.from_u64(1)) }
}

fn Table.of(tops: [Digit], max_total: Size) -> Table {
  var table = Table.empty(max_total)
  for top in reverse tops { table.add_digit(top) }
  table
}

fn Table.add_digit(edit self, top: Digit) {
  take_differences(edit @at_most, Int(top) + 1)
  take_running_sums(edit @at_most, 1)
}

fn Table.remove_digit(edit self, top: Digit) {
  take_differences(edit @at_most, 1)
  take_running_sums(edit @at_most, Int(top) + 1)
}

// How many lists add up to less than `total`.
fn Table.below(self, total: Size) -> Nat {
  if total == 0 { Nat.zero() } else { @at_most[total - 1] }
}

// How many lists have a total from `low` to `high`, inclusive.
fn Table.between(self, low: Size, high: Size) -> Nat { minus(@at_most[high], @below(low)) }

// Multiplies the series by 1 - x^lag.
fn take_differences(edit series: [Nat], lag: Size) {
  for t in reverse lag..series.size { series[t] = minus(series[t], series[t - lag]) }
}

// Divides the series by 1 - x^lag.
fn take_running_sums(edit series: [Nat], lag: Size) {
  for t in lag..series.size { series[t] = series[t].add(series[t - lag]) }
}

fn minus(a: Nat, b: Nat) -> Nat { a.checked_sub(b) else panic("a count can't be negative") }

fn is_less(a: Nat, b: Nat) -> Bool { a.compare(b) < 0 }

// Where a list stands among all the lists for its tops.
pub data Place {
  total: Size,
  smaller: Nat,   // how many lists have a smaller total
  peers: Nat,     // how many have the same total, including this one
  position: Nat,  // how many of those come before it
}

pub fn Place.number(self) -> Nat { @smaller.add(@position) }

pub fn place_of(digits: [Digit], tops: [Digit]) -> Place {
  require digits.size == tops.size, every i in 0..tops.size { digits[i] <= tops[i] }

  total = digits.sum(digit => Int(digit))
  var table = Table.empty(total), position = Nat.zero(), rest = 0
  for i in reverse 0..tops.size {
    // A list that has a smaller digit here leaves more of the total to the digits after it.
    position = position.add(table.between(rest + 1, rest + digits[i]))
    rest += digits[i]
    table.add_digit(tops[i])
  }

  Place { total, smaller: table.below(total), peers: table.between(total, total), position }
}

// Returns the list that has this number, or none if there aren't that many lists.
pub fn digits_at(number: Nat, tops: [Digit]) -> List<Digit>? {
  // The total isn't known yet. Growing the table keeps the work in step with it, however generous
  // the tops are.
  max_total = tops.sum(top => Int(top))
  var reach = min(64, max_total)
  loop {
    table = Table.of(tops, reach)
    if table.at_most.find_where(count => is_less(number, count)) is some(total) {
      position = minus(number, table.below(total))
      return read_digits(table, tops, total, position)
    }

    if reach == max_total { return none }
    reach = min(2 * reach, max_total)
  }
}

pub fn count_with_total(total: Size, tops: [Digit]) -> Nat {
  Table.of(tops, total).between(total, total)
}

// `position` has to be less than `count_with_total`.
pub fn digits_with_total(total: Size, take position: Nat, tops: [Digit]) -> List<Digit> {
  read_digits(Table.of(tops, total), tops, total, position)
}

// Returns the list at a position among those with this total. `table` is the one for `tops`.
fn read_digits(take table: Table, tops: [Digit], total: Size, take position: Nat) -> List<Digit> {
  var digits = List<Digit>(), rest = total
  for top in tops {
    table.at_most.truncate(rest + 1)
    table.remove_digit(top)

    var digit: Digit = 0
    while not is_less(position, table.between(rest - digit, rest)) { digit += 1 }
    position = minus(position, table.between(rest - digit + 1, rest))
    rest -= digit
    digits.push(digit)
  }

  digits
}
