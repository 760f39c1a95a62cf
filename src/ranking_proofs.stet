// What the numbering is, and why it loses nothing and wastes nothing.
part of ranking

// A list comes back from its number.
pub fn list_comes_back(digits: [Digit], tops: [Digit]) -> Bool {
  proved require fits(digits, tops)

  claim result

  found = digits_at(place_of(digits, tops).number(), tops) else return false
  found == digits
}

// No number is skipped: any that's less than some list's number belongs to a list too.
pub fn no_number_is_skipped(number: Nat, digits: [Digit], tops: [Digit]) -> Bool {
  proved require fits(digits, tops) and number.value() < number_of(digits, tops)

  claim result

  proof number_is_in_range(digits, tops)
  proof never_falls(tops, digits.sum(), tops.sum())
  found = digits_at(number, tops) else return false
  place_of(found, tops).number().compare(number) == 0
}

pub spec fn fits(digits: [Digit], tops: [Digit]) -> Bool {
  digits.size == tops.size and every i in 0..tops.size { digits[i] <= tops[i] }
}

// How many lists add up to `total` or less. Those that reach it exactly have a first digit from 0
// to its top, and other digits that make up the rest.
pub spec fn lists_up_to(tops: [Digit], total: Int) -> Int {
  decreases (tops.size, max(total + 1, 0))

  if total < 0 { return 0 }
  if tops.size == 0 { return 1 }
  exact = lists_up_to(tops[1..], total) - lists_up_to(tops[1..], total - tops[0] - 1)
  lists_up_to(tops, total - 1) + exact
}

pub spec fn lists_with(tops: [Digit], total: Int) -> Int {
  lists_up_to(tops, total) - lists_up_to(tops, total - 1)
}

// How many lists have this total, and a first digit that's less than `digit`.
spec fn starting_below(tops: [Digit], total: Int, digit: Int) -> Int {
  require tops.size > 0

  lists_up_to(tops[1..], total) - lists_up_to(tops[1..], total - digit)
}

// How many lists have the same total as `digits`, and come before it in dictionary order.
pub spec fn position_of(digits: [Digit], tops: [Digit]) -> Int {
  if digits.size == 0 or tops.size == 0 { return 0 }
  starting_below(tops, digits.sum(), digits[0]) + position_of(digits[1..], tops[1..])
}

pub spec fn number_of(digits: [Digit], tops: [Digit]) -> Int {
  lists_up_to(tops, digits.sum() - 1) + position_of(digits, tops)
}

// How many lists with this total come before all of those that start with `prefix`.
spec fn passed_by(prefix: [Digit], tops: [Digit], total: Int) -> Int {
  if prefix.size == 0 or prefix.size > tops.size { return 0 }
  last = prefix.size - 1
  passed_by(prefix[..last], tops, total)
    + starting_below(tops[last..], total - prefix[..last].sum(), prefix[last])
}

spec fn term(series: [Nat], t: Int) -> Int {
  if 0 <= t < series.size { series[t].value() } else { 0 }
}

spec fn Table.is_for(self, tops: [Digit]) -> Bool {
  every t in 0..@at_most.size { @at_most[t].value() == lists_up_to(tops, t) }
}

proof fn passed_by_all(digits: [Digit], tops: [Digit], total: Int, size: Int) {
  require digits.size == tops.size, digits.sum() == total, 0 <= size <= tops.size

  claim passed_by(digits[..size], tops, total) + position_of(digits[size..], tops[size..])
    == position_of(digits, tops)

  if size > 0 { passed_by_all(digits, tops, total, size - 1) }
}

pub proof fn never_falls(tops: [Digit], low: Int, high: Int) {
  require low <= high
  decreases (tops.size, high - low)

  claim lists_up_to(tops, low) <= lists_up_to(tops, high)

  if tops.size > 0 and low < high {
    never_falls(tops, low, high - 1)
    never_falls(tops[1..], high - tops[0] - 1, high)
  }
}

proof fn table_rises(table: Table, tops: [Digit], lag: Int) {
  require table.is_for(tops), lag >= 0

  claim every t in lag..table.at_most.size {
    table.at_most[t - lag].value() <= table.at_most[t].value()
  } by {
    never_falls(tops, t - lag, t)
  }
}

pub proof fn number_is_in_range(digits: [Digit], tops: [Digit]) {
  require fits(digits, tops)

  claim 0 <= position_of(digits, tops) < lists_with(tops, digits.sum())
  claim digits.sum() <= tops.sum()

  if tops.size > 0 {
    number_is_in_range(digits[1..], tops[1..])
    never_falls(tops[1..], digits[1..].sum(), digits.sum())
    never_falls(tops[1..], digits.sum() - tops[0] - 1, digits[1..].sum() - 1)
  }
}

proof fn smaller_totals_come_first(a: [Digit], b: [Digit], tops: [Digit]) {
  require fits(a, tops), fits(b, tops)

  claim if a.sum() < b.sum() { number_of(a, tops) < number_of(b, tops) }

  number_is_in_range(a, tops)
  number_is_in_range(b, tops)
  if a.sum() < b.sum() { never_falls(tops, a.sum(), b.sum() - 1) }
}

pub proof fn numbers_differ(a: [Digit], b: [Digit], tops: [Digit]) {
  require fits(a, tops), fits(b, tops), number_of(a, tops) == number_of(b, tops)

  claim a == b

  smaller_totals_come_first(a, b, tops)
  smaller_totals_come_first(b, a, tops)
  if tops.size > 0 {
    // Within one total, a larger first digit leaves a smaller total for the rest.
    number_is_in_range(a[1..], tops[1..])
    number_is_in_range(b[1..], tops[1..])
    if a[0] < b[0] { never_falls(tops[1..], b[1..].sum(), a[1..].sum() - 1) }
    if b[0] < a[0] { never_falls(tops[1..], a[1..].sum(), b[1..].sum() - 1) }
    numbers_differ(a[1..], b[1..], tops[1..])
  }
}

pub proof fn every_total_is_reached(tops: [Digit], total: Int) {
  require 0 <= total <= tops.sum()

  claim lists_with(tops, total) > 0

  if tops.size > 0 {
    rest = max(total - tops[0], 0)
    every_total_is_reached(tops[1..], rest)
    never_falls(tops[1..], rest, total)
  }
}
