// Why the checks catch the commonest slips every time, and not just nearly always.
part of check

spec fn differ_only_at<T: Exact>(a: [T], b: [T], at: Int) -> Bool {
  0 <= at < a.size
    and a.size == b.size
    and not identical(a[at], b[at])
    and every i in 0..a.size { i == at or identical(a[i], b[i]) }
}

// The two texts are the same, but that two different neighbors have changed places.
spec fn has_swap(typed: [u8], sent: [u8], at: Int) -> Bool {
  0 <= at < sent.size - 1
    and typed.size == sent.size
    and sent[at] != sent[at + 1]
    and typed[at] == sent[at + 1]
    and typed[at + 1] == sent[at]
    and every i in 0..sent.size { i == at or i == at + 1 or typed[i] == sent[i] }
}

spec fn lacks_last_character(typed: [u8], sent: [u8]) -> Bool {
  typed.size == sent.size - 1 and every i in 0..typed.size { typed[i] == sent[i] }
}

pub spec fn has_slip(typed: [u8], sent: [u8], at: Int) -> Bool {
  differ_only_at(typed, sent, at)
    or has_swap(typed, sent, at)
    or (at == typed.size and lacks_last_character(typed, sent))
}

// A slip changes the number by a product of factors that are each at most the alphabet's size.
pub proof fn slip_changes_remainder(alphabet: Alphabet, typed: [u8], sent: [u8], at: Int) {
  require has_slip(typed, sent, at)
  require every character in typed { alphabet.characters.has(character) }
  require every character in sent { alphabet.characters.has(character) }
  decreases at

  claim not is_multiple(alphabet.value_of(typed) - alphabet.value_of(sent))

  base = alphabet.characters.size
  alphabet_is_small(alphabet)
  if at > 0 {
    slip_changes_remainder(alphabet, typed[1..], sent[1..], at - 1)
    change = alphabet.value_of(typed[1..]) - alphabet.value_of(sent[1..])
    product_is_no_multiple(base, change)
  } else if has_swap(typed, sent, 0) {
    step = (alphabet.characters.find(sent[0]) else 0) - (alphabet.characters.find(sent[1]) else 0)

    // The first digit falls by `step`, and the second, which is worth `base`, rises by as much.
    prove alphabet.value_of(typed) - alphabet.value_of(sent) == (base - 1) * step
    product_is_no_multiple(base - 1, step)
  }
}

pub spec fn is_multiple(number: Int) -> Bool { number.floor_mod(radix) == 0 }

proof fn alphabet_is_small(alphabet: Alphabet) {
  claim alphabet.characters.size <= 94

  pigeonhole_in_range(alphabet.characters, character => Int(character), 33, 127)
}

// This is Euclid's lemma. If the product were a multiple, so would be one with a smaller factor.
proof fn product_is_no_multiple(factor: Int, number: Int) {
  require 1 <= factor <= 94, not is_multiple(number)
  decreases factor

  claim not is_multiple(factor * number)

  if factor > 1 {
    // This is where the radix has to be prime. Each factor is tried in turn.
    prove radix % factor != 0 by { cases factor }
    product_is_no_multiple(radix % factor, number)
  }
}

// The sheets are the same but for one cell, where neither has a count of 8,190 or more. The check
// has only 8,191 values, so each larger count shares one with a smaller count or an absence.
pub spec fn differ_in_one_cell(a: Sheet, b: Sheet, at: Int, period: Int) -> Bool {
  differ_only_at(a.rows, b.rows, at)
    and differ_only_at(a.rows[at], b.rows[at], period)
    and code_of(a.rows[at][period]) < radix
    and code_of(b.rows[at][period]) < radix
}

pub proof fn one_cell_changes_check(a: Sheet, b: Sheet, at: Int, period: Int, end: Int) {
  require differ_in_one_cell(a, b, at, period), 0 <= end <= a.rows.size

  claim (after_rows(a.rows, end) == after_rows(b.rows, end)) == (end <= at)

  if end > 0 {
    last = end - 1
    one_cell_changes_check(a, b, at, period, last)
    (start_a, start_b) = (after_rows(a.rows, last), after_rows(b.rows, last))
    if last == at {
      difference_appears(start_a, a.rows[at], b.rows[at], period, a.rows[at].size)
    } else {
      difference_stays(start_a, start_b, a.rows[last], a.rows[last].size)
    }
  }
}

pub spec fn after_rows(rows: [List<Cell>], end: Int) -> Check {
  require 0 <= end <= rows.size

  if end == 0 { return 1 }
  after_cells(after_rows(rows, end - 1), rows[end - 1], rows[end - 1].size)
}

spec fn after_cells(start: Check, row: [Cell], end: Int) -> Check {
  require 0 <= end <= row.size

  if end == 0 { start } else { after_cell(after_cells(start, row, end - 1), row[end - 1]) }
}

spec fn after_cell(check: Check, cell: Cell) -> Check {
  opaque

  (check * multiplier + code_of(cell)) % radix
}

spec fn code_of(cell: Cell) -> Int {
  if cell is :sheared(count) { count + 1 } else { 0 }
}

proof fn difference_appears(start: Check, a: [Cell], b: [Cell], period: Int, end: Int) {
  require differ_only_at(a, b, period), code_of(a[period]) < radix, code_of(b[period]) < radix
  require 0 <= end <= a.size

  claim (after_cells(start, a, end) == after_cells(start, b, end)) == (end <= period)

  if end > 0 { difference_appears(start, a, b, period, end - 1) }
}

proof fn difference_stays(a: Check, b: Check, row: [Cell], end: Int) {
  require 0 <= end <= row.size

  claim (after_cells(a, row, end) == after_cells(b, row, end)) == (a == b)

  if end > 0 { difference_stays(a, b, row, end - 1) }
}
