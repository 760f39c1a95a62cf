// The number that a sheet has, and why it loses nothing.
part of tally

// The counts are all that's left for this reader.
spec fn has_counts(reader: Reader, counts: [Count], windows: [Window]) -> Bool {
  counts.size == windows.size and reader.unread() == counts_number(counts, windows)
}

spec fn counts_number(counts: [Count], windows: [Window]) -> Number {
  require counts.size == windows.size

  with_marks(escape_marks(counts, windows), escapes_from(0, counts, windows))
}

spec fn escape_marks(counts: [Count], windows: [Window]) -> [Bool] {
  opaque

  require counts.size == windows.size

  claim result.size == counts.size
  claim every i in 0..counts.size { result[i] == not windows[i].has(counts[i]) }

  range_list(0, counts.size).map(i => not windows[i].has(counts[i]))
}

// The escaped counts from `at` on, and above them the number of all the other counts' digits.
spec fn escapes_from(at: Int, counts: [Count], windows: [Window]) -> Number {
  require 0 <= at <= counts.size, counts.size == windows.size
  decreases counts.size - at

  if at == counts.size { return digits_number(counts, windows) }
  rest = escapes_from(at + 1, counts, windows)
  if windows[at].has(counts[at]) { rest } else { windows[at].with_escaped(counts[at], rest) }
}

spec fn digits_number(counts: [Count], windows: [Window]) -> Number {
  require counts.size == windows.size

  digits = digits_before(counts.size, counts, windows)
  tops = tops_for(windows, escape_marks(counts, windows))
  Number { value: ranking.number_of(digits, tops) }
}

spec fn digits_before(at: Int, counts: [Count], windows: [Window]) -> [Digit] {
  require 0 <= at <= counts.size, counts.size == windows.size

  kept_before(at, all_digits(counts, windows), escape_marks(counts, windows))
}

// An escaped count has a 0 here, which is never sent.
spec fn all_digits(counts: [Count], windows: [Window]) -> [Digit] {
  opaque

  require counts.size == windows.size

  claim result.size == counts.size
  claim every i in 0..counts.size {
    if windows[i].has(counts[i]) { result[i] == windows[i].digit_of(counts[i]) }
  }

  range_list(0, counts.size)
    .map(i => if windows[i].has(counts[i]) { windows[i].digit_of(counts[i]) } else { Digit(0) })
}

spec fn tops_for(windows: [Window], escaped: [Bool]) -> [Digit] {
  require windows.size == escaped.size

  without_marked(windows, escaped).map(window => window.top())
}

proof fn digits_fit(at: Int, counts: [Count], windows: [Window]) {
  require 0 <= at <= counts.size, counts.size == windows.size

  spec inside = kept_before(at, windows, escape_marks(counts, windows))
  claim ranking.fits(digits_before(at, counts, windows), inside.map(window => window.top()))

  if at > 0 { digits_fit(at - 1, counts, windows) }
}

spec fn without_marked<T: Exact>(items: [T], marks: [Bool]) -> [T] {
  require items.size == marks.size

  kept_before(items.size, items, marks)
}

spec fn kept_before<T: Exact>(at: Int, items: [T], marks: [Bool]) -> [T] {
  require 0 <= at <= items.size, items.size == marks.size

  claim result.size == unmarked_before(at, marks)
  claim every i in 0..at {
    if not marks[i] {
      unmarked_before(i, marks) < result.size
        and identical(result[unmarked_before(i, marks)], items[i])
    }
  }

  if at == 0 { return [] }
  earlier = kept_before(at - 1, items, marks)
  if marks[at - 1] { earlier } else { earlier + [items[at - 1]] }
}

spec fn unmarked_before(at: Int, marks: [Bool]) -> Int {
  require 0 <= at <= marks.size

  claim 0 <= result <= at

  if at == 0 { 0 } else { unmarked_before(at - 1, marks) + Int(not marks[at - 1]) }
}
