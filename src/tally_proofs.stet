// The number that a sheet has, and why it loses nothing.
part of tally

pub spec fn Forecast.fits(self, sheet: Sheet) -> Bool { same_shape(sheet.rows, @rows) }

pub spec fn Forecast.is_for(self, agreement: Agreement) -> Bool {
  @rows.size == agreement.shearers.size and every row in @rows { row.size == agreement.periods }
}

// The sheet is all that's left for this reader.
pub spec fn has_sheet(reader: Reader, sheet: Sheet, forecast: Forecast) -> Bool {
  forecast.fits(sheet) and reader.unread() == sheet_number(sheet, forecast)
}

pub spec fn sheet_number(sheet: Sheet, forecast: Forecast) -> Number {
  require forecast.fits(sheet)

  absent = absence_marks(working(sheet.rows, away_marks(sheet)))
  rest = with_marks(absent, at_work_number(sheet, forecast))
  with_marks(difference_marks(away_marks(sheet), forecast.away), rest)
}

// The part of a sheet's number that follows its absences.
spec fn at_work_number(sheet: Sheet, forecast: Forecast) -> Number {
  require forecast.fits(sheet)

  sizes_agree(sheet, forecast)
  away = away_marks(sheet)
  cells = working(sheet.rows, away)
  windows = without_marked(working(forecast.rows, away), absence_marks(cells))
  counts_number(counts_in(cells), windows)
}

spec fn away_marks(sheet: Sheet) -> [Bool] { sheet.rows.map(row => is_absent_all_day(row)) }

spec fn absence_marks(cells: [Cell]) -> [Bool] { cells.map(cell => cell is :absent) }

spec fn difference_marks(a: [Bool], b: [Bool]) -> [Bool] {
  opaque

  require a.size == b.size

  claim result.size == a.size and every i in 0..a.size { result[i] == (a[i] != b[i]) }

  range_list(0, a.size).map(i => a[i] != b[i])
}

spec fn counts_in(cells: [Cell]) -> [Count] {
  without_marked(cells.map(cell => count_in(cell)), absence_marks(cells))
}

spec fn count_in(cell: Cell) -> Count {
  if cell is :sheared(count) { count } else { 0 }
}

proof fn counts_are_filtered(at: Int, cells: [Cell]) {
  require 0 <= at <= cells.size

  claim cells[..at].filter_map(cell => if cell is :sheared(count) { some(count) } else { none })
    == kept_before(at, cells.map(cell => count_in(cell)), absence_marks(cells))

  if at > 0 { counts_are_filtered(at - 1, cells) }
}

// The cells, or the windows, of the shearers who aren't away.
spec fn working<T: Exact>(rows: [List<T>], away: [Bool]) -> [T] {
  require rows.size == away.size

  working_before(rows.size, rows, away)
}

spec fn working_before<T: Exact>(at: Int, rows: [List<T>], away: [Bool]) -> [T] {
  require 0 <= at <= rows.size, rows.size == away.size

  claim identical(result, kept_before(at, rows, away).flat_map(row => row))

  if at == 0 { return [] }
  earlier = working_before(at - 1, rows, away)
  if away[at - 1] { earlier } else { earlier + rows[at - 1] }
}

spec fn same_shape(cells: [List<Cell>], windows: [List<Window>]) -> Bool {
  cells.size == windows.size and every i in 0..cells.size { cells[i].size == windows[i].size }
}

spec fn has_row_at<T: Exact>(items: [T], row: [T], first: Int) -> Bool {
  0 <= first <= items.size - row.size
    and every i in 0..row.size { identical(items[first + i], row[i]) }
}

proof fn row_is_in_place<T: Exact>(at: Int, end: Int, rows: [List<T>], away: [Bool]) {
  require 0 <= at < end <= rows.size, rows.size == away.size, not away[at]

  claim has_row_at(working_before(end, rows, away), rows[at], working_before(at, rows, away).size)

  if at < end - 1 { row_is_in_place(at, end - 1, rows, away) }
}

proof fn same_sizes(at: Int, cells: [List<Cell>], windows: [List<Window>], away: [Bool]) {
  require 0 <= at <= cells.size, cells.size == away.size, same_shape(cells, windows)

  claim working_before(at, cells, away).size == working_before(at, windows, away).size

  if at > 0 { same_sizes(at - 1, cells, windows, away) }
}

proof fn sizes_agree(sheet: Sheet, forecast: Forecast) {
  require forecast.fits(sheet)

  spec away = away_marks(sheet)
  claim working(sheet.rows, away).size == working(forecast.rows, away).size

  same_sizes(sheet.rows.size, sheet.rows, forecast.rows, away_marks(sheet))
}

// The counts are all that's left for this reader.
spec fn has_counts(reader: Reader, counts: [Count], windows: [Window]) -> Bool {
  counts.size == windows.size and reader.unread() == counts_number(counts, windows)
}

spec fn counts_number(counts: [Count], windows: [Window]) -> Number {
  require counts.size == windows.size

  with_marks(escape_marks(counts, windows), escapes_from(0, counts, windows))
}

spec fn escape_marks(counts: [Count], windows: [Window]) -> [Bool] {
  opaque

  require counts.size == windows.size

  claim result.size == counts.size
  claim every i in 0..counts.size { result[i] == not windows[i].has(counts[i]) }

  range_list(0, counts.size).map(i => not windows[i].has(counts[i]))
}

// The escaped counts from `at` on, and above them the number of all the other counts' digits.
spec fn escapes_from(at: Int, counts: [Count], windows: [Window]) -> Number {
  require 0 <= at <= counts.size, counts.size == windows.size
  decreases counts.size - at

  if at == counts.size { return digits_number(counts, windows) }
  rest = escapes_from(at + 1, counts, windows)
  if windows[at].has(counts[at]) { rest } else { windows[at].with_escaped(counts[at], rest) }
}

spec fn digits_number(counts: [Count], windows: [Window]) -> Number {
  require counts.size == windows.size

  digits = digits_before(counts.size, counts, windows)
  tops = tops_for(windows, escape_marks(counts, windows))
  Number { value: ranking.number_of(digits, tops) }
}

spec fn digits_before(at: Int, counts: [Count], windows: [Window]) -> [Digit] {
  require 0 <= at <= counts.size, counts.size == windows.size

  kept_before(at, all_digits(counts, windows), escape_marks(counts, windows))
}

// An escaped count has a 0 here, which is never sent.
spec fn all_digits(counts: [Count], windows: [Window]) -> [Digit] {
  opaque

  require counts.size == windows.size

  claim result.size == counts.size
  claim every i in 0..counts.size {
    if windows[i].has(counts[i]) { result[i] == windows[i].digit_of(counts[i]) }
  }

  range_list(0, counts.size)
    .map(i => if windows[i].has(counts[i]) { windows[i].digit_of(counts[i]) } else { Digit(0) })
}

spec fn tops_for(windows: [Window], escaped: [Bool]) -> [Digit] {
  require windows.size == escaped.size

  without_marked(windows, escaped).map(window => window.top())
}

proof fn digits_fit(at: Int, counts: [Count], windows: [Window]) {
  require 0 <= at <= counts.size, counts.size == windows.size

  spec inside = kept_before(at, windows, escape_marks(counts, windows))
  claim ranking.fits(digits_before(at, counts, windows), inside.map(window => window.top()))

  if at > 0 { digits_fit(at - 1, counts, windows) }
}

spec fn without_marked<T: Exact>(items: [T], marks: [Bool]) -> [T] {
  require items.size == marks.size

  kept_before(items.size, items, marks)
}

spec fn kept_before<T: Exact>(at: Int, items: [T], marks: [Bool]) -> [T] {
  require 0 <= at <= items.size, items.size == marks.size

  claim result.size == unmarked_before(at, marks)
  claim every i in 0..at {
    if not marks[i] {
      unmarked_before(i, marks) < result.size
        and identical(result[unmarked_before(i, marks)], items[i])
    }
  }

  if at == 0 { return [] }
  earlier = kept_before(at - 1, items, marks)
  if marks[at - 1] { earlier } else { earlier + [items[at - 1]] }
}

spec fn unmarked_before(at: Int, marks: [Bool]) -> Int {
  require 0 <= at <= marks.size

  claim 0 <= result <= at

  if at == 0 { 0 } else { unmarked_before(at - 1, marks) + Int(not marks[at - 1]) }
}
