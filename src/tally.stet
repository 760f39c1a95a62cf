// Turns a sheet into a number, and back. The fields, from the lowest, are:
//
//   marks     the shearers who were absent all day, or weren't, against the forecast
//   marks     among the other shearers' cells, those that are absences
//   marks     among the remaining cells, those whose counts are outside their windows
//   escapes   each of those counts
//   the rest  the number that the enumerative coder gives to the counts inside their windows
part tally_proofs

import big { Nat }
import ./agreement { Agreement }
import ./calendar { Day }
import ./packing { Malformed, Number, Reader, Writer, with_marks }
import ./ranking { Digit }
import ./sheet { Cell, Count, Sheet, is_absent_all_day }
import ./window { Window }

// What both ends expect of a sheet before it's sent: who is away, and a window for each cell.
pub type Forecast { away: List<Bool>, rows: List<List<Window>> }
  claim @away.size == @rows.size

pub fn Forecast.of_limits(agreement: Agreement) -> Forecast {
  claim result.is_for(agreement)

  rows =
    agreement.shearers.map(shearer => { List.filled(agreement.periods, Window.of_limits(shearer)) })

  Forecast { away: List.filled(rows.size, false), rows }
}

pub fn Forecast.of_changes(agreement: Agreement, yesterday: Sheet) -> Forecast {
  require yesterday.fits(agreement)

  claim result.is_for(agreement)

  rows = List.filled_by(yesterday.rows.size, at => {
    shearer = agreement.shearers[at]
    yesterday.rows[at].map(cell => Window.of_change(shearer, cell, agreement.max_change))
  })

  Forecast { away: yesterday.rows.map(row => is_absent_all_day(row)), rows }
}

// Adds the sheet to the fields that `writer` has, and returns the whole number.
pub fn pack(take writer: Writer, sheet: Sheet, forecast: Forecast) -> Nat {
  proved require forecast.fits(sheet)

  claim never panics except [ranking.too_many_digits, "deep recursion"]
  claim result.value() == writer.below(sheet_number(sheet, forecast)).value

  proof sizes_agree(sheet, forecast)
  away = sheet.rows.map(row => is_absent_all_day(row))
  writer.put_marks(differences(away, forecast.away))

  cells = unmarked(sheet.rows, away).flat_map(row => row)
  absent = cells.map(cell => cell is :absent)
  writer.put_marks(absent)

  counts = cells.filter_map(cell => if cell is :sheared(count) { some(count) } else { none })
  prove counts == counts_in(cells) by { counts_are_filtered(cells.size, cells) }
  pack_counts(writer, counts, forecast.windows_at_work(away, absent))
}

// The day isn't part of a sheet's number, so the caller gives it.
pub fn unpack(take reader: Reader, forecast: Forecast, day: Day? = none) -> Sheet {
  claim never panics except [ranking.too_many_digits, "deep recursion"]

  // Every sheet comes back from its number.
  claim every sent: Sheet {
    if has_sheet(reader, sent, forecast) and sent.day == day { succeeds and result == sent }
  }

  claim if succeeds { forecast.fits(result) and result.day == day }

  spec start = reader
  away = differences(reader.next_marks(forecast.away.size), forecast.away)
  prove every sent: Sheet {
    if has_sheet(start, sent, forecast) { away == away_marks(sent) }
  }

  absent = reader.next_marks(forecast.windows_of_workers(away).size)
  prove every sent: Sheet {
    if has_sheet(start, sent, forecast) { absent == absence_marks(working(sent.rows, away)) }
  }

  counts = unpack_counts(reader, forecast.windows_at_work(away, absent))
  prove every sent: Sheet {
    if has_sheet(start, sent, forecast) { counts == counts_in(working(sent.rows, away)) }
  }

  var rows = forecast.rows.map(row => List.filled(row.size, Cell.absent))
  var cells_read = 0, counts_read = 0
  for at, is_away in away {
    // Cells are filled in where they stand, so the sheet keeps the forecast's shape.
    invariant same_shape(rows, forecast.rows)
    invariant cells_read == working_before(at, forecast.rows, away).size
    invariant cells_read <= absent.size and counts_read == unmarked_before(cells_read, absent)
    invariant every i in at..rows.size { is_absent_all_day(rows[i]) }
    invariant every sent: Sheet {
      if has_sheet(start, sent, forecast) {
        every i in 0..at { rows[i] == sent.rows[i] }
      }
    }

    if is_away { continue }
    proof row_is_in_place(at, away.size, forecast.rows, away)
    spec first = cells_read
    prove every sent: Sheet {
      if has_sheet(start, sent, forecast) {
        has_row_at(working(sent.rows, away), sent.rows[at], first)
      }
    } by {
      row_is_in_place(at, away.size, sent.rows, away)
      same_sizes(at, sent.rows, forecast.rows, away)
    }

    for period, edit cell in rows[at] {
      invariant cells_read == first + period and counts_read == unmarked_before(cells_read, absent)
      invariant every i in period..rows[at].size { rows[at][i] is :absent }
      invariant every sent: Sheet {
        if has_sheet(start, sent, forecast) {
          every i in 0..period { rows[at][i] == sent.rows[at][i] }
        }
      }

      if not absent[cells_read] {
        cell = :sheared(counts[counts_read])
        counts_read += 1
      }

      cells_read += 1
    }
  }

  Sheet { rows, day }
}

fn pack_counts(take writer: Writer, counts: [Count], windows: [Window]) -> Nat {
  require counts.size == windows.size

  claim never panics except [ranking.too_many_digits, "deep recursion"]
  claim result.value() == writer.below(counts_number(counts, windows)).value

  spec start = writer
  escaped = List.filled_by(counts.size, at => not windows[at].has(counts[at]))
  prove escaped == escape_marks(counts, windows)
  writer.put_marks(escaped)

  var digits = List<Digit>()
  for at, window in windows {
    invariant digits == digits_before(at, counts, windows)
    invariant writer.below(escapes_from(at, counts, windows))
      == start.below(counts_number(counts, windows))

    if escaped[at] {
      window.put_escaped(edit writer, counts[at])
    } else {
      digits.push(window.digit_of(counts[at]))
    }
  }

  proof digits_fit(counts.size, counts, windows)
  writer.finish(ranking.place_of(digits, tops_of(windows, escaped)).number())
}

fn unpack_counts(take reader: Reader, windows: [Window]) -> List<Count> {
  claim never panics except [ranking.too_many_digits, "deep recursion"]
  claim if succeeds { result.size == windows.size }
  claim every sent: List<Count> {
    if has_counts(reader, sent, windows) { succeeds and result == sent }
  }

  spec start = reader
  escaped = reader.next_marks(windows.size)
  var counts = List.filled(windows.size, Count(0))
  for at, window in windows {
    invariant every sent: List<Count> {
      if has_counts(start, sent, windows) {
        escaped == escape_marks(sent, windows)
          and reader.unread() == escapes_from(at, sent, windows)
          and every i in 0..at {
            if escaped[i] { counts[i] == sent[i] }
          }
      }
    }

    if escaped[at] { counts[at] = window.next_escaped(edit reader) }
  }

  prove every sent: List<Count> {
    if has_counts(start, sent, windows) {
      ranking.fits(digits_before(sent.size, sent, windows), tops_for(windows, escaped))
    }
  } by {
    digits_fit(sent.size, sent, windows)
  }

  digits = ranking.digits_at(reader.finish(), tops_of(windows, escaped)) else fail Malformed {}
  var digits_read = 0
  for at, window in windows {
    invariant digits_read == unmarked_before(at, escaped)
    invariant every sent: List<Count> {
      if has_counts(start, sent, windows) {
        digits == digits_before(sent.size, sent, windows) and every i in 0..windows.size {
          if i < at or escaped[i] { counts[i] == sent[i] }
        }
      }
    }

    if escaped[at] { continue }
    counts[at] = window.count_at(digits[digits_read])
    digits_read += 1
  }

  counts
}

// The windows of the cells that have counts.
fn Forecast.windows_at_work(self, away: [Bool], absent: [Bool]) -> List<Window> {
  proved require away.size == @rows.size and absent.size == working(@rows, away).size

  claim result == without_marked(working(@rows, away), absent)

  unmarked(@windows_of_workers(away), absent)
}

// The windows of the shearers who aren't away.
fn Forecast.windows_of_workers(self, away: [Bool]) -> List<Window> {
  proved require away.size == @rows.size

  claim result == working(@rows, away)

  unmarked(@rows, away).flat_map(row => row)
}

fn tops_of(windows: [Window], escaped: [Bool]) -> List<Digit> {
  require windows.size == escaped.size

  claim result == tops_for(windows, escaped)

  unmarked(windows, escaped).map(window => window.top())
}

fn differences(a: [Bool], b: [Bool]) -> List<Bool> {
  require a.size == b.size

  claim result == difference_marks(a, b)

  List.filled_by(a.size, at => a[at] != b[at])
}

fn unmarked<T: Copy>(items: [T], marks: [Bool]) -> List<T> {
  require items.size == marks.size

  claim identical(result, without_marked(items, marks))

  var kept = List<T>()
  for at, item in items {
    if not marks[at] { kept.push(item) }
  }

  kept
}
