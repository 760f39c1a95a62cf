// A day's tally sheet, and its text. A line looks like "Aroha: 44 0 - 41 = 85", where a dash is a
// period that the shearer was absent for, and the total may be left out. If the agreement has a
// start, there's also a line such as "date: 2027-01-05".
part sheet_proofs

import time { Date }
import ./agreement { Agreement, is_trimmed, is_usable_name, is_white }
import ./calendar { Day, Start }
import ./entries { Entry, Mistake, label_of, value_of }

pub type Count = Int where it >= 0
pub type Cell = absent | sheared(Count)

// There's a row for each shearer, in the agreement's order, with a cell for each period.
// It has a day just if the agreement has a start.
pub data Sheet { rows: List<List<Cell>>, day: Day? = none }

pub fn Sheet.fits(self, agreement: Agreement) -> Bool {
  rows_fit(@rows, agreement) and (@day is none) == (agreement.start is none)
}

fn rows_fit(rows: [List<Cell>], agreement: Agreement) -> Bool {
  rows.size == agreement.shearers.size and rows.all(row => row.size == agreement.periods)
}

// A sheet that's known to have a day, as every one in the office's log does.
pub data DatedSheet { rows: List<List<Cell>>, day: Day }

pub fn DatedSheet.fits(self, agreement: Agreement) -> Bool {
  rows_fit(@rows, agreement) and agreement.start is not none
}

pub fn DatedSheet.to_sheet(self) -> Sheet { Sheet { rows: @rows, day: @day } }

pub fn DatedSheet.cells(self) -> List<Cell> { @rows.flat_map(row => row) }

pub fn DatedSheet.has_sheep(self) -> Bool { @rows.any(row => row.any(cell => cell.sheep() > 0)) }

// Any earlier date will do for yesterday, since crews take days off. With no dates, any sheet will.
pub fn Sheet.follows(self, yesterday: Sheet?) -> Bool {
  if yesterday is some(base) and base.day is some(earlier) and @day is some(day) {
    return earlier < day
  }

  true
}

// `unfinished_line` is the text's last line, if its very last character is a digit of a count.
// Nothing then shows that the count is whole.
pub data Parsed { sheet: Sheet, unfinished_line: Text? }

// The lines may be in any order. A shearer with no line is a mistake, and isn't taken to be absent.
pub fn parse(text: Str, agreement: Agreement) -> Parsed {
  claim never panics

  // It returns the sheet that's written, and refuses only a text that isn't a sheet.
  claim if succeeds {
    result.sheet.is_written_in(entries.lines_in(text), agreement)
  }

  claim every sheet: Sheet {
    if sheet.is_written_in(entries.lines_in(text), agreement) { succeeds and result.sheet == sheet }
  }

  spec lines = entries.lines_in(text)
  written = entries.parse(text)
  day = if agreement.start is some(start) { some(parse_date_line(written, start)) } else { none }
  var rows = List.filled(agreement.shearers.size, List<Cell>())
  var last_row: Entry? = none
  for done, entry in written {
    invariant every i in 0..done {
      is_date_line(lines[i], agreement) or is_line_of(lines[i], rows, agreement)
    }

    invariant every i in 0..done {
      every j in 0..i { label_of(lines[i]) != label_of(lines[j]) }
    }

    invariant every k, row in rows {
      row.size == 0
        or (row.size == agreement.periods
          and any i in 0..done { shearer_on(lines[i], agreement) == k })
    }

    invariant every sheet: Sheet {
      if sheet.is_written_in(lines, agreement) {
        every k, row in rows { row.size == 0 or row == sheet.rows[k] }
      }
    }

    if day is not none and entry.label == calendar.label { continue }
    prove entry.label == label_of(lines[done]) and entry.value == value_of(lines[done])
    prove agreement.find_shearer(entry.label) == shearer_on(lines[done], agreement)
    at = agreement.find_shearer(entry.label)
      else fail entry.mistake("{entry.label} isn't in the agreement")

    if not rows[at].is_empty() { fail entry.mistake("{entry.label} was given already") }
    rows[at] = parse_row(entry, agreement.periods)
    last_row = entry
  }

  if rows.find_where(row => row.is_empty()) is some(at) {
    name = agreement.shearers[at].name
    fail Mistake { message: "there's no line for {name}. Write - for each period of absence" }
  }

  Parsed { sheet: Sheet { rows, day }, unfinished_line: unfinished_line(text, last_row) }
}

// `last_row` is the last of the shearers' entries. A comment or the date may come after it.
fn unfinished_line(text: Str, last_row: Entry?) -> Text? {
  entry = try last_row
  if entry.value.has('=') or not (try text.bytes.last()).is_digit() { return none }
  lines = text.lines()
  if entry.line_number == lines.size { try lines.last() } else { none }
}

fn parse_date_line(written: [Entry], start: Start) -> Day {
  claim if succeeds {
    any at in 0..written.size { is_only_date(written, at, start, result) }
  }

  claim every day: Day {
    every at in 0..written.size {
      if is_only_date(written, at, start, day) { succeeds and result == day }
    }
  }

  at = written.find_where(entry => entry.label == calendar.label)
    else fail Mistake { message: "there's no line for the date, as in date: {start}" }

  if written[at + 1..].first_where(entry => entry.label == calendar.label) is some(again) {
    fail again.mistake("the date was given already")
  }

  calendar.parse_day(start, written[at].value)
    else fail written[at].mistake("expected {calendar.allowed_dates(start)}")
}

fn parse_row(entry: Entry, periods: Size) -> List<Cell> {
  claim if succeeds { result.size == periods and says_row(entry.value, result) }
  claim every meant: List<Cell> {
    if meant.size == periods and says_row(entry.value, meant) { succeeds and result == meant }
  }

  (cells, written_total) = entry.value.cut('=')
  spec words = cells.word_list()
  var row = List<Cell>()
  for word in cells.words() {
    invariant row.size <= words.size and _rest.remaining() == words[row.size..]
    invariant every i in 0..row.size { says_cell(words[i], row[i]) }

    cell = parse_cell(word)
      else fail entry.mistake("{word} isn't - or a count from 0 to {Int.max_value()}")

    row.push(cell)
  }

  prove every meant: List<Cell> {
    if says_row(entry.value, meant) { row == meant }
  }

  if row.size != periods {
    fail entry.mistake("expected {periods.with_noun("period", "periods")}, but found {row.size}")
  }

  if written_total is some(written) and not is_total_of(written.trim(), row) {
    fail entry.mistake("the counts add up to {total(row)}, not {written.trim()}")
  }

  row
}

// It compares a digit at a time, since a total may be too large for `parse_digits`.
fn is_total_of(word: Str, row: [Cell]) -> Bool {
  claim result == says_number(word, sheep_in(row))

  var rest = total(row)
  for at in reverse 0..word.size {
    invariant are_digits_of(word.bytes[..at], rest) == are_digits_of(word, sheep_in(row))

    digit = word[at].to_digit(10) else return false
    if rest % 10 != digit { return false }
    rest /= 10
  }

  rest == 0 and not word.is_empty()
}

fn parse_cell(word: Str) -> Cell? {
  claim every cell: Cell { (result == cell) == says_cell(word, cell) }

  if word == "-" { :absent } else { :sheared(try Count.of(try word.parse_digits(10))) }
}

fn Cell.text(self) -> Text {
  claim is_word(result) and says_cell(result, self)

  match self {
    :absent => "-"
    :sheared(count) => "{count}"
  }
}

fn Cell.sheep(self) -> i128 {
  match self {
    :absent => 0
    :sheared(count) => count
  }
}

fn total(cells: [Cell]) -> i128 {
  claim result == sheep_in(cells)

  cells.sum(cell => cell.sheep())
}

// A sum of nothing but absences is a dash, since 0 would look like work.
pub fn sum_text(cells: [Cell]) -> Text {
  claim (result == "-") == every cell in cells { cell is :absent }
  claim result == "-" or says_number(result, sheep_in(cells))

  if cells.all(cell => cell is :absent) { "-" } else { "{total(cells)}" }
}

// `parse` reads this back, so today's output can be tomorrow's "yesterday". A shearer who was
// absent all day has no total, since 0 would look like a day's work.
pub fn Sheet.text(self, agreement: Agreement) -> Text {
  require @fits(agreement)

  claim if agreement.has_usable_names() { @is_written_in(entries.lines_in(result), agreement) }

  spec var lines: List<List<u8>> = []
  var text = ""
  spec var heading: List<List<u8>> = []
  if agreement.start is some(start) and @day is some(day) {
    line = date_line(start, day)
    text.add("{line}\n")
    spec heading = [line.bytes]
  }

  for at, row in @rows {
    invariant lines.size == at and text == joined_lines(heading + lines)

    // Each line so far can be read back as its shearer's row.
    invariant if agreement.has_usable_names() {
      every i in 0..at {
        is_printed_line(lines[i], agreement.shearers[i].name, @rows[i])
      }
    }

    line = row_line(agreement.shearers[at].name, row)
    text.add("{line}\n")
    spec lines = lines + [line.bytes]
  }

  by_period = List.filled_by(agreement.periods, period => @rows.sum(row => row[period].sheep()))
  totals = totals_line(by_period)
  text.add("{totals}\n")
  proof if agreement.has_usable_names() {
    printed_lines_are_read(text, heading + lines, totals)
    printed_lines_say_sheet(self, heading, lines, agreement)
  }

  text
}

fn date_line(start: Start, day: Day) -> Text {
  claim is_kept(result) and result.has(':') and label_of(result) == calendar.label
  claim calendar.says_day(value_of(result), start, day)

  date = calendar.date_of(start, day)
  proof date_is_read(start, day, date)
  "{calendar.label}: {date}"
}

fn row_line(name: Str, row: [Cell]) -> Text {
  claim if is_usable_name(name) and row.size > 0 { is_printed_line(result, name, row) }

  value = row_text(row)
  proof if is_usable_name(name) and row.size > 0 { line_has_parts(name, value) }
  "{name}: {value}"
}

fn row_text(row: [Cell]) -> Text {
  claim if row.size > 0 {
    says_row(result, row) and is_trimmed(result) and not result.has('\n')
  }

  words = row.map(cell => cell.text())
  cells = words.join(" ")
  proof if row.size > 0 { joined_words_are_read(words) }
  if is_absent_all_day(row) { return cells }
  sheep = "{total(row)}"
  proof total_is_cut_off(cells, sheep)
  "{cells} = {sheep}"
}

fn totals_line(by_period: [i128]) -> Text {
  claim is_comment(result)

  words = by_period.map(sheep => "{sheep}")
  all = "{by_period.sum()}"
  "# total: {words.join(" ")} = {all}"
}

pub fn is_absent_all_day(row: [Cell]) -> Bool { row.all(cell => cell is :absent) }
