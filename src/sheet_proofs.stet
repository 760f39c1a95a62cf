// What it means for a text to say a sheet, and why a printed sheet does.
part of sheet

// A printed sheet is read back with the same date, counts and absences.
pub fn printed_sheet_comes_back(sheet: Sheet, agreement: Agreement) -> Bool {
  proved require sheet.fits(agreement) and agreement.has_usable_names()

  claim succeeds and result

  parse(sheet.text(agreement), agreement).sheet == sheet
}

// Each shearer has just one of these lines, and it says that shearer's row. So does the date, if
// there is one.
pub spec fn Sheet.is_written_in(self, lines: [[u8]], agreement: Agreement) -> Bool {
  @fits(agreement)
    and @has_date_in(lines, agreement)
    and (every line in lines {
      is_date_line(line, agreement) or is_line_of(line, @rows, agreement)
    })
    and (every at in 0..@rows.size {
      any line in lines { shearer_on(line, agreement) == at }
    })
    and every i in 0..lines.size {
      every j in 0..i { label_of(lines[i]) != label_of(lines[j]) }
    }
}

spec fn Sheet.has_date_in(self, lines: [[u8]], agreement: Agreement) -> Bool {
  start = agreement.start else return true
  day = @day else return false
  any line in lines {
    is_date_line(line, agreement) and calendar.says_day(value_of(line), start, day)
  }
}

spec fn is_date_line(line: [u8], agreement: Agreement) -> Bool {
  agreement.start is not none and line.has(':') and label_of(line) == calendar.label
}

spec fn is_only_date(written: [Entry], at: Int, start: Start, day: Day) -> Bool {
  0 <= at < written.size
    and calendar.says_day(written[at].value, start, day)
    and every i, entry in written { (entry.label == calendar.label) == (i == at) }
}

spec fn is_line_of(line: [u8], rows: [List<Cell>], agreement: Agreement) -> Bool {
  at = shearer_on(line, agreement) else return false
  line.has(':')
    and 0 <= at < rows.size
    and rows[at].size == agreement.periods
    and says_row(value_of(line), rows[at])
}

spec fn shearer_on(line: [u8], agreement: Agreement) -> Int? {
  if is_date_line(line, agreement) { return none }
  agreement.shearers.find_where(shearer => shearer.name == label_of(line))
}

// There's a word for each cell, and any total after them is right.
spec fn says_row(text: [u8], row: [Cell]) -> Bool {
  opaque

  (cells, ending) = text.cut('=')
  words = cells.word_list()
  words.size == row.size
    and (every i, cell in row { says_cell(words[i], cell) })
    and if ending is some(written) { says_number(written.trim(), sheep_in(row)) } else { true }
}

spec fn says_number(word: [u8], number: Int) -> Bool {
  word.size > 0 and are_digits_of(word, number)
}

spec fn are_digits_of(digits: [u8], number: Int) -> Bool {
  (every byte in digits { byte is '0'..='9' }) and value_of_digits(digits, 10) == number
}

spec fn says_cell(word: [u8], cell: Cell) -> Bool {
  match cell {
    :absent => word == "-"
    :sheared(count) => word.parse_digits(10) == count
  }
}

spec fn sheep_in(cells: [Cell]) -> Int {
  cells.sum(cell => if cell is :sheared(count) { Int(count) } else { 0 })
}

// It could be a printed cell or total.
spec fn is_word(text: [u8]) -> Bool {
  text.size > 0 and every byte in text { byte is '-' | '0'..='9' }
}

spec fn is_one_line(text: [u8]) -> Bool { is_trimmed(text) and not text.has('\n') }

spec fn is_comment(line: [u8]) -> Bool { is_one_line(line) and line[0] == '#' }

spec fn is_kept(line: [u8]) -> Bool {
  is_one_line(line) and line[0] != '#' and not line.starts_with("\u{feff}")
}

spec fn is_printed_line(line: [u8], name: [u8], row: [Cell]) -> Bool {
  is_kept(line) and line.has(':') and label_of(line) == name and says_row(value_of(line), row)
}

spec fn joined_lines(lines: [[u8]]) -> [u8] { lines.flat_map(line => line + "\n") }

proof fn joined_words_are_read(words: [[u8]]) {
  require words.size > 0, every word in words { is_word(word) }

  claim words.join(" ").word_list() == words
  claim is_one_line(words.join(" ")) and not words.join(" ").has('=')

  last = words.size - 1
  prove words[last].word_list() == [words[last]]
  if last > 0 { joined_words_are_read(words[..last]) }
}

proof fn total_is_cut_off(cells: [u8], sheep: [u8]) {
  require not cells.has('='), is_word(sheep)

  spec parts = (cells + " = " + sheep).cut('=')
  claim parts.0.word_list() == cells.word_list()
  claim parts.1 is some(ending) and ending.trim() == sheep

  cut_join(cells + " ", '=', " " + sheep)
  trimming_keeps(sheep)
}

proof fn trimming_keeps(text: [u8]) {
  require is_trimmed(text)

  claim text.trim() == text and (" " + text).trim() == text
}

proof fn line_has_parts(name: [u8], value: [u8]) {
  require is_usable_name(name), is_one_line(value)

  spec line = name + ": " + value
  claim is_kept(line) and line.has(':')
  claim label_of(line) == name and value_of(line) == value

  trimming_keeps(value)
}

proof fn joined_lines_are_split(lines: [[u8]]) {
  require every line in lines { is_one_line(line) }

  claim joined_lines(lines).line_list() == lines

  if lines.size > 0 {
    joined_lines_are_split(lines[1..])
    prove joined_lines(lines) == lines[0] + "\n" + joined_lines(lines[1..])
  }
}

proof fn printed_lines_are_read(text: Str, lines: [[u8]], comment: [u8]) {
  require every line in lines { is_kept(line) }
  require is_comment(comment), text == joined_lines(lines + [comment])

  claim entries.lines_in(text) == lines

  all = lines + [comment]
  joined_lines_are_split(all)
  only_comment_is_dropped(lines, comment)
}

proof fn only_comment_is_dropped(lines: [[u8]], comment: [u8]) {
  require is_comment(comment), every line in lines { is_kept(line) }

  claim entries.without_comments(lines + [comment]) == lines

  no_line_is_dropped(lines)
}

proof fn no_line_is_dropped(lines: [[u8]]) {
  require every line in lines { is_kept(line) }

  claim entries.without_comments(lines) == lines

  if lines.last() is some(last) {
    no_line_is_dropped(lines[..lines.size - 1])
    trimming_keeps(last)
  }
}

proof fn date_is_read(start: Start, day: Day, date: Date) {
  require time.epoch_day(date) == time.epoch_day(start) + day

  spec line = "date: " + time.date_text(date)
  claim is_kept(line) and line.has(':') and label_of(line) == calendar.label
  claim calendar.says_day(value_of(line), start, day)

  time.date_text_round_trip(date, time.date_text(date))
  line_has_parts(calendar.label, time.date_text(date))
}

// `heading` is the date's line, if there is one.
spec fn is_printed_heading(heading: [[u8]], sheet: Sheet, agreement: Agreement) -> Bool {
  heading.size == Int(agreement.start is not none)
    and sheet.has_date_in(heading, agreement)
    and every line in heading { is_kept(line) and is_date_line(line, agreement) }
}

proof fn printed_lines_say_sheet(
  sheet: Sheet,
  heading: [[u8]],
  lines: [[u8]],
  agreement: Agreement,
) {
  require agreement.has_usable_names(), sheet.fits(agreement), lines.size == sheet.rows.size
  require is_printed_heading(heading, sheet, agreement)
  require every i, line in lines {
    is_printed_line(line, agreement.shearers[i].name, sheet.rows[i])
  }

  claim sheet.is_written_in(heading + lines, agreement)
}
