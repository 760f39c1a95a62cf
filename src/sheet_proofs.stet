// What it means for a text to say a sheet.
part of sheet

// Each shearer has just one of these lines, and it says that shearer's row.
pub spec fn Sheet.is_written_in(self, lines: [[u8]], agreement: Agreement) -> Bool {
  @fits(agreement)
    and (every line in lines { is_line_of(line, @rows, agreement) })
    and (every at in 0..@rows.size {
      any line in lines { shearer_on(line, agreement) == at }
    })
    and every i in 0..lines.size {
      every j in 0..i { label_of(lines[i]) != label_of(lines[j]) }
    }
}

spec fn is_line_of(line: [u8], rows: [List<Cell>], agreement: Agreement) -> Bool {
  at = shearer_on(line, agreement) else return false
  line.has(':')
    and 0 <= at < rows.size
    and rows[at].size == agreement.periods
    and says_row(value_of(line), rows[at])
}

spec fn shearer_on(line: [u8], agreement: Agreement) -> Int? {
  agreement.shearers.find_where(shearer => shearer.name == label_of(line))
}

// There's a word for each cell, and any total after them is right.
spec fn says_row(text: [u8], row: [Cell]) -> Bool {
  opaque

  (cells, ending) = text.cut('=')
  words = cells.word_list()
  words.size == row.size
    and (every i, cell in row { says_cell(words[i], cell) })
    and if ending is some(written) { written.trim() == signed_decimal(sheep_in(row)) } else { true }
}

spec fn says_cell(word: [u8], cell: Cell) -> Bool {
  match cell {
    :absent => word == "-"
    :sheared(count) => word.parse_digits(10) == count
  }
}

spec fn sheep_in(cells: [Cell]) -> Int {
  cells.sum(cell => if cell is :sheared(count) { Int(count) } else { 0 })
}
