// The form that agreements and sheets share: lines of "label: value", with blank lines and
// comments between them.

// Something wrong in a file that a person wrote.
pub data Mistake { message: Text }

pub data Entry { line_number: Int, label: Str, value: Str }

pub fn Entry.mistake(self, message: Str) -> Mistake {
  Mistake { message: "line {@line_number}: {message}" }
}

// A # starts a comment only at the start of a line, since an alphabet may contain one.
pub fn parse(text: Str) -> List<Entry> {
  claim if succeeds {
    every entry in result { not entry.value.has('\n') }
  }

  claim succeeds == every line in lines_in(text) { line.has(':') }
  claim if succeeds { are_entries_of(result, lines_in(text)) }

  lines = text.trim_prefix("\u{feff}").lines()
  var entries = List<Entry>()
  for index, untrimmed in lines {
    invariant are_entries_of(entries, without_comments(lines[..index]))

    line = untrimmed.trim()
    if line.is_empty() or line.starts_with("#") { continue }
    (label, some(value)) = line.cut(':')
      else fail Mistake { message: "line {index + 1}: expected a name and a colon" }

    entries.push(Entry { line_number: index + 1, label: label.trim(), value: value.trim() })
  }

  entries
}

// The lines that aren't blank or comments, without the white space around them.
pub spec fn lines_in(text: Str) -> [[u8]] { without_comments(text.trim_prefix("\u{feff}").lines()) }

pub spec fn without_comments(lines: [[u8]]) -> [[u8]] {
  lines.map(line => line.trim()).filter(line => line.size > 0 and line[0] != '#')
}

pub spec fn label_of(line: [u8]) -> [u8] { line.cut(':').0.trim() }

pub spec fn value_of(line: [u8]) -> [u8] { (line.cut(':').1 else "").trim() }

spec fn are_entries_of(entries: [Entry], lines: [[u8]]) -> Bool {
  entries.size == lines.size and every i, line in lines {
    line.has(':') and entries[i].label == label_of(line) and entries[i].value == value_of(line)
  }
}

test "comments, blank lines, a byte-order mark and CR LF are passed over" {
  expect parse("\u{feff}# Monday\r\n\r\n a b : #c:d \r\n")
    == [Entry { line_number: 3, label: "a b", value: "#c:d" }]
  expect parse("a: 1\nb 2") fails Mistake { message: "line 2: expected a name and a colon" }
}
