// The form that agreements and sheets share: lines of "label: value", with blank lines and
// comments between them.

// Something wrong in a file that a person wrote.
pub data Mistake { message: Text }

pub data Entry { line_number: Int, label: Str, value: Str }

pub fn Entry.mistake(self, message: Str) -> Mistake {
  Mistake { message: "line {@line_number}: {message}" }
}

// A # starts a comment only at the start of a line, since an alphabet may contain one.
pub fn parse(text: Str) -> List<Entry> {
  var entries = List<Entry>()
  for index, untrimmed in text.trim_prefix("\u{feff}").lines() {
    line = untrimmed.trim()
    if line.is_empty() or line.starts_with("#") { continue }
    (label, some(value)) = line.cut(':')
      else fail Mistake { message: "line {index + 1}: expected a name and a colon" }

    entries.push(Entry { line_number: index + 1, label: label.trim(), value: value.trim() })
  }

  entries
}

test "comments, blank lines, a byte-order mark and CR LF are passed over" {
  expect parse("\u{feff}# Monday\r\n\r\n a b : #c:d \r\n")
    == [Entry { line_number: 3, label: "a b", value: "#c:d" }]
  expect parse("a: 1\nb 2") fails Mistake { message: "line 2: expected a name and a colon" }
}
