import random
import ./sheet { Cell, Count }

// Its limits are wide enough for changes to be the shorter kind.
fn crew() -> Agreement {
  agreement.parse("periods: 6\nchange: 3\nstart: 2027-01-04\nshearer: A 0..999")
}

fn sheet_on(day: Day, last: Cell) -> DatedSheet {
  DatedSheet { rows: [List.filled(5, Cell.sheared(90)) + [last]], day }
}

fn sheared(day: Day, count: Count) -> DatedSheet { sheet_on(day, :sheared(count)) }

fn sent(sheet: DatedSheet, base: DatedSheet? = none) -> Text {
  text = message.encode(sheet.to_sheet(), crew(), base?.to_sheet())
  expect (message.header_of(text, crew()).base is none) == (base is none)
  text.utf8_lossy()
}

test "a chain of changes is read in any order, with repeats and blank lines" (seed: u64) {
  (first, second, third) = (sheared(0, 50), sheared(3, 51), sheared(365, 49))
  var log: List<(Text, Line)> = [
    (sent(first), :read(first)),
    (sent(second, first), :read(second)),
    (sent(second, first), :read(second)),
    (sent(third, second), :read(third)),
    ("", :blank),
    ("-", :unread(:refused(:bad_character))),
  ]

  var rng = random.new(seed)
  rng.shuffle(edit log)
  expect read(log.map(pair => pair.0), crew()) == log.map(pair => pair.1)
}

test "a sheet that came as both kinds of message is one yesterday" {
  (first, second, third) = (sheared(0, 50), sheared(1, 51), sheared(2, 49))
  texts: List<Text> = [sent(third, second), sent(second), sent(second, first), sent(first)]
  expect read(texts, crew())[0] == :read(third)
}

test "changes are read against the crew's sheet, and no other for its date" {
  (first, corrected, second) = (sheared(4, 50), sheared(4, 60), sheared(5, 51))
  changes = sent(second, first)
  expect read([changes, sent(corrected), sent(first)], crew())[0] == :read(second)

  wrong = each(corrected, sheared(3, 50), sheared(6, 50))
  expect read([changes, sent(wrong)], crew())[0] == :unread(:no_yesterday(4))
}

test "changes from a sheet that can't be read can't be read either" {
  (first, second, third) = (sheared(0, 50), sheared(1, 51), sheared(2, 49))
  expect read([sent(third, second), sent(second, first)], crew())
    == [:unread(:no_yesterday(1)), :unread(:no_yesterday(0))]
}

// The check can't tell an absence from a count of 8,190.
test "changes are refused if two sheets pass their check, wherever the second is" {
  (absent, alike) = (sheet_on(4, :absent), sheared(4, 8190))
  var texts: List<Text> = [sent(absent), sent(alike)]
  at = each(0..=2)
  texts.insert(at, sent(sheared(5, 51), absent))
  expect read(texts, crew())[at] == :unread(:several_yesterdays(5, 4))
}
