import ./sheet { Cell, Count }

fn sheet_on(day: Day, count: Count) -> DatedSheet { DatedSheet { rows: [[:sheared(count)]], day } }

fn line_on(day: Day, count: Count) -> Line { :read(sheet_on(day, count)) }

fn disputed(number: Int, day: Day, count: Count) -> Doubt {
  :disputed(DisputedLine { number, sheet: sheet_on(day, count) })
}

const garbled = Problem.refused(:damaged)

test "each date counts once, from the start to the latest" {
  expect compile([line_on(3, 7), :blank, line_on(1, 7), line_on(3, 7)], []).days()
    == [none, sheet_on(1, 7), none, sheet_on(3, 7)]
  expect compile([line_on(365, 7)], []).days().size == 366
}

test "a log with no message has no book" {
  expect compile(List.filled(each(0, 2), Line.blank), []) fails NoMessage.in_log
}

test "every line that can't be read or is disputed is named" {
  lines: List<Line> = [
    line_on(1, 7),
    :unread(garbled),
    line_on(0, 7),
    :blank,
    line_on(1, 8),
    line_on(1, 7),
  ]

  unread = Doubt.unread(2, garbled)
  expect compile(lines, each<List<Int>>([], [2], [3])) fails Unsettled {
    doubts: [disputed(1, 1, 7), unread, disputed(5, 1, 8), disputed(6, 1, 7)],
    no_message: none,
  }

  expect compile(lines, [5]) fails Unsettled { doubts: [unread], no_message: none }
}

test "keeping a line settles its date, and no other" {
  lines: List<Line> = [line_on(0, 7), line_on(0, 8), line_on(1, 7), line_on(1, 8), line_on(0, 8)]
  expect compile(lines, [1, 4]).days() == [sheet_on(0, 7), sheet_on(1, 8)]
  expect compile(lines, [3, 5, 2, 2]).days() == [sheet_on(0, 8), sheet_on(1, 7)]
  expect compile(lines, [2]) fails Unsettled {
    doubts: [disputed(3, 1, 7), disputed(4, 1, 8)],
    no_message: none,
  }
}

test "a blank line, one that isn't there or two sheets for a date can't be kept" {
  lines: List<Line> = [line_on(0, 7), :blank, line_on(0, 8), :unread(garbled)]
  expect compile(lines, [3, 4, 1]) fails BadKeep.different_sheets(3, 1)

  number = each(2, 0, -1, 5, Int.min_value(), Int.max_value())
  expect compile(lines, [1, number]) fails BadKeep.no_text(number)
  expect compile([], [number]) fails BadKeep.no_text(number)
}

test "a span has both of its ends, and with no last day it ends at the log's latest" {
  lines: List<Line> = [line_on(4, 7), line_on(1, 7), line_on(2, 7)]
  one_day = compile(lines, [], Span { first: 2, last: 2 })
  expect one_day.first == 2 and one_day.days() == [sheet_on(2, 7)]
  expect one_day.season[..6] == [none, sheet_on(1, 7), sheet_on(2, 7), none, sheet_on(4, 7), none]

  expect compile(lines, [], Span { last: 3 }).days() == [none, sheet_on(1, 7), sheet_on(2, 7), none]
  expect compile(lines, [], Span { first: 3 }).days() == [none, sheet_on(4, 7)]
  expect compile(lines, [], Span { first: 4, last: 6 }).days() == [sheet_on(4, 7), none, none]
  expect compile(lines, [], Span { first: 4, last: 365 }).days().size == 362

  empty = each(Span { last: 0 }, Span { first: 3, last: 3 }, Span { first: 5 }, Span { first: 365 })
  expect compile(lines, [], empty) fails NoMessage.for_dates
}

test "a doubt stops the book for any span" {
  (span, no_message) = each<(Span, NoMessage?)>(
    (Span { last: 0 }, none),
    (Span { first: 3 }, none),
    (Span { first: 9 }, :for_dates),
  )

  lines: List<Line> = [line_on(0, 7), line_on(0, 8), line_on(3, 7), :unread(garbled)]
  expect compile(lines, [], span) fails Unsettled {
    doubts: [disputed(1, 0, 7), disputed(2, 0, 8), Doubt.unread(4, garbled)],
    no_message,
  }
}

test "lines to keep are numbered through the whole log, whatever the span" {
  lines: List<Line> = [line_on(0, 7), line_on(0, 8), :blank, line_on(3, 7), line_on(3, 8)]
  expect compile(lines, [1, 5], Span { first: 3 }).days() == [sheet_on(3, 8)]
  expect compile(lines, [1, 2, 5], Span { first: 3 }) fails BadKeep.different_sheets(1, 2)
}

test "days match in groups, by the sheets that count, if one of them is in the book" {
  lines: List<Line> = [line_on(365, 7), line_on(2, 8), line_on(3, 8), line_on(1, 7), line_on(4, 7)]
  expect compile(lines, []).matching_days() == [[1, 4, 365], [2, 3]]
  expect compile(lines, [], Span { first: 4, last: 4 }).matching_days() == [[1, 4, 365]]
  expect compile(lines + [line_on(3, 7)], [6]).matching_days() == [[1, 3, 4, 365]]
}

test "days match only in every count and absence, and not if they have no sheep" {
  (one, two) = (Cell.sheared(1), Cell.sheared(2))
  (first, second) = each<(List<Cell>, List<Cell>)>(
    ([one, two], [two, one]),
    ([one, :absent], [one, :sheared(0)]),
    ([:absent, :absent], [:absent, :absent]),
    ([:absent, :sheared(0)], [:absent, :sheared(0)]),
  )

  lines: List<Line> = [
    :read(DatedSheet { rows: [first], day: 0 }),
    :read(DatedSheet { rows: [second], day: 1 }),
  ]
  expect compile(lines, []).matching_days().is_empty()
}
