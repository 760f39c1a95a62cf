// What the book has to be, in terms of the sheets that the log has and not of where they are in it.
part of book

// With the same sheets kept, neither the order of the lines nor a repeat changes the book, or
// whether there is one.
pub fn order_is_ignored(a: [Line], keep_a: [Int], b: [Line], keep_b: [Int], span: Span) -> Bool {
  proved require every line: Line { line is :blank or a.has(line) == b.has(line) }
  proved require can_keep(a, keep_a) and can_keep(b, keep_b)
  proved require every sheet: DatedSheet { is_kept(sheet, a, keep_a) == is_kept(sheet, b, keep_b) }

  claim result

  outcome(a, keep_a, span) == outcome(b, keep_b, span)
}

// A day has the same sheet, or is missing, in every book of a log that shows it.
pub fn day_is_the_same(lines: [Line], keep: [Int], a: Span, b: Span, day: Day) -> Bool {
  claim result

  one = outcome(lines, keep, a) else return true
  other = outcome(lines, keep, b) else return true
  in_one = one.days().get(day - one.first) else return true
  in_other = other.days().get(day - other.first) else return true
  in_one == in_other
}

// Cut a book's days in two, anywhere, and the books for the parts have each of its days just once.
// So no day is paid twice or dropped, even if a part has no book.
pub fn weeks_add_up(lines: [Line], keep: [Int], both: Span, cut: Day) -> Bool {
  proved require both.first < cut

  claim result

  whole = outcome(lines, keep, both) else return true
  size = cut - both.first
  if size >= whole.days().size { return true }

  earlier = outcome(lines, keep, Span { first: both.first, last: cut - 1 })
  later = outcome(lines, keep, Span { first: cut, last: both.last })
  has_just(earlier, whole.days()[..size]) and has_just(later, whole.days()[size..])
}

fn has_just(week: Book?, days: [DatedSheet?]) -> Bool {
  if week is some(made) { made.days() == days } else { days.all(counted => counted is none) }
}

fn outcome(lines: [Line], keep: [Int], span: Span) -> Book? {
  compile(lines, keep, span) catch _ { return none }
}

spec fn Book.is_of(self, lines: [Line], keep: [Int], span: Span) -> Bool {
  @first == span.first
    and (match span.last {
      some(last) => @last == last
      none => is_latest(@last, @season)
    })
    and is_season_of(@season, lines, keep)
}

spec fn is_latest(last: Day, season: Season) -> Bool {
  season[last] is not none and every day, counted in season { day <= last or counted is none }
}

spec fn is_season_of(season: Season, lines: [Line], keep: [Int]) -> Bool {
  // What's counted is one of the log's sheets, under its own date.
  (every day, counted in season {
    if counted is some(sheet) { sheet.day == day and lines.has(:read(sheet)) } else { true }
  })
    // Each of the log's sheets is counted, unless another was kept for its date.
    and every line in lines {
      if line is :read(sheet) {
        season[sheet.day] is some(counted)
          and (counted == sheet
            or (is_kept(counted, lines, keep) and not is_kept(sheet, lines, keep)))
      } else {
        true
      }
    }
}

// `day` is one of the book's working days, and has exactly the other date's counts.
pub spec fn Book.may_pay_twice(self, day: Day, other: Day) -> Bool {
  @first <= day <= @last
    and other != day
    and @season[day] is some(sheet)
    and @season[other] is some(twin)
    and sheet.rows == twin.rows
    and any row in sheet.rows {
      any cell in row { cell is :sheared(count) and count > 0 }
    }
}

spec fn has_other_sheet(lines: [Line], day: Day, season: Season) -> Bool {
  any line in lines {
    line is :read(sheet) and sheet.day == day and season[day] != sheet
  }
}

spec fn is_wanted(sheet: DatedSheet, span: Span) -> Bool {
  sheet.day >= span.first and not (span.last is some(last) and sheet.day > last)
}

// --keep names a line that has this sheet.
spec fn is_kept(sheet: DatedSheet, lines: [Line], keep: [Int]) -> Bool {
  any number in keep {
    1 <= number <= lines.size and lines[number - 1] == :read(sheet)
  }
}

spec fn can_keep(lines: [Line], keep: [Int]) -> Bool {
  (every number in keep {
    1 <= number <= lines.size and lines[number - 1] is not :blank
  })
    and every a: DatedSheet {
      every b: DatedSheet {
        not (is_kept(a, lines, keep) and is_kept(b, lines, keep)) or a.day != b.day or a == b
      }
    }
}

spec fn is_settled(lines: [Line], keep: [Int]) -> Bool {
  every line in lines { not is_in_doubt(line, lines, keep) }
}

spec fn is_in_doubt(line: Line, lines: [Line], keep: [Int]) -> Bool {
  match line {
    :blank => false
    :unread(_) => true
    :read(sheet) => {
      (any other: DatedSheet {
        lines.has(:read(other)) and other.day == sheet.day and other != sheet
      }) and every other: DatedSheet { other.day != sheet.day or not is_kept(other, lines, keep) }
    }
  }
}

spec fn are_doubts_before(doubts: [Doubt], end: Int, lines: [Line], unsettled: [Bool]) -> Bool {
  require 0 <= end <= lines.size, unsettled.size == calendar.last_day + 1

  (every doubt in doubts {
    number = doubt.line_number()
    1 <= number <= end and doubt_about(number, lines[number - 1], unsettled) == doubt
  })
    and every at in 0..end {
      doubt_about(at + 1, lines[at], unsettled) is none
        or any doubt in doubts { doubt.line_number() == at + 1 }
    }
}

// `found` has each line that has a sheet for a disputed date, and no other.
spec fn are_disputed_lines(found: [DisputedLine], lines: [Line], season: Season) -> Bool {
  (every disputed in found {
    1 <= disputed.number <= lines.size
      and lines[disputed.number - 1] is :read(sheet)
      and sheet == disputed.sheet
      and has_other_sheet(lines, sheet.day, season)
  })
    and every at, line in lines {
      if line is :read(sheet) and has_other_sheet(lines, sheet.day, season) {
        any disputed in found { disputed.number == at + 1 }
      } else {
        true
      }
    }
}
