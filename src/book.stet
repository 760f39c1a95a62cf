// Chooses the one sheet that counts for each date of the shed's tally book. book_report.stet words
// the result.
part book_proofs

import ./calendar { Day }
import ./log { Line, Problem }
import ./sheet { Cell, DatedSheet }

// The days that a book is asked for, including both ends. With no `last`, it ends at the log's
// latest.
pub data Span { first: Day = 0, last: Day? = none } where first <= (last else first)

const whole_season = Span {}

fn Span.has(self, day: Day) -> Bool { @first <= day <= (@last else calendar.last_day) }

// There's an item for every day, which is the sheet that counts for it, or none if it's missing.
pub type Season = List<DatedSheet?> where it.size == calendar.last_day + 1

// A book shows the season's days from `first` to `last`.
pub data Book { season: Season, first: Day, last: Day } where first <= last

pub fn Book.days(self) -> [DatedSheet?] { @season[@first..=@last] }

// Whether this is the sheet that counts for its date, even if that date is outside the book.
pub fn Book.counts(self, sheet: DatedSheet) -> Bool { @season[sheet.day] == sheet }

// A mistake in the numbers of the lines to keep.
pub type BadKeep = no_text(Int) | different_sheets(Int, Int)

// No sheet was read from the whole log, or none for the dates that the span narrows it to.
pub type NoMessage = in_log | for_dates

// Every line that stands in the way of a book, in the log's order. `no_message` is there if no
// sheet was read for the span either.
pub data Unsettled { doubts: List<Doubt>, no_message: NoMessage? }

pub type Doubt = unread(line_number: Int, problem: Problem) | disputed(DisputedLine)

pub fn Doubt.line_number(self) -> Int {
  match self {
    :unread(number, _) => number
    :disputed(line) => line.number
  }
}

// A line that has one of the different sheets for a date, whether or not --keep has settled that.
pub data DisputedLine { number: Int, sheet: DatedSheet }

// `keep` has the numbers, from 1, of the lines whose sheets count in place of others for their
// dates. A doubt about any line stops the book, even if that line is for a day outside the span.
pub fn compile(lines: [Line], keep: [Int], span: Span = whole_season) -> Book {
  claim (fails BadKeep(_)) == not can_keep(lines, keep)
  claim succeeds
    == (can_keep(lines, keep)
      and is_settled(lines, keep)
      and any line in lines { line is :read(sheet) and is_wanted(sheet, span) })
  claim if succeeds { result.is_of(lines, keep, span) }

  // A refusal names just the lines that are in the way.
  claim (fails Unsettled(_)) == (can_keep(lines, keep) and not is_settled(lines, keep))
  claim if fails Unsettled(refusal) {
    every number: Int {
      (any doubt in refusal.doubts { doubt.line_number() == number })
        == (1 <= number <= lines.size and is_in_doubt(lines[number - 1], lines, keep))
    }
  }

  // It shows each disputed line's own sheet.
  claim if fails Unsettled(refusal) {
    every doubt in refusal.doubts {
      if doubt is :disputed(line) { lines.get(line.number - 1) == :read(line.sheet) }
    }
  }

  kept = kept_sheets(lines, keep)
  sheets = sheets_in(lines)
  season =
    List.filled_by(calendar.last_day + 1, day => { first_on(day, kept) else first_on(day, sheets) })

  disputed = disputed_days(lines, season)
  unsettled = List.filled_by(disputed.size, day => disputed[day] and first_on(day, kept) is none)
  prove every at, line in lines {
    (doubt_about(at + 1, line, unsettled) is not none) == is_in_doubt(line, lines, keep)
  }

  latest = latest_in(span, lines)
  no_message: NoMessage = if span == whole_season { :in_log } else { :for_dates }
  doubts = find_doubts(lines, unsettled)
  prove if not doubts.is_empty() { is_in_doubt(lines[doubts[0].line_number() - 1], lines, keep) }
  if not doubts.is_empty() {
    fail Unsettled { doubts, no_message: if latest is none { no_message } else { none } }
  }

  prove is_season_of(season, lines, keep)
  latest_day = latest else fail no_message
  Book { season, first: span.first, last: span.last else latest_day }
}

// Returns the last day of the span that a sheet was read for, if there is one.
fn latest_in(span: Span, lines: [Line]) -> Day? {
  claim if result is some(day) {
    span.has(day) and any line in lines { line is :read(sheet) and sheet.day == day }
  }

  claim every line in lines {
    if line is :read(sheet) and span.has(sheet.day) {
      result is some(latest) and sheet.day <= latest
    }
  }

  lines.filter_map(line => line.sheet()?.day).filter(day => span.has(day)).max()
}

// A kept line that can't be read is passed over here, and is then one of the doubts.
fn kept_sheets(lines: [Line], keep: [Int]) -> List<DatedSheet> {
  claim succeeds == can_keep(lines, keep)
  claim if succeeds {
    every sheet: DatedSheet { result.has(sheet) == is_kept(sheet, lines, keep) }
  }

  for number in keep {
    if not (1 <= number <= lines.size) or lines[number - 1] is :blank {
      fail BadKeep.no_text(number)
    }
  }

  for first in keep {
    for second in keep {
      if are_rivals(lines[first - 1], lines[second - 1]) {
        fail BadKeep.different_sheets(first, second)
      }
    }
  }

  keep.filter_map(number => lines[number - 1].sheet())
}

fn are_rivals(a: Line, b: Line) -> Bool {
  a is :read(first) and b is :read(second) and first.day == second.day and first != second
}

fn sheets_in(lines: [Line]) -> List<DatedSheet> {
  claim every sheet: DatedSheet { result.has(sheet) == lines.has(:read(sheet)) }

  lines.filter_map(line => line.sheet())
}

// `unsettled` says of each day whether it's still in dispute.
fn find_doubts(lines: [Line], unsettled: [Bool]) -> List<Doubt> {
  require unsettled.size == calendar.last_day + 1

  claim are_doubts_before(result, lines.size, lines, unsettled)

  var doubts = List<Doubt>()
  for at, line in lines {
    if doubt_about(at + 1, line, unsettled) is some(doubt) { doubts.push(doubt) }
  }

  doubts
}

fn doubt_about(number: Int, line: Line, unsettled: [Bool]) -> Doubt? {
  require unsettled.size == calendar.last_day + 1

  match line {
    :unread(problem) => :unread(number, problem)
    :read(sheet) if unsettled[sheet.day] => :disputed(DisputedLine { number, sheet })
    :read(_) | :blank => none
  }
}

// Says of each day whether the log has any sheet for it but the season's.
fn disputed_days(lines: [Line], season: Season) -> List<Bool> {
  claim result.size == season.size
  claim every day, is_disputed in result { is_disputed == has_other_sheet(lines, day, season) }

  var disputed = List.filled(season.size, false)
  for line in lines {
    if line is :read(sheet) and season[sheet.day] != sheet { disputed[sheet.day] = true }
  }

  disputed
}

fn first_on(day: Int, sheets: [DatedSheet]) -> DatedSheet? {
  claim (result is none) == every sheet in sheets { sheet.day != day }
  claim if result is some(sheet) { sheet.day == day and sheets.has(sheet) }

  sheets.first_where(sheet => sheet.day == day)
}

// `lines` are those that the book was compiled from. The result is in their order.
pub fn Book.disputed_lines(self, lines: [Line]) -> List<DisputedLine> {
  claim are_disputed_lines(result, lines, @season)

  disputed = disputed_days(lines, @season)
  var found = List<DisputedLine>()
  for at, line in lines {
    if line is :read(sheet) and disputed[sheet.day] {
      found.push(DisputedLine { number: at + 1, sheet })
    }
  }

  found
}

// Returns each group of the season's working days that have the same counts, if one of those days
// is in the book. The days are in order, and the groups are in the order of their first days.
pub fn Book.matching_days(self) -> List<List<Day>> {
  claim every day: Day {
    every other: Day {
      if @may_pay_twice(day, other) {
        any days in result { days.has(day) and days.has(other) }
      }
    }
  }

  var by_counts = Map<List<List<Cell>>, List<Day>>()
  for day, counted in @season {
    invariant every earlier in 0..day {
      if @season[earlier] is some(sheet) and sheet.has_sheep() {
        by_counts.get(sheet.rows) is some(days) and days.has(earlier)
      }
    }

    if counted is some(sheet) and sheet.has_sheep() {
      by_counts.get_or_insert(sheet.rows, []).push(day)
    }
  }

  by_counts.values().filter(days => days.size > 1 and days.any(day => @first <= day <= @last))
}
