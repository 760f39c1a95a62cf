// Words a book, the notes that come with it, and the reasons that there may be none.
import ./agreement { Agreement }
import ./book { BadKeep, Book, DisputedLine, Doubt, NoMessage, Unsettled }
import ./calendar { Day, Start }
import ./sheet { DatedSheet, sum_text }

pub fn text(compiled: Book, agreement: Agreement, start: Start) -> Text {
  require compiled.season.all(counted => counted?.fits(agreement) else true)

  days = compiled.days()
  var lines = ""
  for at, counted in days {
    tallies = if counted is some(sheet) { tallies_of(sheet, agreement) } else { "missing" }
    lines.add("{calendar.date_of(start, compiled.first + at)}: {tallies}\n")
  }

  sheets = days.filter_map(counted => counted)
  for at, shearer in agreement.shearers {
    lines.add("{shearer.name}: {sum_text(sheets.flat_map(sheet => sheet.rows[at]))}\n")
  }

  total = sum_text(sheets.flat_map(sheet => sheet.cells()))
  lines.add("# total: {total}, days missing: {days.size - sheets.size}\n")
  lines
}

fn tallies_of(sheet: DatedSheet, agreement: Agreement) -> Text {
  require sheet.fits(agreement)

  by_shearer = List.filled_by(sheet.rows.size, at => {
    "{agreement.shearers[at].name} {sum_text(sheet.rows[at])}"
  })

  "{by_shearer.join(", ")} = {sum_text(sheet.cells())}"
}

// The office is told "kept" of any line whose sheet counts, even a repeat that --keep doesn't name.
pub fn ruling(line: DisputedLine, compiled: Book, agreement: Agreement, start: Start) -> Text {
  require line.sheet.fits(agreement)

  claim if compiled.season[line.sheet.day] == line.sheet {
    result.starts_with("line {line.number}: kept: ")
  } else {
    result.starts_with("line {line.number}: set aside: ")
  }

  verdict = if compiled.counts(line.sheet) { "kept" } else { "set aside" }
  date = calendar.date_of(start, line.sheet.day)
  "line {line.number}: {verdict}: {date}: {tallies_of(line.sheet, agreement)}"
}

pub fn same_counts_warning(days: [Day], start: Start) -> Text {
  "warning: same counts on {calendar.dates_text(start, days)}"
}

pub fn bad_keep_reason(mistake: BadKeep) -> Text {
  match mistake {
    :no_text(number) => "can't keep line {number}, which is blank or isn't there"
    :different_sheets(first, second) => {
      "can't keep both line {first} and line {second}, which are different sheets for one date"
    }
  }
}

pub table no_message_reason(no_message: NoMessage) -> Str {
  :in_log    => "the log has no message"
  :for_dates => "the log has no message for those dates"
}

pub const unsettled_reason = "there's no book until all of that is settled"

pub fn doubt_reason(doubt: Doubt, agreement: Agreement, start: Start) -> Text {
  require if doubt is :disputed(line) { line.sheet.fits(agreement) }

  why = match doubt {
    :unread(_, problem) => problem.reason(agreement, start)
    :disputed(line) => {
      "the sheets for {calendar.date_of(start, line.sheet.day)} are in dispute. "
        + "Choose one with --keep. This one has {tallies_of(line.sheet, agreement)}"
    }
  }

  "line {doubt.line_number()}: {why}"
}

// What's said once, after each doubt has had its line.
pub fn unsettled_notes(unsettled: Unsettled) -> List<Text> {
  var notes = List<Text>()
  if unsettled.doubts.any(doubt => doubt is :unread(_, _)) {
    notes.push(
      "to take out a line that can't be read, make it blank rather than delete it, "
        + "so that --keep still means the same lines"
    )
  }

  // Of the whole log, this would add nothing, since all of its texts have just been named.
  if unsettled.no_message is some(:for_dates) {
    notes.push("{no_message_reason(:for_dates)} that can be read")
  }

  notes
}
