// What the office has to be told with a book, and which dates it asked for.
part of book_command

spec fn has_named_set_aside(lines: [Line], compiled: Book) -> Bool {
  every at, line in lines {
    if line is :read(sheet) and compiled.season[sheet.day] != sheet {
      has_said_set_aside(at + 1)
    } else {
      true
    }
  }
}

spec fn has_said_set_aside(line_number: Int) -> Bool {
  any io.print_error(said) returned _ { said.starts_with("tally: line {line_number}: set aside: ") }
}

spec fn has_named_matches(compiled: Book, start: Start) -> Bool {
  every day: Day {
    every other: Day {
      not compiled.may_pay_twice(day, other) or has_said_same_counts(day, other, start)
    }
  }
}

spec fn has_said_same_counts(day: Day, other: Day, start: Start) -> Bool {
  any io.print_error(said) returned _ {
    said.starts_with("tally: warning: same counts on ")
      and said.contains(time.date_text(calendar.date_of(start, day)))
      and said.contains(time.date_text(calendar.date_of(start, other)))
  }
}

spec fn is_asked_for(span: Span, options: Options, start: Start) -> Bool {
  has_first = match options.from {
    some(date) => calendar.says_day(date.text(), start, span.first)
    none => span.first == 0
  }

  has_last = match options.to {
    some(date) => span.last is some(last) and calendar.says_day(date.text(), start, last)
    none => span.last is none
  }

  has_first and has_last
}
