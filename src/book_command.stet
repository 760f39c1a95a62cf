// `tally book`, which adds up the office's log of texts.
part book_command_proofs

import cli
import io
import time
import ./agreement { Agreement }
import ./book { BadKeep, Book, NoMessage, Span, Unsettled }
import ./book_report
import ./calendar { Day, Start }
import ./console { Stop, print, say }
import ./log { Line }

pub data Options {
  keep: List<Int>,     // settle a dispute for the sheet on line N
  from: cli.AnyText?,  // the book's first date, in place of the start
  to: cli.AnyText?,    // the book's last date, in place of the log's latest
}

pub Options is cli.Cli { keep as "--keep N", from as "--from DATE", to as "--to DATE" }

pub fn run(agreed: Agreement, log_path: Path?, options: Options) {
  // All that it prints is a book that was compiled, so a refusal prints no book.
  claim if succeeds { print.calls.size == 1 }
  claim before print(printed) {
    agreed.start is some(start) and any book.compile(_, keep, used) returned compiled {
      keep == options.keep
        and is_asked_for(used, options, start)
        and printed == book_report.text(compiled, agreed, start)
    }
  }

  // The office gets no book until it has been told of every sheet that doesn't count.
  claim before print(_) {
    every book.compile(lines, _, _) returned compiled { has_named_set_aside(lines, compiled) }
  }

  // Nor until it has been warned of each day that it may be about to pay twice.
  claim before print(_) {
    agreed.start is some(start)
      and every book.compile(_, _, _) returned compiled { has_named_matches(compiled, start) }
  }

  start = agreed.start else fail Stop.bad_input("a book needs an agreement with a start date")
  span = parse_span(options, start)
  texts = console.read_received(log_path).lines().map(line => console.message_in(line))
  lines = log.read(texts, agreed)
  compiled = compile_or_stop(lines, options.keep, span, agreed, start)

  console.warn_if_weak(agreed)
  list_disputed(lines, compiled, agreed, start)
  warn_of_matches(compiled, start)
  print(book_report.text(compiled, agreed, start))
}

fn compile_or_stop(
  lines: [Line],
  keep: [Int],
  span: Span,
  agreed: Agreement,
  start: Start,
) -> Book {
  proved require every line in lines { line.fits(agreed) }

  book.compile(lines, keep, span) catch e {
    fail match e {
      BadKeep(mistake) => Stop.bad_input(book_report.bad_keep_reason(mistake))
      NoMessage(no_message) => Stop.refused(book_report.no_message_reason(no_message))
      Unsettled(unsettled) => {
        for doubt in unsettled.doubts { say(book_report.doubt_reason(doubt, agreed, start)) }
        for note in book_report.unsettled_notes(unsettled) { say(note) }
        Stop.refused(book_report.unsettled_reason)
      }
    }
  }
}

fn list_disputed(lines: [Line], compiled: Book, agreed: Agreement, start: Start) {
  proved require every line in lines { line.fits(agreed) }

  claim has_named_set_aside(lines, compiled)

  disputed = compiled.disputed_lines(lines)
  for done, line in disputed {
    invariant every i in 0..done {
      compiled.counts(disputed[i].sheet) or has_said_set_aside(disputed[i].number)
    }

    say(book_report.ruling(line, compiled, agreed, start))
  }
}

fn warn_of_matches(compiled: Book, start: Start) {
  claim has_named_matches(compiled, start)

  groups = compiled.matching_days()
  for done, days in groups {
    invariant every i in 0..done {
      every day in groups[i] {
        every other in groups[i] { has_said_same_counts(day, other, start) }
      }
    }

    say(book_report.same_counts_warning(days, start))
  }
}

fn parse_span(options: Options, start: Start) -> Span {
  // Any dates that follow the rules are accepted, and no others.
  claim if succeeds { is_asked_for(result, options, start) }
  claim every span: Span {
    if is_asked_for(span, options, start) { succeeds and result == span }
  }

  first = parse_date_option("--from", options.from, start) else 0
  last = parse_date_option("--to", options.to, start)
  if last is some(day) and first > day {
    fail Stop.bad_input("--from can't be a later date than --to")
  }

  Span { first, last }
}

fn parse_date_option(name: Str, given: cli.AnyText?, start: Start) -> Day? {
  calendar.parse_day(start, (try given).text())
    else fail Stop.bad_input("{name} has to be {calendar.allowed_dates(start)}")
}
