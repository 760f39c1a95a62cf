// The commands.
import cli
import io
import time
import ./agreement { Agreement }
import ./book { BadKeep, NoMessage, Span, Unsettled }
import ./calendar { Day, Start }
import ./console { Stop, print, say }
import ./log
import ./message { Refusal, TooLong }
import ./ranking
import ./sheet

// Sends a shearing crew's tally sheet as a short text.
type Command =
  // print the shortest message for a sheet, which is standard input if it's -
  | encode(agreement: cli.File, sheet: cli.FileOrDash, Encode)
  // print the sheet for a message, which is read from standard input if it's left out
  | decode(agreement: cli.File, message: cli.AnyText?, Decode)
  // print the tally book for a log of messages, which is standard input if it's left out
  | book(agreement: cli.File, log: cli.FileOrDash?, Book)

data Encode {
  yesterday: cli.File?,  // yesterday's sheet, which is used only with --arrived
  arrived: Bool,         // confirm that the other end has yesterday's sheet
} where yesterday is not none or not arrived, "--arrived needs --yesterday"

data Decode {
  yesterday: cli.File?,  // yesterday's sheet, in case the message has changes from it
}

data Book {
  keep: List<Int>,     // settle a dispute for the sheet on line N
  from: cli.AnyText?,  // the book's first date, in place of the start
  to: cli.AnyText?,    // the book's last date, in place of the log's latest
}

Command is cli.Cli
Encode is cli.Cli { yesterday as "--yesterday SHEET" }
Decode is cli.Cli { yesterday as "--yesterday SHEET" }
Book is cli.Cli { keep as "--keep N", from as "--from DATE", to as "--to DATE" }

// No command writes a message in a weak alphabet.
claim before message.encode(_, used, _) { not used.alphabet.is_weak() }

// Once a command has read a message in one, it prints nothing until it has warned of that.
claim before print(_) {
  every message.decode(_, used, _) returned _ {
    not used.alphabet.is_weak() or any io.print_error(line) returned _ { line.contains("alphabet") }
  }
}

fn encode(agreed: Agreement, sheet_path: Path?, options: Encode) {
  // Unless the user confirms that yesterday's sheet arrived, it's neither read nor used.
  claim if not options.arrived { console.read_yesterday never called }
  claim before message.encode(_, _, base) { options.arrived or base is none }

  // It prints one line, which decodes to the sheet that was read from `sheet_path`.
  claim if succeeds { print.calls.size == 1 }
  claim before print(line) {
    any console.read_sheet(from, _) returned today {
      from == sheet_path and any message.encode(sent, used, _) returned text {
        sent == today.sheet and used == agreed and line == text + "\n"
      }
    }
  }

  if agreed.alphabet.is_weak() {
    reason = "an alphabet of {agreed.alphabet.characters.size} characters lets too many typos "
      + "through. Agree on one with {agreed.alphabet.suggested_size()}"
    fail Stop.bad_input(reason)
  }

  if options.yesterday is not none and not options.arrived {
    say("yesterday's sheet isn't used without --arrived")
  }

  yesterday = if options.arrived { console.read_yesterday(options.yesterday, agreed) } else { none }
  today = console.read_sheet(sheet_path, agreed)
  if not today.sheet.follows(yesterday) {
    reason = "yesterday's sheet has to have an earlier date than today's"
    fail Stop.bad_input(reason)
  }

  text = message.encode(today.sheet, agreed, yesterday) catch TooLong(long) {
    reason =
      "the message needs {long.length} characters, but the agreed length is {agreed.max_length}"
    fail Stop.refused(reason)
  }

  if sheet.unfinished_line(today.text, agreed) is some(line) {
    say("warning: the sheet may be cut short, since there's no line feed after \"{line}\"")
  }

  print(concat([text, "\n"]))
}

fn decode(agreed: Agreement, given: Text?, options: Decode) {
  // All that it prints is a sheet that was decoded, so a refusal prints no counts.
  claim if succeeds { print.calls.size == 1 }
  claim before print(printed) {
    any message.decode(_, used, _) returned today {
      used == agreed and printed == today.text(agreed)
    }
  }

  yesterday = console.read_yesterday(options.yesterday, agreed)
  text = console.message_in(given else console.read_received(none))
  today = message.decode(text, agreed, yesterday) catch Refusal(refusal) {
    fail Stop.refused(refusal.reason(agreed))
  }

  console.warn_if_weak(agreed)
  print(today.text(agreed))
}

fn make_book(agreed: Agreement, log_path: Path?, options: Book) {
  // All that it prints is a book that was compiled, so a refusal prints no book.
  claim if succeeds { print.calls.size == 1 }
  claim before print(printed) {
    agreed.start is some(start) and any book.compile(_, keep, used) returned compiled {
      keep == options.keep
        and is_asked_for(used, options, start)
        and printed == compiled.text(agreed, start)
    }
  }

  // The office gets no book until it has been told of every sheet that doesn't count.
  claim before print(_) {
    every book.compile(lines, _, _) returned compiled { has_named_set_aside(lines, compiled) }
  }

  // Nor until it has been warned of each day that it may be about to pay twice.
  claim before print(_) {
    agreed.start is some(start)
      and every book.compile(_, _, _) returned compiled { has_named_matches(compiled, start) }
  }

  start = agreed.start else fail Stop.bad_input("a book needs an agreement with a start date")

  span = parse_span(options, start)
  texts = console.read_received(log_path).lines().map(line => console.message_in(line))
  lines = log.read(texts, agreed)
  compiled = book.compile(lines, options.keep, span) catch e {
    is_narrowed = span != book.whole_season
    fail match e {
      BadKeep(mistake) => Stop.bad_input(mistake.reason())
      NoMessage(_) => {
        dates = if is_narrowed { " for those dates" } else { "" }
        Stop.refused("the log has no message{dates}")
      }
      Unsettled(unsettled) => {
        for doubt in unsettled.doubts { say(doubt.reason(agreed, start)) }
        if unsettled.doubts.any(doubt => doubt.cause is :unread(_)) {
          say(
            "to take out a line that can't be read, make it blank rather than delete it, "
              + "so that --keep still means the same lines"
          )
        }

        if is_narrowed and book.latest_in(span, lines) is none {
          say("the log has no message for those dates that can be read")
        }

        Stop.refused("there's no book until all of that is settled")
      }
    }
  }

  console.warn_if_weak(agreed)
  list_disputed(lines, compiled, agreed, start)
  warn_of_matches(compiled, start)
  print(compiled.text(agreed, start))
}

fn list_disputed(lines: [log.Line], compiled: book.Book, agreed: Agreement, start: Start) {
  proved require every line in lines { line.fits(agreed) }

  claim has_named_set_aside(lines, compiled)

  rulings = compiled.rulings(lines)
  for done, ruling in rulings {
    invariant every i in 0..done {
      rulings[i].is_kept or has_said_set_aside(rulings[i].line_number)
    }

    say(ruling.text(agreed, start))
  }
}

fn warn_of_matches(compiled: book.Book, start: Start) {
  claim has_named_matches(compiled, start)

  groups = compiled.matching_days()
  for done, days in groups {
    invariant every i in 0..done {
      every day in groups[i] {
        every other in groups[i] { has_said_same_counts(day, other, start) }
      }
    }

    say("warning: same counts on {calendar.dates_text(start, days)}")
  }
}

spec fn has_named_set_aside(lines: [log.Line], compiled: book.Book) -> Bool {
  every at, line in lines {
    if line is :read(sheet) and sheet.day is some(day) and compiled.season[day] != sheet {
      has_said_set_aside(at + 1)
    } else {
      true
    }
  }
}

spec fn has_said_set_aside(line_number: Int) -> Bool {
  any io.print_error(said) returned _ { said.starts_with("tally: line {line_number}: set aside: ") }
}

spec fn has_named_matches(compiled: book.Book, start: Start) -> Bool {
  every day: Day {
    every other: Day {
      not compiled.may_pay_twice(day, other) or has_said_same_counts(day, other, start)
    }
  }
}

spec fn has_said_same_counts(day: Day, other: Day, start: Start) -> Bool {
  any io.print_error(said) returned _ {
    said.starts_with("tally: warning: same counts on ")
      and said.contains(time.date_text(calendar.date_of(start, day)))
      and said.contains(time.date_text(calendar.date_of(start, other)))
  }
}

fn parse_span(options: Book, start: Start) -> Span {
  // Any dates that follow the rules are accepted, and no others.
  claim if succeeds { is_asked_for(result, options, start) }
  claim every span: Span {
    if is_asked_for(span, options, start) { succeeds and result == span }
  }

  first = parse_date_option("--from", options.from, start) else 0
  last = parse_date_option("--to", options.to, start)
  if last is some(day) and first > day {
    fail Stop.bad_input("--from can't be a later date than --to")
  }

  Span { first, last }
}

fn parse_date_option(name: Str, given: cli.AnyText?, start: Start) -> Day? {
  calendar.parse_day(start, (try given).text()) else fail Stop.bad_input(
    "{name} has to be a real date from {start} " + "to {calendar.date_of(start, calendar.last_day)}"
  )
}

spec fn is_asked_for(span: Span, options: Book, start: Start) -> Bool {
  has_first = match options.from {
    some(date) => calendar.says_day(date.text(), start, span.first)
    none => span.first == 0
  }

  has_last = match options.to {
    some(date) => span.last is some(last) and calendar.says_day(date.text(), start, last)
    none => span.last is none
  }

  has_first and has_last
}

fn run(command: Command) {
  claim never uses Stdout except [print]

  // The sum is a printed sheet's grand total, which would take over 2^64 cells to overflow.
  claim never panics except [ranking.too_many_digits, prelude.Slice.sum, "deep recursion"]

  match command {
    :encode(agreement_file, sheet_file, options) => {
      encode(console.read_agreement(agreement_file.path()), sheet_file.path(), options)
    }
    :decode(agreement_file, given, options) => {
      decode(console.read_agreement(agreement_file.path()), given?.text(), options)
    }
    :book(agreement_file, log_file, options) => {
      make_book(console.read_agreement(agreement_file.path()), log_file?.path(), options)
    }
  }
}

fn main() -> u8 {
  command = cli.read<Command>(console.program_name) catch e { return cli.report(e) }
  run(command) catch stop { return stop.report() }
  0
}
