// The commands.
import cli
import io
import ./agreement { Agreement }
import ./book_command
import ./console { Stop, print, say }
import ./message { Refusal, TooLong }
import ./ranking
import ./sheet

// Sends a shearing crew's tally sheet as a short text.
type Command =
  // print the shortest message for a sheet, which is standard input if it's -
  | encode(agreement: cli.File, sheet: cli.FileOrDash, Encode)
  // print the sheet for a message, which is read from standard input if it's left out
  | decode(agreement: cli.File, message: cli.AnyText?, Decode)
  // print the tally book for a log of messages, which is standard input if it's left out
  | book(agreement: cli.File, log: cli.FileOrDash?, book_command.Options)

data Encode {
  yesterday: cli.File?,  // yesterday's sheet, which is used only with --arrived
  arrived: Bool,         // confirm that the other end has yesterday's sheet
} where yesterday is not none or not arrived, "--arrived needs --yesterday"

data Decode {
  yesterday: cli.File?,  // yesterday's sheet, in case the message has changes from it
}

Command is cli.Cli
Encode is cli.Cli { yesterday as "--yesterday SHEET" }
Decode is cli.Cli { yesterday as "--yesterday SHEET" }

// No command writes a message in a weak alphabet.
claim before message.encode(_, used, _) { not used.alphabet.is_weak() }

// Once a command has read a message in one, it prints nothing until it has warned of that.
claim before print(_) {
  every message.decode(_, used, _) returned _ {
    not used.alphabet.is_weak() or any io.print_error(line) returned _ { line.contains("alphabet") }
  }
}

fn encode(agreed: Agreement, sheet_path: Path?, options: Encode) {
  // Unless the user confirms that yesterday's sheet arrived, it's neither read nor used.
  claim if not options.arrived { console.read_yesterday never called }
  claim before message.encode(_, _, base) { options.arrived or base is none }

  // It prints one line, which decodes to the sheet that was read from `sheet_path`.
  claim if succeeds { print.calls.size == 1 }
  claim before print(line) {
    any console.read_sheet(from, _) returned today {
      from == sheet_path and any message.encode(sent, used, _) returned text {
        sent == today.sheet and used == agreed and line == text + "\n"
      }
    }
  }

  if agreed.alphabet.is_weak() {
    reason = "an alphabet of {agreed.alphabet.characters.size} characters lets too many typos "
      + "through. Agree on one with {agreed.alphabet.suggested_size()}"
    fail Stop.bad_input(reason)
  }

  if options.yesterday is not none and not options.arrived {
    say("yesterday's sheet isn't used without --arrived")
  }

  yesterday = if options.arrived { console.read_yesterday(options.yesterday, agreed) } else { none }
  today = console.read_sheet(sheet_path, agreed)
  if not today.sheet.follows(yesterday) {
    reason = "yesterday's sheet has to have an earlier date than today's"
    fail Stop.bad_input(reason)
  }

  text = message.encode(today.sheet, agreed, yesterday) catch TooLong(long) {
    reason =
      "the message needs {long.length} characters, but the agreed length is {agreed.max_length}"
    fail Stop.refused(reason)
  }

  if sheet.unfinished_line(today.text, agreed) is some(line) {
    say("warning: the sheet may be cut short, since there's no line feed after \"{line}\"")
  }

  print(concat([text, "\n"]))
}

fn decode(agreed: Agreement, given: Text?, options: Decode) {
  // All that it prints is a sheet that was decoded, so a refusal prints no counts.
  claim if succeeds { print.calls.size == 1 }
  claim before print(printed) {
    any message.decode(_, used, _) returned today {
      used == agreed and printed == today.text(agreed)
    }
  }

  yesterday = console.read_yesterday(options.yesterday, agreed)
  text = console.message_in(given else console.read_received(none))
  today = message.decode(text, agreed, yesterday) catch Refusal(refusal) {
    fail Stop.refused(refusal.reason(agreed))
  }

  console.warn_if_weak(agreed)
  print(today.text(agreed))
}

fn run(command: Command) {
  claim never uses Stdout except [print]

  // The sum is a printed sheet's grand total, which would take over 2^64 cells to overflow.
  claim never panics except [ranking.too_many_digits, prelude.Slice.sum, "deep recursion"]

  match command {
    :encode(agreement_file, sheet_file, options) => {
      encode(console.read_agreement(agreement_file.path()), sheet_file.path(), options)
    }
    :decode(agreement_file, given, options) => {
      decode(console.read_agreement(agreement_file.path()), given?.text(), options)
    }
    :book(agreement_file, log_file, options) => {
      book_command.run(console.read_agreement(agreement_file.path()), log_file?.path(), options)
    }
  }
}

fn main() -> u8 {
  command = cli.read<Command>(console.program_name) catch e { return cli.report(e) }
  run(command) catch stop { return stop.report() }
  0
}
