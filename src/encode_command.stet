// `tally encode`, which turns the crew's sheet into a message.
import cli
import ./agreement { Agreement }
import ./console { Stop, print, say }
import ./message { TooLong }

pub data Options {
  yesterday: cli.File?,  // yesterday's sheet, which is used only with --arrived
  arrived: Bool,         // confirm that the other end has yesterday's sheet
} where yesterday is not none or not arrived, "--arrived needs --yesterday"

pub Options is cli.Cli { yesterday as "--yesterday SHEET" }

pub fn run(agreed: Agreement, sheet_path: Path?, options: Options) {
  // Unless the user confirms that yesterday's sheet arrived, it's neither read nor used.
  claim if not options.arrived { console.read_yesterday never called }
  claim before message.encode(_, _, base) { options.arrived or base is none }

  // It prints one line, which decodes to the sheet that was read from `sheet_path`.
  claim if succeeds { print.calls.size == 1 }
  claim before print(line) {
    any console.read_sheet(from, _) returned today {
      from == sheet_path and any message.encode(sent, used, _) returned text {
        sent == today.sheet and used == agreed and line == text + "\n"
      }
    }
  }

  if agreed.alphabet.is_weak() {
    reason = "an alphabet of {agreed.alphabet.characters.size} characters lets too many typos "
      + "through. Agree on one with {agreed.alphabet.suggested_size()}"
    fail Stop.bad_input(reason)
  }

  if options.yesterday is not none and not options.arrived {
    say("yesterday's sheet isn't used without --arrived")
  }

  yesterday = if options.arrived { console.read_yesterday(options.yesterday, agreed) } else { none }
  today = console.read_sheet(sheet_path, agreed)
  if not today.sheet.follows(yesterday) {
    fail Stop.bad_input("yesterday's sheet has to have an earlier date than today's")
  }

  text = message.encode(today.sheet, agreed, yesterday) catch TooLong(long) {
    reason =
      "the message needs {long.length} characters, but the agreed length is {agreed.max_length}"
    fail Stop.refused(reason)
  }

  if today.unfinished_line is some(line) {
    say("warning: the sheet may be cut short, since there's no line feed after \"{line}\"")
  }

  print(concat([text, "\n"]))
}
