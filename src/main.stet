// The command. This is the only module that reads or prints anything.
import cli
import io
import system
import ./agreement { Agreement }
import ./entries { Mistake }
import ./message { Refusal, TooLong }
import ./sheet { Sheet }

// Sends a shearing crew's tally sheet as a short text.
type Command =
  | encode(agreement: cli.File, sheet: cli.FileOrDash)  // print the shortest message for a sheet
  // print the sheet for a message, or for standard input
  | decode(agreement: cli.File, message: cli.AnyText?)

Command is cli.Cli

// Why a run ends early.
data Stop { exit_code: u8, reason: Text }

const exit_refused = 1
const exit_bad_input = 2
const exit_output_lost = 3

fn read_text(path: Path?) -> Text {
  bytes = io.reader_or_stdin(path).read_all() catch e {
    fail Stop { exit_code: exit_bad_input, reason: e.unquoted() }
  }

  bytes.into_text() else fail bad_file(path, "it isn't UTF-8 text")
}

fn bad_file(path: Path?, problem: Str) -> Stop {
  name = if path is some(named) { "{named}" } else { "standard input" }
  Stop { exit_code: exit_bad_input, reason: "{name}: {problem}" }
}

fn read_agreement(path: Path) -> Agreement {
  agreement.parse(read_text(path)) catch Mistake(mistake) { fail bad_file(path, mistake.message) }
}

fn read_sheet(path: Path?, agreed: Agreement) -> Sheet {
  text = read_text(path)
  sheet.parse(text, agreed) catch Mistake(mistake) { fail bad_file(path, mistake.message) }
}

fn print(text: [u8]) {
  io.with_stdout(add => add(text)) catch e {
    fail Stop { exit_code: exit_output_lost, reason: "the output is incomplete: {e.unquoted()}" }
  }
}

fn encode(agreed: Agreement, sheet_path: Path?) {
  today = read_sheet(sheet_path, agreed)
  text = message.encode(today, agreed) catch TooLong(long) {
    reason =
      "the message needs {long.length} characters, but the agreed length is {agreed.max_length}"
    fail Stop { exit_code: exit_refused, reason }
  }

  print(concat([text, "\n"]))
}

fn decode(agreed: Agreement, given: Text?) {
  // No alphabet has white space, so any that's here was added on the way.
  text = (given else read_text(none)).words().list().join("")
  today = message.decode(text, agreed) catch Refusal(refusal) {
    fail Stop { exit_code: exit_refused, reason: refusal.reason }
  }

  print(today.text(agreed))
}

fn run(command: Command) {
  match command {
    :encode(agreement_file, sheet_file) =>
      encode(read_agreement(agreement_file.path()), sheet_file.path())
    :decode(agreement_file, given) => decode(read_agreement(agreement_file.path()), given?.text())
  }
}

fn main() -> u8 {
  command = cli.read<Command>("tally") catch e { return cli.report(e) }
  run(command) catch stop {
    return io.report(stop.exit_code, "tally: {system.unquoted_line(stop.reason)}")
  }

  0
}
