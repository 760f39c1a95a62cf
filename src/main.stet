// The command line, and the rules that hold for every command.
import cli
import io
import ./book_command
import ./console { print }
import ./decode_command
import ./encode_command
import ./message
import ./ranking

// Sends a shearing crew's tally sheet as a short text.
type Command =
  // print the shortest message for a sheet, which is standard input if it's -
  | encode(agreement: cli.File, sheet: cli.FileOrDash, encode_command.Options)
  // print the sheet for a message, which is read from standard input if it's left out
  | decode(agreement: cli.File, message: cli.AnyText?, decode_command.Options)
  // print the tally book for a log of messages, which is standard input if it's left out
  | book(agreement: cli.File, log: cli.FileOrDash?, book_command.Options)

Command is cli.Cli

// No command writes a message in a weak alphabet.
claim before message.encode(_, used, _) { not used.alphabet.is_weak() }

// Once a command has read a message in one, it prints nothing until it has warned of that.
claim before print(_) {
  every message.decode(_, used, _) returned _ {
    not used.alphabet.is_weak() or any io.print_error(line) returned _ { line.contains("alphabet") }
  }
}

fn run(command: Command) {
  claim never uses Stdout except [print]

  // The sum is a printed sheet's grand total, which would take over 2^64 cells to overflow.
  claim never panics except [ranking.too_many_digits, prelude.Slice.sum, "deep recursion"]

  match command {
    :encode(agreement_file, sheet_file, options) => {
      encode_command.run(console.read_agreement(agreement_file.path()), sheet_file.path(), options)
    }
    :decode(agreement_file, given, options) => {
      decode_command.run(console.read_agreement(agreement_file.path()), given?.text(), options)
    }
    :book(agreement_file, log_file, options) => {
      book_command.run(console.read_agreement(agreement_file.path()), log_file?.path(), options)
    }
  }
}

// It's public for scenes.tests, which runs it for every command's tests.
pub fn main() -> u8 {
  command = cli.read<Command>(console.program_name) catch e { return cli.report(e) }
  run(command) catch stop { return stop.report() }
  0
}
