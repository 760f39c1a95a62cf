// What the commands read and print, and how they stop. No other module uses a file or a stream.
import cli
import io
import system
import unicode
import ./agreement { Agreement }
import ./entries { Mistake }
import ./sheet { Sheet }

pub const program_name = "tally"

// This begins each line on standard error.
const prefix = "{program_name}: "

// Why a run ends early.
pub data Stop { exit_code: u8, reason: Text }

// A message is too long or can't be trusted, or the log has no book.
pub fn Stop.refused(reason: Str) -> Stop { Stop { exit_code: 1, reason } }

// There's a mistake in a file or an option.
pub fn Stop.bad_input(reason: Str) -> Stop { Stop { exit_code: 2, reason } }

fn Stop.output_lost(reason: Str) -> Stop { Stop { exit_code: 3, reason } }

// Gives the reason on one line, whatever is in it, and returns the exit code.
pub fn Stop.report(self) -> u8 {
  io.report(@exit_code, system.unquoted_line(prefix + @reason))
}

fn read_bytes(path: Path?) -> List<u8> {
  io.reader_or_stdin(path).read_all() catch e { fail Stop.bad_input(e.unquoted()) }
}

fn read_text(path: Path?) -> Text {
  read_bytes(path).into_text() else fail bad_file(path, "it isn't UTF-8 text")
}

fn bad_file(path: Path?, problem: Str) -> Stop {
  name = if path is some(named) { "{named}" } else { "standard input" }
  Stop.bad_input("{name}: {problem}")
}

pub fn read_agreement(path: Path) -> Agreement {
  agreement.parse(read_text(path)) catch Mistake(mistake) { fail bad_file(path, mistake.message) }
}

pub fn read_sheet(path: Path?, agreed: Agreement) -> sheet.Parsed {
  claim if succeeds { result.sheet.fits(agreed) }
  claim if succeeds {
    any read_text(from) returned text {
      from == path and result.sheet.is_written_in(entries.lines_in(text), agreed)
    }
  }

  sheet.parse(read_text(path), agreed) catch Mistake(mistake) {
    fail bad_file(path, mistake.message)
  }
}

pub fn read_yesterday(file: cli.File?, agreed: Agreement) -> Sheet? {
  read_sheet((try file).path(), agreed).sheet
}

// A byte that isn't UTF-8 is damage. It becomes U+FFFD, which no alphabet has.
pub fn read_received(path: Path?) -> Text { read_bytes(path).utf8_lossy() }

// An alphabet has only visible characters, so any others were added on the way, and are dropped.
pub fn message_in(received: Str) -> Text {
  var visible = ""
  for character in received.chars {
    if not character.is_space() and not unicode.is_default_ignorable(character) {
      visible.push_char(character)
    }
  }

  visible
}

pub fn print(text: [u8]) {
  claim if succeeds { io.printed() == text }

  io.with_stdout(add => add(text)) catch e {
    fail Stop.output_lost("the output is incomplete: {e.unquoted()}")
  }
}

// Writes a line to standard error. If it can't be written, it's lost, and the run goes on.
pub fn say(line: Str) { io.print_error("{prefix}{line}") }

// Call this before printing, since a closed pipe ends the program partway through the output.
pub fn warn_if_weak(agreed: Agreement) {
  if agreed.alphabet.is_weak() {
    say(
      "warning: an alphabet of {agreed.alphabet.characters.size} characters is weak, "
        + "so a typo may have got through"
    )
  }
}
