// The office's log of texts, which may have arrived in any order, and any number of times.
import ./agreement { Agreement }
import ./calendar { Day }
import ./message { Refusal, Stamp }
import ./sheet { Sheet }

pub type Line = blank | read(Sheet) | unread(Problem)

pub fn Line.sheet(self) -> Sheet? {
  if self is :read(sheet) { sheet } else { none }
}

pub type Problem = refused(Refusal) | no_yesterday(Day?) | several_yesterdays(Day?)

pub fn Problem.reason(self, agreement: Agreement) -> Text {
  match self {
    :refused(refusal) => refusal.reason(agreement)
    :no_yesterday(day) => {
      "the message has changes from a sheet for {message.name_of_yesterday(day, agreement)}, "
        + "which the log doesn't have"
    }
    :several_yesterdays(day) => {
      "the message has changes from a sheet for {message.name_of_yesterday(day, agreement)}, "
        + "and the log has more than one that it could be"
    }
  }
}

// The distinct sheets that have been read, by what a message of changes would say of them.
type Bases = Map<Stamp, List<Sheet>>

// Returns what each text says. An empty one is a blank line.
pub fn read(texts: [Text], agreement: Agreement) -> List<Line> {
  require agreement.start is not none

  // Changes are from an earlier day, so going by date finds all that they could be from.
  by_date = Set.of(texts).map(text => (day_of(text, agreement), text)).sorted()
  var lines = Map<Text, Line>(), bases = Bases()
  for (_, text) in by_date {
    line = read_line(text, agreement, bases)
    if line is :read(sheet) { bases.get_or_insert(Stamp.of(sheet), []).push_unique(sheet) }
    lines[text] = line
  }

  texts.map(text => lines[text])
}

// A text that has no day is refused whenever it's read, so it may as well come first.
fn day_of(text: Str, agreement: Agreement) -> Day {
  header = message.header_of(text, agreement) catch _ { return 0 }
  header.day else 0
}

fn read_line(text: Str, agreement: Agreement, bases: Bases) -> Line {
  if text.is_empty() { return :blank }

  header = message.header_of(text, agreement) catch e { return :unread(:refused(e)) }
  wanted = header.base else return decode(text, agreement, none)
  candidates = bases.get(wanted) else return :unread(:no_yesterday(wanted.day))
  [base] = candidates else return :unread(:several_yesterdays(wanted.day))
  decode(text, agreement, base)
}

fn decode(text: Str, agreement: Agreement, base: Sheet?) -> Line {
  :read(message.decode(text, agreement, base) catch e { return :unread(:refused(e)) })
}
