// The office's log of texts, which may have arrived in any order, and any number of times.
import ./agreement { Agreement }
import ./calendar { Day, Start }
import ./message { Refusal, Stamp }
import ./sheet { DatedSheet, Sheet }

pub type Line = blank | read(DatedSheet) | unread(Problem)

pub fn Line.sheet(self) -> DatedSheet? {
  if self is :read(sheet) { sheet } else { none }
}

pub spec fn Line.fits(self, agreement: Agreement) -> Bool {
  if self is :read(sheet) { sheet.fits(agreement) } else { true }
}

pub type Problem =
  | refused(Refusal)
  | no_yesterday(Day)
  | several_yesterdays(today: Day, yesterday: Day)

pub fn Problem.reason(self, agreement: Agreement, start: Start) -> Text {
  match self {
    :refused(refusal) => refusal.reason(agreement)
    :no_yesterday(day) => {
      "the message has changes from a sheet for {calendar.date_of(start, day)}, "
        + "which the log doesn't have"
    }
    // Taking out either sheet would have the changes read against the other, rightly or not.
    :several_yesterdays(today, yesterday) => {
      "the message for {calendar.date_of(start, today)} has changes from a sheet for "
        + "{calendar.date_of(start, yesterday)}, and the log has more than one that it could be. "
        + "Have it sent again without --arrived, blank this line, and leave both earlier sheets in"
    }
  }
}

// The distinct sheets that have been read, by what a message of changes would say of them.
type Bases = Map<Stamp, List<Sheet>>

// Returns what each text says. An empty one is a blank line.
pub fn read(texts: [Text], agreement: Agreement) -> List<Line> {
  require agreement.start is not none

  claim has_decoded_only_under(agreement)
  claim result.size == texts.size and every line in result { line.fits(agreement) }

  lines = read_each(distinct(texts), agreement)
  prove every text in texts { lines.has(text) }
  texts.map(text => lines[text])
}

// A text says the same in any log that has the same texts, however they're ordered or repeated.
pub fn order_is_ignored(a: [Text], b: [Text], agreement: Agreement) -> ProofOnly<Bool> {
  proved require agreement.start is not none
  proved require (every text in a { b.has(text) }) and every text in b { a.has(text) }

  claim result

  proof same_members_sorted(distinct(a), distinct(b), (x, y) => x < y)
  (_from_a, _from_b) = (read(a, agreement), read(b, agreement))
  proof_only(
    every i in 0..a.size {
      every j in 0..b.size { a[i] != b[j] or _from_a[i] == _from_b[j] }
    }
  )
}

fn distinct(texts: [Text]) -> List<Text> {
  var sorted = texts.sorted()
  sorted.dedup()
  sorted
}

fn read_each(texts: [Text], agreement: Agreement) -> Map<Text, Line> {
  proved require agreement.start is not none

  claim has_decoded_only_under(agreement)
  claim every text in texts { result.has(text) }
  claim every _, line in result { line.fits(agreement) }

  // Changes are from an earlier day, so going by date finds all that they could be from.
  by_date = texts.map(text => (day_of(text, agreement), text)).sorted_by(pair => pair.0)
  var lines = Map<Text, Line>(), bases = Bases()
  for done, (_, text) in by_date {
    invariant all_fit(bases, agreement) and every _, line in lines { line.fits(agreement) }
    invariant every i in 0..done { lines.has(by_date[i].1) }

    line = read_line(text, agreement, bases)
    if line is :read(sheet) {
      base = sheet.to_sheet()
      bases.get_or_insert(Stamp.of(base), []).push_unique(base)
    }

    lines[text] = line
  }

  lines
}

// The command needs this to know that it warns of the right alphabet.
spec fn has_decoded_only_under(agreement: Agreement) -> Bool {
  every message.decode(_, used, _) returned _ { used == agreement }
}

spec fn all_fit(bases: Bases, agreement: Agreement) -> Bool {
  every _, sheets in bases {
    every sheet in sheets { sheet.fits(agreement) }
  }
}

// A text that has no day is refused whenever it's read, so it may as well come first.
fn day_of(text: Str, agreement: Agreement) -> Day {
  header = message.header_of(text, agreement) catch _ { return 0 }
  header.day else 0
}

fn read_line(text: Str, agreement: Agreement, bases: Bases) -> Line {
  proved require agreement.start is not none and all_fit(bases, agreement)

  claim result.fits(agreement)

  if text.is_empty() { return :blank }

  header = message.header_of(text, agreement) catch e { return :unread(:refused(e)) }
  wanted = header.base else return decode(text, agreement, none)
  candidates = bases.get(wanted) else return :unread(:no_yesterday(known(wanted.day)))
  [base] = candidates else return :unread(:several_yesterdays(known(header.day), known(wanted.day)))
  decode(text, agreement, base)
}

fn decode(text: Str, agreement: Agreement, base: Sheet?) -> Line {
  decoded = message.decode(text, agreement, base) catch e { return :unread(:refused(e)) }
  :read(DatedSheet { day: known(decoded.day), rows: take decoded.rows })
}

// A message's days are optional only for the sake of agreements with no start, which have no log.
fn known(day: Day?) -> Day { day else panic("with a start, every message has its days") }
