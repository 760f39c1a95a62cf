// What the crew and the office settle before the crew leaves. Both ends keep a copy.
import time { Date }
import ./alphabet { Alphabet }
import ./calendar { Day, Start }
import ./entries { Entry, Mistake }

// The coder's table has an entry for each possible total, so limits can't be of any size. This is
// more than anyone has shorn in a whole day. It doesn't limit counts, which can be escaped.
pub const max_limit = 999

// Decoding sets aside room for every cell of the sheet, however short the message is.
const max_periods = 999

pub type Limit = Int where 0 <= it <= max_limit
pub type Periods = Int where 1 <= it <= max_periods
pub type Length = Size where it >= 1

// `low` and `high` are the agreed limits on this shearer's count in one period, inclusive.
pub data Shearer { name: Text, low: Limit, high: Limit } where low <= high

pub data Agreement {
  shearers: List<Shearer>,
  periods: Periods,
  max_change: Limit,  // how far a count may be from yesterday's, before it's escaped
  max_length: Length = 160,
  alphabet: Alphabet = alphabet.letters_and_digits(),
  start: Start? = none,  // day 0, if sheets and messages have dates
}

pub fn parse(text: Str) -> Agreement {
  claim never panics
  claim if succeeds { result.has_usable_names() }

  var agreement = Agreement { shearers: [], periods: 1, max_change: 0 }
  var labels = Set<Text>()
  for entry in entries.parse(text) {
    if entry.label != "shearer" and labels.has(entry.label) {
      // The owner asked that every error for breaking a rule about dates should say "date".
      setting = if entry.label == "start" { "the start date" } else { entry.label }
      fail entry.mistake("{setting} was given already")
    }

    labels.add(entry.label)
    agreement.apply(entry)
    if agreement.has_date_clash() {
      fail entry.mistake("with a start, no shearer can be called {calendar.label}")
    }
  }

  for required in ["periods", "change", "shearer"] {
    if not labels.has(required) { fail Mistake { message: "there's no line for {required}" } }
  }

  agreement
}

fn Agreement.apply(edit self, entry: Entry) {
  proved require @has_distinct_names() and not entry.value.has('\n')

  claim @has_distinct_names()

  match entry.label {
    "periods" => {
      @periods = parse_periods(entry.value)
        else fail entry.mistake("periods has to be a whole number from 1 to {max_periods}")
    }
    "length" => {
      @max_length = parse_length(entry.value)
        else fail entry.mistake("length has to be a whole number from 1 to {Size.largest()}")
    }
    "change" => {
      @max_change = parse_limit(entry.value)
        else fail entry.mistake("change has to be a whole number from 0 to {max_limit}")
    }
    "alphabet" => {
      @alphabet = Alphabet.parse(entry.value)
        else fail entry.mistake("expected two or more visible ASCII characters, with none repeated")
    }
    "start" => {
      @start = calendar.parse_start(entry.value) else fail entry.mistake(
        "start has to be a real date in the years 2000 to 2999, as in 2027-01-04"
      )
    }
    "shearer" => @add_shearer(entry)
    else => fail entry.mistake("expected periods, change, length, alphabet, start or shearer")
  }
}

fn Agreement.add_shearer(edit self, entry: Entry) {
  shearer = parse_shearer(entry.value) else fail entry.mistake(
    "expected a name and rising limits up to {max_limit}, as in Aroha 30..60"
  )

  // On a sheet, such a name would be cut short or taken for a comment.
  if shearer.name.contains(":") or shearer.name.starts_with("#") {
    fail entry.mistake("a name can't contain a colon or start with #")
  }

  // On a sheet's first line, this would be dropped, and the name would no longer match.
  if shearer.name.starts_with("\u{feff}") {
    fail entry.mistake("a name can't start with an invisible byte-order mark")
  }

  if @find_shearer(shearer.name) is not none {
    fail entry.mistake("{shearer.name} was given already")
  }

  @shearers.push(shearer)
}

pub fn Agreement.find_shearer(self, name: Str) -> Size? {
  @shearers.find_where(shearer => shearer.name == name)
}

// Returns none if there are no dates.
pub fn Agreement.date_of(self, day: Day?) -> Date? { calendar.date_of(try @start, try day) }

// Whether a shearer's line would be taken for a sheet's date. It never is if there's no start.
fn Agreement.has_date_clash(self) -> Bool {
  @start is not none and @find_shearer(calendar.label) is not none
}

fn parse_shearer(text: Str) -> Shearer? {
  claim if result is some(shearer) {
    is_trimmed(shearer.name) and (text.has('\n') or not shearer.name.has('\n'))
  }

  limits = try text.words().last()
  name = text.trim_suffix(limits).trim()
  (low_text, high_text) = limits.cut_text("..")
  low = try parse_limit(low_text)
  high = try parse_limit(try high_text)
  if name.is_empty() or low > high { none } else { Shearer { name, low, high } }
}

fn parse_limit(text: Str) -> Limit? { Limit.of(try text.parse_digits(10)) }

fn parse_periods(text: Str) -> Periods? { Periods.of(try text.parse_digits(10)) }

fn parse_length(text: Str) -> Length? { Length.of(try text.parse_digits(10)) }

pub spec fn Agreement.has_usable_names(self) -> Bool {
  @has_distinct_names() and not @has_date_clash()
}

// Each name can begin a line of a sheet and be read back, and no two are the same.
spec fn Agreement.has_distinct_names(self) -> Bool {
  every i, shearer in @shearers {
    is_usable_name(shearer.name) and every j in 0..i { @shearers[j].name != shearer.name }
  }
}

pub spec fn is_usable_name(name: [u8]) -> Bool {
  is_trimmed(name)
    and not name.has(':')
    and not name.has('\n')
    and name[0] != '#'
    and not name.starts_with("\u{feff}")
}

// It isn't empty, and has no white space at either end.
pub spec fn is_trimmed(text: [u8]) -> Bool {
  text.size > 0 and not is_white(text[0]) and not is_white(text[text.size - 1])
}

pub spec fn is_white(byte: u8) -> Bool { byte is ' ' | '\t' | '\n' | '\r' | 12 }
