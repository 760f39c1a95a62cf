// A message is one long integer, written in the agreed alphabet. Its fields, from the lowest, are:
//
//   check   of the agreement
//   day     of this sheet, only if the agreement has a start
//   flag    whether it has changes from yesterday, and not absolute counts
//   check   of yesterday's sheet, only if the flag is set
//   day     of yesterday's sheet, only if there's a start too. It's below this sheet's day
//   sheet   see tally.stet
//
// The integer is raised by 1 before it's written, so that no message is empty.
part message_proofs

import big { Nat }
import ./agreement { Agreement }
import ./calendar { Day }
import ./check { Check }
import ./packing { Malformed, Number, Reader, Writer, with_digit, with_flag }
import ./ranking
import ./sheet { Sheet }
import ./tally { Forecast }

const day_radix = calendar.last_day + 1

pub data TooLong { length: Size }

// A refusal of changes has the day of the crew's sheet for yesterday, if there are dates.
pub type Refusal =
  | empty
  | too_long
  | bad_character
  | damaged
  | needs_yesterday(Day?)
  | wrong_yesterday(Day?)

pub fn Refusal.reason(self, agreement: Agreement) -> Text {
  match self {
    :empty => "the message is empty"
    :too_long => "the message is longer than the agreed length"
    :bad_character => "the message has a character that isn't in the agreed alphabet"
    :damaged => "the message is damaged, or was written under a different agreement"
    :needs_yesterday(day) => {
      name = if agreement.date_of(day) is some(date) { "{date}" } else { "yesterday" }
      "the message has changes from {name}, so it needs --yesterday SHEET"
    }
    :wrong_yesterday(day) => {
      hint = if agreement.date_of(day) is some(date) {
        ". It needs the crew's for {date}"
      } else {
        ""
      }

      "the message has changes from a different sheet than the one given as yesterday's{hint}"
    }
  }
}

// All that a message of changes says about the sheet that they're from.
pub data Stamp { check: Check, day: Day? }

pub fn Stamp.of(sheet: Sheet) -> Stamp { Stamp { check: check.of_sheet(sheet), day: sheet.day } }

// What can be read of a message without any other sheet. Absolute counts have no `base`.
pub data Header { day: Day?, base: Stamp? }

// `yesterday` is a sheet that the other end is known to have.
pub fn encode(sheet: Sheet, agreement: Agreement, yesterday: Sheet?) -> List<u8> {
  require sheet.fits(agreement), is_usable(yesterday, agreement), sheet.follows(yesterday)

  // The crew gets a message or a length, so the read-back below always passes.
  claim never panics except [ranking.too_many_digits, "deep recursion"]
  claim terminates

  claim if succeeds { decode(result, agreement, yesterday) == sheet }
  claim if succeeds { result.size <= agreement.max_length }
  claim if succeeds {
    every character in result { agreement.alphabet.characters.has(character) }
  }

  // It's the shorter of the two kinds, and is refused only if neither fits.
  spec counts_size = write(sheet, agreement, none).size
  spec changes_size = write(sheet, agreement, yesterday).size
  claim fails == (min(counts_size, changes_size) > agreement.max_length)
  claim if succeeds { result.size == min(counts_size, changes_size) }

  // With no yesterday, or nothing to gain by it, the message has absolute counts.
  claim if succeeds and counts_size <= changes_size { result == write(sheet, agreement, none) }

  // A tie goes to absolute counts, which can be read without any other sheet.
  var text = write(sheet, agreement, none)
  if yesterday is not none {
    by_changes = write(sheet, agreement, yesterday)
    if by_changes.size < text.size { text = by_changes }
  }

  if text.size > agreement.max_length { fail TooLong { length: text.size } }

  // The crew can't be asked again, so nothing is sent that hasn't been read back.
  read_back = decode(text, agreement, yesterday) catch _ { panic("the message can't be read back") }
  if read_back != sheet { panic("the message reads back as another sheet") }
  text
}

// Writes the changes from `base`, or absolute counts if there's none.
fn write(sheet: Sheet, agreement: Agreement, base: Sheet?) -> List<u8> {
  require sheet.fits(agreement), is_usable(base, agreement), sheet.follows(base)

  claim never panics except [ranking.too_many_digits, "deep recursion"]
  claim if result.size <= agreement.max_length {
    carries(result, sheet, agreement, base, forecast_from(agreement, base))
  }

  claim every character in result { agreement.alphabet.characters.has(character) }

  claim has_right_check(result, agreement)
  claim has_changes(result, agreement) == (base is not none)
  claim day_in(result, agreement) == sheet.day
  claim if base is some(yesterday) {
    base_check(result, agreement) == check.of_sheet(yesterday)
      and base_day(result, agreement) == yesterday.day
  }

  var writer = Writer.new()
  writer.put(check.of_agreement(agreement), check.radix)
  if sheet.day is some(day) { writer.put(day, day_radix) }
  writer.put_flag(base is not none)
  if base is some(yesterday) {
    writer.put(check.of_sheet(yesterday), check.radix)
    if yesterday.day is some(earlier) and sheet.day is some(day) { writer.put(earlier, day) }
  }

  number = tally.pack(writer, sheet, forecast_from(agreement, base))
  agreement.alphabet.write(number.add(Nat.from_u64(1)))
}

pub fn decode(text: [u8], agreement: Agreement, yesterday: Sheet?) -> Sheet {
  require is_usable(yesterday, agreement)

  // Any text at all gets a sheet or a refusal.
  claim never panics except [ranking.too_many_digits, "deep recursion"]
  claim terminates
  claim if succeeds { result.fits(agreement) }

  claim every sent: Sheet {
    if carries(text, sent, agreement, none, forecast_from(agreement, none)) {
      succeeds and result == sent
    }
  }

  claim every sent: Sheet {
    if carries(text, sent, agreement, yesterday, forecast_from(agreement, yesterday)) {
      succeeds and result == sent
    }
  }

  // Nothing is read unless its check is right, and changes need a sheet that has their check
  // and their day.
  spec is_of_changes =
    is_intact(text, agreement) and has_changes(text, agreement) and day_in(text, agreement) != 0
  claim if succeeds { is_intact(text, agreement) }
  claim (fails :needs_yesterday(_)) == (is_of_changes and yesterday is none)
  claim (fails :wrong_yesterday(_))
    == (is_of_changes
      and yesterday is some(given)
      and (check.of_sheet(given) != base_check(text, agreement)
        or given.day != base_day(text, agreement)))
  claim if fails :needs_yesterday(day) { day == base_day(text, agreement) }
  claim if fails :wrong_yesterday(day) { day == base_day(text, agreement) }

  var reader = open(text, agreement)
  header = read_header(edit reader, agreement)
  base = choose_base(header, yesterday)
  tally.unpack(reader, forecast_from(agreement, base), header.day) catch Malformed(_) {
    fail Refusal.damaged
  }
}

pub fn header_of(text: [u8], agreement: Agreement) -> Header {
  var reader = open(text, agreement)
  read_header(edit reader, agreement)
}

// Returns a reader of the fields that follow the agreement's check.
fn open(text: [u8], agreement: Agreement) -> Reader {
  if text.size > agreement.max_length {
    // The size is in bytes, and a character from outside the alphabet may take several.
    is_in_alphabet = text.all(byte => agreement.alphabet.characters.has(byte))
    fail if is_in_alphabet { Refusal.too_long } else { Refusal.bad_character }
  }

  raised = agreement.alphabet.read(text) else fail Refusal.bad_character
  number = raised.checked_sub(Nat.from_u64(1)) else fail Refusal.empty

  var reader = Reader.new(number)
  if reader.next(check.radix) != check.of_agreement(agreement) { fail Refusal.damaged }
  reader
}

fn read_header(edit reader: Reader, agreement: Agreement) -> Header {
  day: Day? = if agreement.start is none { none } else { Day(reader.next(day_radix)) }
  if not reader.next_flag() { return Header { day, base: none } }

  var base = Stamp { check: reader.next(check.radix), day: none }
  if day is some(today) {
    // Day 0 has no yesterday, so no crew wrote this.
    if today == 0 { fail Refusal.damaged }
    base.day = reader.next(today)
  }

  Header { day, base }
}

// Returns the sheet that the message has changes from, or none if it has absolute counts.
fn choose_base(header: Header, yesterday: Sheet?) -> Sheet? {
  wanted = try header.base
  given = yesterday else fail Refusal.needs_yesterday(wanted.day)
  if Stamp.of(given) != wanted { fail Refusal.wrong_yesterday(wanted.day) }
  given
}

fn forecast_from(agreement: Agreement, base: Sheet?) -> Forecast {
  require is_usable(base, agreement)

  claim result.is_for(agreement)

  match base {
    some(yesterday) => Forecast.of_changes(agreement, yesterday)
    none => Forecast.of_limits(agreement)
  }
}

fn is_usable(base: Sheet?, agreement: Agreement) -> Bool { base?.fits(agreement) else true }
