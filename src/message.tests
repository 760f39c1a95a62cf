import ./alphabet { Alphabet }
import ./samples { DrawnSheet, dated_crew, small_crew }
import ./sheet { Cell }

const typical_text = "A: 12 0 -\nB: 3 14 9\nC: 7 7 7"

fn typical() -> Sheet { sheet.parse(typical_text, small_crew()).sheet }

fn crew_with(characters: Str) -> Agreement {
  alphabet = Alphabet.parse(characters) else panic("a bad alphabet")
  Agreement { ..small_crew(), alphabet, max_length: 2000 }
}

// Tries every wrong character, and every swap of neighbors.
fn expect_slips_refused(text: [u8], crew: Agreement, yesterday: Sheet?) {
  for at in 0..text.size {
    for character in crew.alphabet.characters {
      var mistyped = copy text
      mistyped[at] = character
      if mistyped != text {
        expect decode(mistyped, crew, yesterday) fails Refusal.damaged
      }
    }

    var swapped = copy text
    swapped.swap(at, max(at - 1, 0))
    if swapped != text {
      expect decode(swapped, crew, yesterday) fails Refusal.damaged
    }
  }
}

test "a sheet comes back from its message, in any alphabet" (drawn: DrawnSheet) {
  for crew in [crew_with("01"), crew_with("0123456789"), crew_with("-#:\"\\~")] {
    text = encode(drawn.sheet(), crew, none)
    expect text.all(character => crew.alphabet.characters.has(character))
    expect decode(text, crew, none) == drawn.sheet()
  }
}

test "a message may fill the agreed length, but not pass it" {
  text = encode(typical(), small_crew(), none)
  exact = Agreement { ..small_crew(), max_length: text.size }
  expect encode(typical(), exact, none) == text and decode(text, exact, none) == typical()

  short = Agreement { ..small_crew(), max_length: text.size - 1 }
  expect encode(typical(), short, none) fails TooLong { length: text.size }
  expect decode(text, short, none) fails Refusal.too_long
}

test "a wrong character of several bytes doesn't make a message too long" {
  text = encode(typical(), small_crew(), none)
  exact = Agreement { ..small_crew(), max_length: text.size }
  expect decode(concat([each("é", "\u{fffd}"), text[1..]]), exact, none) fails Refusal.bad_character
}

test "every wrong character and every swap of neighbors is caught" {
  text = encode(typical(), small_crew(), none)
  expect_slips_refused(text, small_crew(), none)

  // The two ends aren't neighbors, so this swap isn't caught in every alphabet.
  var ends_swapped = copy text
  ends_swapped.swap(0, text.size - 1)
  expect decode(ends_swapped, small_crew(), none) fails Refusal.damaged
}

test "a slip in either kind is caught, in an alphabet of any size" {
  crew = crew_with(List.filled_by(each(2..=94), at => u8(126 - at)).utf8_lossy())
  text = write(typical(), crew, each(none, some(typical())))
  expect_slips_refused(text, crew, typical())
}

test "a message that's cut short, or isn't in the alphabet, is refused" {
  text = encode(typical(), small_crew(), none)
  expect decode(text[..each(1..text.size)], small_crew(), none) fails Refusal.damaged
  expect decode("", small_crew(), none) fails Refusal.empty
  expect decode(concat([text, "é"]), small_crew(), none) fails Refusal.bad_character
}

test "an agreement that differs is noticed" {
  var other = small_crew()
  match each(0..8) {
    0 => other.periods = 4
    1 => other.max_change = 4
    2 => other.shearers[0].low = 6
    3 => other.shearers[1].high = 13
    4 => other.shearers[2].name = "D"
    5 => other.shearers.swap(0, 1)
    6 => other.start = calendar.parse_start("2027-01-04")
    else => other.shearers.truncate(2)
  }

  expect decode(encode(typical(), small_crew(), none), other, none) fails Refusal.damaged
}

test "the shorter kind is sent, and comes back" (today: DrawnSheet, other: DrawnSheet) {
  // Yesterday is sometimes much like today, so that both kinds get chosen.
  var yesterday = other.sheet()
  for at in 0..each(0..=3) { yesterday.rows[at] = today.sheet().rows[at] }

  crew = crew_with("01")
  by_counts = write(today.sheet(), crew, none)
  by_changes = write(today.sheet(), crew, yesterday)
  text = encode(today.sheet(), crew, yesterday)
  expect text == if by_changes.size < by_counts.size { by_changes } else { by_counts }
  expect decode(by_counts, crew, yesterday) == today.sheet()
  expect decode(by_changes, crew, yesterday) == today.sheet()
}

test "changes are refused without yesterday's sheet, or if any one cell of it differs" {
  crew = small_crew()
  text = write(typical(), crew, typical())
  expect decode(text, crew, none) fails Refusal.needs_yesterday(none)

  cells: List<Cell> = [Cell.absent] + List.filled_by(100, count => Cell.sheared(count))
  for at in 0..9 {
    for cell in cells {
      var other = typical()
      other.rows[at / 3][at % 3] = cell
      if other != typical() {
        expect decode(text, crew, other) fails Refusal.wrong_yesterday(none)
      }
    }
  }
}

test "a sheet comes back with its date" (drawn: DrawnSheet, day: Day) {
  crew = Agreement { ..dated_crew(), max_length: 2000 }
  expect decode(encode(drawn.on(day), crew, none), crew, none) == drawn.on(day)
}

test "a start that differs is noticed" {
  text = encode(Sheet { ..typical(), day: 3 }, dated_crew(), none)
  start = calendar.parse_start(each("2027-01-05", "2027-02-04", "2028-01-04", "none"))
  expect decode(text, Agreement { ..small_crew(), start }, none) fails Refusal.damaged
}

fn typical_on(day: Day) -> Sheet { Sheet { ..typical(), day } }

test "changes come back against any earlier date, and are refused against another" (
  today: DrawnSheet,
  other: DrawnSheet,
  a: Day,
  b: Day,
  wrong: Day,
) {
  (earlier, day) = if a == b { (Day(0), Day(max(a, 1))) } else { (min(a, b), max(a, b)) }
  crew = Agreement { ..dated_crew(), max_length: 2000 }
  text = write(today.on(day), crew, other.on(earlier))
  expect decode(text, crew, other.on(earlier)) == today.on(day)
  expect decode(text, crew, none) fails Refusal.needs_yesterday(earlier)
  if wrong != earlier {
    expect decode(text, crew, other.on(wrong)) fails Refusal.wrong_yesterday(earlier)
  }
}

test "changes that are said to be for day 0 are damage" {
  crew = dated_crew()
  number = 1 + check.of_agreement(crew) + check.radix * day_radix
  text = crew.alphabet.write(Nat.from_u64(u64(number)))
  expect decode(text, crew, each(none, some(typical_on(0)))) fails Refusal.damaged
}

test "a slip in a dated message of either kind is caught" {
  crew = dated_crew()
  text = write(typical_on(each(8, 365)), crew, each(none, some(typical_on(7))))
  expect decode(text[..text.size - 1], crew, typical_on(7)) fails Refusal.damaged
  expect_slips_refused(text, crew, typical_on(7))
}
