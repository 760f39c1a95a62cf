import ./alphabet { Alphabet }
import ./samples { DrawnSheet, small_crew }

const typical_text = "A: 12 0 -\nB: 3 14 9\nC: 7 7 7"

fn typical() -> Sheet { sheet.parse(typical_text, small_crew()) }

fn crew_with(characters: Str) -> Agreement {
  alphabet = Alphabet.parse(characters) else panic("a bad alphabet")
  Agreement { ..small_crew(), alphabet, max_length: 2000 }
}

test "a sheet comes back from its message, in any alphabet" (drawn: DrawnSheet) {
  for crew in [crew_with("01"), crew_with("0123456789"), crew_with("-#:\"\\~")] {
    text = encode(drawn.sheet(), crew)
    expect text.all(character => crew.alphabet.characters.has(character))
    expect decode(text, crew) == drawn.sheet()
  }
}

test "a message may fill the agreed length, but not pass it" {
  text = encode(typical(), small_crew())
  exact = Agreement { ..small_crew(), max_length: text.size }
  expect encode(typical(), exact) == text and decode(text, exact) == typical()

  short = Agreement { ..small_crew(), max_length: text.size - 1 }
  expect encode(typical(), short) fails TooLong { length: text.size }
  expect decode(text, short) fails Refusal.too_long
}

test "every wrong character and every swap of neighbors is caught" {
  crew = small_crew()
  text = encode(typical(), crew)
  for at in 0..text.size {
    for character in crew.alphabet.characters {
      var mistyped = copy text
      mistyped[at] = character
      if mistyped != text { expect decode(mistyped, crew) fails Refusal.damaged }
    }

    var swapped = copy text
    swapped.swap(at, (at + 1) % text.size)
    if swapped != text { expect decode(swapped, crew) fails Refusal.damaged }
  }
}

test "a message that's cut short, or isn't in the alphabet, is refused" {
  text = encode(typical(), small_crew())
  expect decode(text[..each(1..text.size)], small_crew()) fails Refusal.damaged
  expect decode("", small_crew()) fails Refusal.empty
  expect decode(concat([text, "é"]), small_crew()) fails Refusal.bad_character
}

test "an agreement that differs is noticed" {
  var other = small_crew()
  match each(0..7) {
    0 => other.periods = 4
    1 => other.max_change = 4
    2 => other.shearers[0].low = 6
    3 => other.shearers[1].high = 13
    4 => other.shearers[2].name = "D"
    5 => other.shearers.swap(0, 1)
    else => other.shearers.truncate(2)
  }

  expect decode(encode(typical(), small_crew()), other) fails Refusal.damaged
}
