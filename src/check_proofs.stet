// Why the checks catch the commonest slips every time, and not just nearly always.
part of check

// The two texts are the same, but for one character.
pub spec fn has_wrong_character(typed: [u8], sent: [u8], at: Int) -> Bool {
  0 <= at < sent.size
    and typed.size == sent.size
    and typed[at] != sent[at]
    and every i in 0..sent.size { i == at or typed[i] == sent[i] }
}

// The two texts are the same, but that two different neighbors have changed places.
pub spec fn has_swap(typed: [u8], sent: [u8], at: Int) -> Bool {
  0 <= at < sent.size - 1
    and typed.size == sent.size
    and sent[at] != sent[at + 1]
    and typed[at] == sent[at + 1]
    and typed[at + 1] == sent[at]
    and every i in 0..sent.size { i == at or i == at + 1 or typed[i] == sent[i] }
}

pub spec fn lacks_last_character(typed: [u8], sent: [u8]) -> Bool {
  typed.size == sent.size - 1 and every i in 0..typed.size { typed[i] == sent[i] }
}

pub spec fn has_slip(typed: [u8], sent: [u8], at: Int) -> Bool {
  has_wrong_character(typed, sent, at)
    or has_swap(typed, sent, at)
    or (at == typed.size and lacks_last_character(typed, sent))
}

// A slip changes the number by a product of factors that are each at most the alphabet's size.
pub proof fn slip_changes_remainder(alphabet: Alphabet, typed: [u8], sent: [u8], at: Int) {
  require has_slip(typed, sent, at)
  require every character in typed { alphabet.characters.has(character) }
  require every character in sent { alphabet.characters.has(character) }
  decreases at

  claim not is_multiple(alphabet.value_of(typed) - alphabet.value_of(sent))

  base = alphabet.characters.size
  alphabet_is_small(alphabet)
  if at > 0 {
    slip_changes_remainder(alphabet, typed[1..], sent[1..], at - 1)
    change = alphabet.value_of(typed[1..]) - alphabet.value_of(sent[1..])
    prove alphabet.value_of(typed) - alphabet.value_of(sent) == base * change
    product_is_no_multiple(base, change)
  } else if has_swap(typed, sent, 0) {
    step = (alphabet.characters.find(sent[0]) else 0) - (alphabet.characters.find(sent[1]) else 0)
    prove typed[1..][1..] == sent[1..][1..]
    prove alphabet.value_of(typed[1..]) - alphabet.value_of(sent[1..]) == step
    prove alphabet.value_of(typed) - alphabet.value_of(sent) == (base - 1) * step
    product_is_no_multiple(base - 1, step)
  } else if has_wrong_character(typed, sent, 0) {
    prove typed[1..] == sent[1..]
  }
}

pub spec fn is_multiple(number: Int) -> Bool { number.floor_mod(radix) == 0 }

proof fn alphabet_is_small(alphabet: Alphabet) {
  claim alphabet.characters.size <= 94

  pigeonhole_in_range(alphabet.characters, character => Int(character), 33, 127)
}

// This is Euclid's lemma. If the product were a multiple, so would be one with a smaller factor.
proof fn product_is_no_multiple(factor: Int, number: Int) {
  require 1 <= factor <= 94, not is_multiple(number)
  decreases factor

  claim not is_multiple(factor * number)

  if factor > 1 {
    prove radix % factor != 0 by { cases factor }
    product_is_no_multiple(radix % factor, number)
    if is_multiple(factor * number) {
      times = (factor * number).floor_div(radix)
      prove radix % factor * number == radix * (number - radix / factor * times)
    }
  }
}
