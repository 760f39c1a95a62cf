// Writes a long integer in the permitted characters.
//
// The numeration is bijective: with the alphabet "ab", the numbers from 0 are "", "a", "b", "aa",
// "ab" and so on. There are no leading zeros to waste, so every text is a different number, and a
// smaller number never has a longer text.
import big { Nat }

// Spaces are left out because messengers trim them and wrap lines at them.
pub fn is_usable(characters: [u8]) -> Bool {
  characters.size >= 2
    and characters.all(character => character is '!'..='~')
    and every i in 0..characters.size {
      every j in 0..i { characters[i] != characters[j] }
    }
}

pub data Alphabet { characters: List<u8> } where is_usable(characters)

pub fn Alphabet.parse(text: Str) -> Alphabet? {
  if is_usable(text.bytes) { Alphabet { characters: copy text.bytes } } else { none }
}

pub fn letters_and_digits() -> Alphabet {
  Alphabet {
    characters: copy "0123456789ABCDEFGHIJKLMNOPQRSTUVWXYZabcdefghijklmnopqrstuvwxyz".bytes,
  }
}

// In these sizes, two wrong characters often cancel out in the message's check.
fn is_weak_size(size: Int) -> Bool { size is 2 | 4 | 6 | 8 | 16 | 32 | 64 | 90 | 91 }

pub fn Alphabet.is_weak(self) -> Bool { is_weak_size(@characters.size) }

// The nearest smaller size that isn't weak, or 3 if there's none.
pub fn Alphabet.suggested_size(self) -> Int {
  for size in reverse 2..@characters.size {
    if not is_weak_size(size) { return size }
  }

  3
}

// The lowest digit comes first.
pub fn Alphabet.write(self, number: Nat) -> List<u8> {
  claim never panics except ["deep recursion"]
  claim terminates
  claim result == @spelling(number.value())
  claim @value_of(result) == number.value() by { spelling_has_value(self, number.value()) }
  claim every character in result { @characters.has(character) }

  base = Nat.from_u64(u64(@characters.size))
  var text = List<u8>(), rest = number
  while rest.checked_sub(Nat.from_u64(1)) is some(lowered) {
    invariant text + @spelling(rest.value()) == @spelling(number.value())
    decreases rest.value()

    division = lowered.div_rem(base) else panic("an alphabet isn't empty")
    digit = division.remainder.to_u64() else panic("a digit is below the base")
    text.push(@characters[Int(digit)])
    rest = division.quotient
  }

  text
}

// Returns none if the text has a character that isn't in the alphabet.
pub fn Alphabet.read(self, text: [u8]) -> Nat? {
  claim (result is not none) == every character in text { @characters.has(character) }
  claim if result is some(number) { number.value() == @value_of(text) }

  base = Nat.from_u64(u64(@characters.size))
  var number = Nat.zero()
  for character in reverse text {
    digit = try @characters.find(character)
    number = number.mul(base).add(Nat.from_u64(u64(digit + 1)))
  }

  number
}

// A number comes back from its text.
pub fn number_comes_back(alphabet: Alphabet, number: Nat) -> Bool {
  claim result

  found = alphabet.read(alphabet.write(number)) else return false
  found.compare(number) == 0
}

spec fn Alphabet.spelling(self, number: Int) -> [u8] {
  decreases max(number, 0)

  claim every character in result { @characters.has(character) }

  if number <= 0 { return [] }
  base = @characters.size
  [@characters[(number - 1) % base]] + @spelling((number - 1) / base)
}

pub spec fn Alphabet.value_of(self, text: [u8]) -> Int {
  if text.size == 0 { return 0 }
  1 + (@characters.find(text[0]) else 0) + @characters.size * @value_of(text[1..])
}

proof fn spelling_has_value(alphabet: Alphabet, number: Int) {
  require number >= 0
  decreases number

  claim alphabet.value_of(alphabet.spelling(number)) == number

  if number > 0 {
    spelling_has_value(alphabet, (number - 1) / alphabet.characters.size)
  }
}
