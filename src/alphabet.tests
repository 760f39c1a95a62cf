fn alphabet_of(text: Str) -> Alphabet { Alphabet.parse(text) else panic("a bad alphabet") }

test "every text is used, shortest first" {
  for number, text in ["", "a", "b", "aa", "ba", "ab", "bb", "aaa"] {
    expect alphabet_of("ab").write(Nat.from_u64(u64(number))) == text.bytes
    expect alphabet_of("ab").read(text.bytes) == Nat.from_u64(u64(number))
  }
}

test "reading undoes writing" (bytes: List<u8>) {
  number = Nat.from_bytes(bytes)
  for alphabet in [alphabet_of("01"), alphabet_of("-#\"\\~!:"), letters_and_digits()] {
    expect alphabet.read(alphabet.write(number)) == number
  }
}

expect alphabet_of("ab").read("abc".bytes) is none

test "an alphabet has two or more different characters, all visible ASCII" {
  expect Alphabet.parse(each("", "a", "aba", "a b", "ab\t", "abé")) is none
}
