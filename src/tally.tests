import ./samples { DrawnSheet, small_crew }

fn number_of(text: Str) -> Nat {
  crew = agreement.parse("periods: 2\nchange: 0\nshearer: A 10..12\nshearer: B 10..11")
  pack(Writer.new(), sheet.parse(text, crew).sheet, Forecast.of_limits(crew))
}

test "the format, worked by hand" {
  // Three bits say that nothing is marked. One sheet has a total of 40, and four have 41.
  expect number_of("A: 10 10\nB: 10 10") == Nat.zero()
  expect number_of("A: 10 10\nB: 10 11") == Nat.from_u64(8 * 1)
  expect number_of("A: 11 10\nB: 10 10") == Nat.from_u64(8 * 4)
  expect number_of("A: 12 12\nB: 11 11") == Nat.from_u64(8 * (3 * 3 * 2 * 2 - 1))

  // From the right: one is away (001), it's choice 1 of 2, there are no other marks (00), and the
  // counts are number 3.
  expect number_of("A: - -\nB: 11 11") == Nat.from_u64(0b11_00_1_001)
}

test "a sheet comes back from its number" (drawn: DrawnSheet) {
  forecast = Forecast.of_limits(small_crew())
  expect unpack(Reader.new(pack(Writer.new(), drawn.sheet(), forecast)), forecast) == drawn.sheet()
}

test "any number is a sheet of the right shape, or is refused" (bytes: List<u8>) {
  reader = Reader.new(Nat.from_bytes(bytes))
  found = unpack(reader, Forecast.of_limits(small_crew())) catch Malformed(_) { return }
  expect found.fits(small_crew())
}

test "a sheet comes back from its changes" (drawn: DrawnSheet, yesterday: DrawnSheet) {
  forecast = Forecast.of_changes(small_crew(), yesterday.sheet())
  expect unpack(Reader.new(pack(Writer.new(), drawn.sheet(), forecast)), forecast) == drawn.sheet()
}

test "a day just like yesterday is number 0, even if a shearer is still away" {
  same = sheet.parse("A: 9 20 5\nB: - - -\nC: 7 7 7", small_crew()).sheet
  expect pack(Writer.new(), same, Forecast.of_changes(small_crew(), same)) == Nat.zero()
}
