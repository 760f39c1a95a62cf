const smallest = "periods: 4\nchange: 5\nshearer: Mary Ann\t20..50\n"

fn mistake_in(text: Str) -> Text {
  _ = parse(text) catch mistake { return mistake.message }
  "none"
}

test "the length and the alphabet are optional" {
  shearers: List<Shearer> = [Shearer { name: "Mary Ann", low: 20, high: 50 }]
  expect parse(smallest) == Agreement { shearers, periods: 4, max_change: 5, max_length: 160 }

  agreement = parse("length: 40\nalphabet: #:a\n{smallest}shearer: Bill 0..999")
  expect agreement.max_length == 40 and agreement.alphabet.characters == "#:a".bytes
  expect agreement.shearers == shearers + [Shearer { name: "Bill", low: 0, high: 999 }]
}

test "any number of periods from 1 to 999 is read" {
  for periods in 1..=999 {
    expect parse(smallest.replace("periods: 4", "periods: {periods}")).periods == periods
  }
}

test "a missing or repeated line is refused" {
  expect mistake_in("") == "there's no line for periods"
  expect mistake_in("periods: 4") == "there's no line for change"
  expect mistake_in("periods: 4\nchange: 0") == "there's no line for shearer"
  expect mistake_in("{smallest}change: 5") == "line 4: change was given already"
  expect mistake_in("{smallest}shearer: Mary Ann 1..2") == "line 4: Mary Ann was given already"
}

test "a bad shearer is refused" {
  value = each("", "Bill", "1..2", "Bill 3..2", "Bill -1..2", "Bill 0..1000", "Bill 1..", "Bill 5")
  expect mistake_in("shearer: {value}")
    == "line 1: expected a name and rising limits up to 999, as in Aroha 30..60"
  expect mistake_in("shearer: {each("#1", "a:b")} 1..2")
    == "line 1: a name can't contain a colon or start with #"
}

// A sheet that was printed with this name first couldn't be read back.
expect mistake_in("shearer: \u{feff}Ann 20..50")
  == "line 1: a name can't start with an invisible byte-order mark"

test "a bad setting is refused" {
  bad = each("0", "-1", "x", "", "99999999999999999999")
  expect mistake_in("periods: {bad}") == "line 1: periods has to be a whole number from 1 to 999"
  expect mistake_in("length: {bad}")
    == "line 1: length has to be a whole number from 1 to 72057594037927936"
  expect mistake_in("change: 1000") == "line 1: change has to be a whole number from 0 to 999"
  expect mistake_in("alphabet: aa")
    == "line 1: expected two or more visible ASCII characters, with none repeated"
  expect mistake_in("runs: 4")
    == "line 1: expected periods, change, length, alphabet, start or shearer"
}

test "a start is one real date in the years 2000 to 2999" {
  expect parse(smallest).start is none
  for good in ["2000-01-01", "2028-02-29", "2999-12-31"] {
    expect parse("{smallest}start: {good}").start is some(start) and "{start}" == good
  }

  bad = each("", "1999-12-31", "3000-01-01", "2027-02-29", "2027-1-4", "20270104", "2027-01-04 x")
  expect mistake_in("start: {bad}")
    == "line 1: start has to be a real date in the years 2000 to 2999, as in 2027-01-04"
  expect mistake_in("start: 2027-01-04\nstart: 2027-01-04")
    == "line 2: the start date was given already"
}

test "a shearer can be called date only if there's no start" {
  expect mistake_in("{smallest}shearer: date 1..2") == "none"
  expect mistake_in("{smallest}shearer: Date 1..2\nstart: 2027-01-04") == "none"

  lines = each("start: 2027-01-04\nshearer: date 1..2", "shearer: date 1..2\nstart: 2027-01-04")
  expect mistake_in(smallest + lines) == "line 5: with a start, no shearer can be called date"
}
