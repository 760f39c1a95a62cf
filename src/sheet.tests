import ./agreement as agreements

fn crew() -> Agreement {
  agreements.parse("periods: 2\nchange: 5\nshearer: Mary Ann 20..50\nshearer: Bill 0..9")
}

fn mistake_in(text: Str) -> Text {
  _ = parse(text, crew()) catch Mistake(mistake) { return mistake.message }
  "none"
}

test "rows take the agreement's order, and an absence isn't a zero" {
  sheet = parse("Bill: - -\nMary Ann: 0  700 = 700", crew()).sheet
  expect sheet == Sheet { rows: [[:sheared(0), :sheared(700)], [:absent, :absent]] }
  expect sheet.text(crew()) == "Mary Ann: 0 700 = 700\nBill: - -\n# total: 0 700 = 700\n"
}

test "a printed sheet is read back the same" (a: Cell, b: Cell, c: Cell, d: Cell) {
  sheet = Sheet { rows: [[a, b], [c, d]] }
  expect parse(sheet.text(crew()), crew()).sheet == sheet
}

test "the totals of the largest counts don't overflow" {
  most = Cell.sheared(Int.max_value())
  text = Sheet { rows: [[most, most], [most, most]] }.text(crew())
  expect text.ends_with("18446744073709551614 18446744073709551614 = 36893488147419103228\n")
}

test "a total may be padded with zeros, as a count may" {
  expect parse("Mary Ann: 045 050 = 095\nBill: 00 00 = 00", crew()).sheet
    == Sheet { rows: [[:sheared(45), :sheared(50)], [:sheared(0), :sheared(0)]] }
  expect mistake_in("Bill: 01 02 = 030") == "line 1: the counts add up to 3, not 030"

  written = each("", "1", "0", "110", "+10", "1 0", "x10")
  expect mistake_in("Bill: 4 6 ={written}") == "line 1: the counts add up to 10, not {written}"
}

test "nothing that's missing or doubtful is guessed" {
  expect mistake_in("Bill: 1 2")
    == "there's no line for Mary Ann. Write - for each period of absence"
  expect mistake_in("Will: 1 2") == "line 1: Will isn't in the agreement"
  expect mistake_in("Bill: 1 2\nBill: 1 2") == "line 2: Bill was given already"
  expect mistake_in("Bill:") == "line 1: expected 2 periods, but found 0"
  expect mistake_in("Bill: 1 2 3") == "line 1: expected 2 periods, but found 3"
  expect mistake_in("Bill: 1 2 = 4") == "line 1: the counts add up to 3, not 4"

  word = each("-1", "+1", "1.5", "x", "9223372036854775808")
  expect mistake_in("Bill: 1 {word}")
    == "line 1: {word} isn't - or a count from 0 to 9223372036854775807"
}

fn dated_crew() -> Agreement {
  Agreement { ..crew(), start: calendar.parse_start("2027-01-04") }
}

fn mistake_in_dated(lines: Str) -> Text {
  _ = parse("Bill: 1 2\nMary Ann: 3 4\n{lines}", dated_crew()) catch e { return e.message }
  "none"
}

test "the date may be anywhere, and is printed first" {
  var lines: List<Text> = ["Bill: - -", "Mary Ann: 1 2"]
  lines.insert(each(0..=2), " date :  2027-01-05 ")
  sheet = parse(lines.join("\n"), dated_crew()).sheet
  expect sheet.day == 1
  expect sheet.text(dated_crew())
    == "date: 2027-01-05\nMary Ann: 1 2 = 3\nBill: - -\n# total: 1 2 = 3\n"
}

test "a dated sheet has one date, from day 0 to day 365" {
  expect mistake_in_dated("date: {each("2027-01-04", "2028-01-04")}") == "none"
  expect mistake_in_dated(each("", "# date: 2027-01-05", "Date: 2027-01-05"))
    == "there's no line for the date, as in date: 2027-01-04"
  expect mistake_in_dated("date: 2027-01-05\ndate: 2027-01-05")
    == "line 4: the date was given already"

  bad = each("2027-01-03", "2028-01-05", "2027-02-29", "2027-1-5", "9999-12-31", "", "1 2")
  expect mistake_in_dated("date: {bad}")
    == "line 3: expected a real date from 2027-01-04 to 2028-01-04"
}

test "with no start, date is a name like any other" {
  expect mistake_in("date: 2027-01-05") == "line 1: date isn't in the agreement"

  undated = agreements.parse("periods: 2\nchange: 5\nshearer: date 0..9")
  expect parse("date: 1 2", undated).sheet.text(undated) == "date: 1 2 = 3\n# total: 1 2 = 3\n"
}

fn unfinished_in(text: Str, names: [Str], start: Start? = none) -> Text? {
  roster = names.map(name => "shearer: {name} 0..9\n").join("")
  agreed = Agreement { ..agreements.parse("periods: 2\nchange: 5\n{roster}"), start }
  parse(text, agreed).unfinished_line
}

test "a line is unfinished if it ends in a count, whatever the shearer is called" {
  (name, line) =
    each(("Bill", "Bill: 1 2"), ("a=b", " a=b: - 2"), ("x#", "x#: 1 2"), ("date", "date: 1 2"))

  expect unfinished_in(each("", "\u{feff}") + line, [name]) == line
  expect unfinished_in("A: 1 2 = 3\r\n{line}", ["A", name]) == line
}

test "a sheet that ends in anything but a count has no unfinished line" {
  expect unfinished_in("Bill: 1 2\ndate: 2027-01-05", ["Bill"], dated_crew().start) is none

  text = each("Bill: 1 2\n", "Bill: 1 -", "Bill: 1 2 = 3", "Bill: 1 2\n# Bill: 1 2")
  expect unfinished_in(each("", "\u{feff}") + text, ["Bill"]) is none
}

test "a text with no rows is refused, so it has no line to warn of" {
  expect mistake_in(each("", "\u{feff}# Bill: 1 2"))
    == "there's no line for Mary Ann. Write - for each period of absence"
}
