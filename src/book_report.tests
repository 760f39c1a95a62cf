import ./sheet { Cell }

fn printed(days: [DatedSheet?], first: Day = 0) -> Text {
  crew =
    agreement.parse("periods: 2\nchange: 1\nstart: 2028-02-28\nshearer: Z 0..9\nshearer: A 0..9")
  season = List.filled_by(calendar.last_day + 1, day => days.get(day - first) else none)
  compiled = Book { season, first, last: first + days.size - 1 }
  text(compiled, crew, crew.start else panic("it has one"))
}

test "a sum is a dash only if it covers nothing but absences" {
  away = List.filled(2, Cell.absent)
  nobody = DatedSheet { rows: [away, away], day: 0 }
  expect printed([nobody]) == "2028-02-28: Z -, A - = -\nZ: -\nA: -\n# total: -, days missing: 0\n"

  idle = DatedSheet { rows: [away, [:absent, :sheared(0)]], day: 2 }
  expect printed([nobody, none, idle]) == """
    2028-02-28: Z -, A - = -
    2028-02-29: missing
    2028-03-01: Z -, A 0 = 0
    Z: -
    A: 0
    # total: 0, days missing: 1

    """
}

test "a book's dates and missing days begin at its first day" {
  row = List.filled(2, Cell.sheared(3))
  expect printed([none, DatedSheet { rows: [row, row], day: 365 }], first: 364) == """
    2029-02-26: missing
    2029-02-27: Z 6, A 6 = 12
    Z: 6
    A: 6
    # total: 12, days missing: 1

    """
}

test "a year of the largest counts adds up exactly" {
  most = List.filled(2, Cell.sheared(Int.max_value()))
  year = printed(List.filled_by(366, day => some(DatedSheet { rows: [most, most], day })))
  expect year.ends_with("""
    2029-02-27: Z 18446744073709551614, A 18446744073709551614 = 36893488147419103228
    Z: 6751508330977695890724
    A: 6751508330977695890724
    # total: 13503016661955391781448, days missing: 0

    """)
}
