// Dates, which a message gives as the number of days since the agreed start.
import time { Date }

pub const last_day = 365

pub type Start = Date where 2000 <= it.year <= 2999
pub type Day = Int where 0 <= it <= last_day

// This begins the line that gives a sheet's date, so no shearer on a dated sheet can have it.
pub const label = "date"

pub fn parse_start(text: Str) -> Start? { Start.of(try Date.parse(text)) }

pub fn date_of(start: Start, day: Day) -> Date {
  claim never panics
  claim time.days_between(start, result) == day

  start.plus_days(day) else panic("the year is at most 3000")
}

pub fn dates_text(start: Start, days: [Day]) -> Text {
  claim every day in days { result.contains(time.date_text(date_of(start, day))) }

  days.map(day => "{date_of(start, day)}").join(", ")
}

// Returns none unless the text is a real date from the start to the last day.
pub fn parse_day(start: Start, text: Str) -> Day? {
  claim every day: Day { (result == day) == says_day(text, start, day) }

  Day.of(time.days_between(start, try Date.parse(text)))
}

// What `parse_day` accepts, in the words of an error.
pub fn allowed_dates(start: Start) -> Text {
  "a real date from {start} to {date_of(start, last_day)}"
}

pub spec fn says_day(text: [u8], start: Start, day: Day) -> Bool {
  time.parsed_date(text) is some(date) and time.epoch_day(date) == time.epoch_day(start) + day
}

test "days are counted over a leap day and past the last year for a start" {
  (first, day, date) = each(
    ("2027-01-04", 0, "2027-01-04"),
    ("2027-01-04", 365, "2028-01-04"),
    ("2027-11-01", 120, "2028-02-29"),
    ("2027-11-01", 365, "2028-10-31"),
    ("2100-02-28", 1, "2100-03-01"),
    ("2999-12-31", 365, "3000-12-31"),
  )

  start = parse_start(first) else panic("a bad start")
  expect "{date_of(start, day)}" == date and parse_day(start, date) == day
}
