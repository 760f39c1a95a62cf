// What `decode` makes of each kind of message. These rules are about `write`, so none of them rests
// on the read-back in `encode`.
part of message

// Absolute counts come back exactly, whatever sheet the office gives as yesterday's, or with none.
pub fn counts_come_back(sheet: Sheet, agreement: Agreement, at_office: Sheet?) -> Bool {
  proved require sheet.fits(agreement) and is_usable(at_office, agreement)

  claim succeeds and result

  text = write(sheet, agreement, none)
  text.size > agreement.max_length or decode(text, agreement, at_office) == sheet
}

// So do changes, if both ends have the same sheet for yesterday.
pub fn changes_come_back(sheet: Sheet, agreement: Agreement, yesterday: Sheet) -> Bool {
  proved require sheet.fits(agreement) and yesterday.fits(agreement) and sheet.follows(yesterday)

  claim succeeds and result

  text = write(sheet, agreement, yesterday)
  text.size > agreement.max_length or decode(text, agreement, yesterday) == sheet
}

// Any text that isn't marked as changes gives the same sheet, or the same refusal, whatever is
// given as yesterday's.
pub fn counts_ignore_yesterday(text: [u8], agreement: Agreement, yesterday: Sheet) -> Bool {
  proved require yesterday.fits(agreement) and not has_changes(text, agreement)

  claim result

  outcome(text, agreement, yesterday) == outcome(text, agreement, none)
}

// A message of changes is never read without a sheet for yesterday.
pub fn changes_need_yesterday(sheet: Sheet, agreement: Agreement, yesterday: Sheet) -> Bool {
  proved require sheet.fits(agreement) and yesterday.fits(agreement) and sheet.follows(yesterday)

  claim result

  text = write(sheet, agreement, yesterday)
  text.size > agreement.max_length
    or outcome(text, agreement, none) == :refused(:needs_yesterday(yesterday.day))
}

// Nor is it read against a sheet that differs from the crew's in one cell.
pub fn wrong_cell_is_refused(
  sheet: Sheet,
  agreement: Agreement,
  yesterday: Sheet,
  at_office: Sheet,
  at: Int,
  period: Int,
) -> Bool {
  proved require sheet.fits(agreement) and yesterday.fits(agreement) and at_office.fits(agreement)
  proved require sheet.follows(yesterday)
    and check.differ_in_one_cell(yesterday, at_office, at, period)

  claim result

  proof check.one_cell_changes_check(yesterday, at_office, at, period, yesterday.rows.size)
  text = write(sheet, agreement, yesterday)
  text.size > agreement.max_length
    or outcome(text, agreement, at_office) == :refused(:wrong_yesterday(yesterday.day))
}

// Nor against a sheet of another date, even with the same counts. The refusal has the crew's date.
pub fn wrong_date_is_refused(
  sheet: Sheet,
  agreement: Agreement,
  yesterday: Sheet,
  at_office: Sheet,
) -> Bool {
  proved require sheet.fits(agreement) and yesterday.fits(agreement) and at_office.fits(agreement)
  proved require sheet.follows(yesterday) and at_office.day != yesterday.day

  claim result

  text = write(sheet, agreement, yesterday)
  text.size > agreement.max_length
    or outcome(text, agreement, at_office) == :refused(:wrong_yesterday(yesterday.day))
}

// A message of either kind is refused if it has one wrong character, two neighbors swapped or its
// last character missing, whatever the alphabet and whatever is given as yesterday's sheet.
pub fn slip_is_refused(
  sheet: Sheet,
  agreement: Agreement,
  base: Sheet?,
  typed: [u8],
  at: Int,
  at_office: Sheet?,
) -> ProofOnly<Bool> {
  proved require sheet.fits(agreement)
    and is_usable(base, agreement)
    and sheet.follows(base)
    and is_usable(at_office, agreement)

  claim result

  _sent = write(sheet, agreement, base)
  _received = outcome(typed, agreement, at_office)
  proof if check.has_slip(typed, _sent, at) and is_permitted(typed, agreement) {
    check.slip_changes_remainder(agreement.alphabet, typed, _sent, at)
  }

  proof_only(not check.has_slip(typed, _sent, at) or _received is :refused(_))
}

type Outcome = received(Sheet) | refused(Refusal)

fn outcome(text: [u8], agreement: Agreement, yesterday: Sheet?) -> Outcome {
  :received(decode(text, agreement, yesterday) catch refusal { return :refused(refusal) })
}

spec fn number_in(text: [u8], agreement: Agreement) -> Number {
  Number { value: agreement.alphabet.value_of(text) - 1 }
}

spec fn is_intact(text: [u8], agreement: Agreement) -> Bool {
  is_permitted(text, agreement) and has_right_check(text, agreement)
}

spec fn has_right_check(text: [u8], agreement: Agreement) -> Bool {
  number = number_in(text, agreement)
  number.value >= 0 and packing.lowest(number, check.radix) == check.of_agreement(agreement)
}

spec fn after_check(text: [u8], agreement: Agreement) -> Number {
  packing.higher(number_in(text, agreement), check.radix)
}

spec fn day_in(text: [u8], agreement: Agreement) -> Int? {
  if agreement.start is none { return none }
  packing.lowest(after_check(text, agreement), day_radix)
}

spec fn after_day(text: [u8], agreement: Agreement) -> Number {
  rest = after_check(text, agreement)
  if agreement.start is none { rest } else { packing.higher(rest, day_radix) }
}

spec fn has_changes(text: [u8], agreement: Agreement) -> Bool {
  packing.lowest(after_day(text, agreement), 2) == 1
}

// The check of the sheet that the text has changes from.
spec fn base_check(text: [u8], agreement: Agreement) -> Int {
  packing.lowest(packing.higher(after_day(text, agreement), 2), check.radix)
}

// The day of that sheet. There's none if there are no dates, or if the text is for day 0.
spec fn base_day(text: [u8], agreement: Agreement) -> Int? {
  day = try day_in(text, agreement)
  if day <= 0 { return none }
  packing.lowest(packing.higher(packing.higher(after_day(text, agreement), 2), check.radix), day)
}

spec fn with_header(agreement: Agreement, day: Day?, base: Sheet?, body: Number) -> Number {
  with_digit(check.of_agreement(agreement), check.radix, with_day(day, with_base(day, base, body)))
}

spec fn with_day(day: Day?, rest: Number) -> Number {
  if day is some(today) { with_digit(today, day_radix, rest) } else { rest }
}

spec fn with_base(day: Day?, base: Sheet?, body: Number) -> Number {
  yesterday = base else return with_flag(false, body)
  rest = if yesterday.day is some(earlier) and day is some(today) {
    with_digit(earlier, today, body)
  } else {
    body
  }

  with_flag(true, with_digit(check.of_sheet(yesterday), check.radix, rest))
}

spec fn is_permitted(text: [u8], agreement: Agreement) -> Bool {
  text.size <= agreement.max_length
    and every character in text { agreement.alphabet.characters.has(character) }
}

// The text is the message for this sheet, if `forecast` is the one that `base` gives.
spec fn carries(
  text: [u8],
  sheet: Sheet,
  agreement: Agreement,
  base: Sheet?,
  forecast: Forecast,
) -> Bool {
  opaque

  number = number_in(text, agreement)
  is_permitted(text, agreement)
    and number.value >= 0
    and forecast.fits(sheet)
    and (sheet.day is none) == (agreement.start is none)
    and sheet.follows(base)
    and number == with_header(agreement, sheet.day, base, tally.sheet_number(sheet, forecast))
}
