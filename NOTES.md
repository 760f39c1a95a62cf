# Notes

## Rules that must always hold
1. The office reads exactly what the crew wrote down, with the date if the sheet has one. A count outside
   the agreed limits is never clipped, and an absence is never shown as a count of 0, or the other way round.
2. Yesterday's sheet is used only if I confirm that it arrived.
3. I get the shorter of the two kinds of message, in the permitted characters and length.
4. A message is always refused if one character is changed to another visible one, two neighbors are
   swapped or the last character is missing. Other damage, or the wrong agreement, is usually refused.
5. Changes are always refused if my sheet for yesterday differs from the crew's in one cell, where neither
   has 8,190 or more. They're also refused if it has another date, and I'm told the crew's. Any other
   wrong sheet is usually refused.
6. Every copy of the program that accepts an agreement, old or new, reads a message the same way. Unless
   the alphabet is weak, it also writes the same one. Copies from before dates accept no `start`.
7. I'm never given a message in a weak alphabet, and never shown a sheet from one without a warning.
   Refusing to write in one doesn't break rule 3.
8. The book counts each of its dates exactly once, or shows it as missing. With the same sheets kept, a
   date's line is the same in every book of a log, however its texts are ordered or repeated. So weeks that
   follow one another add up to the book for all of their dates, and no day is paid twice or dropped.
9. I get no book while a line can't be read or a dispute is unsettled, whatever its date, and I'm told
   every such line.
10. A sum in the book is `-` if it covers only absences, and is otherwise exact, however large.
11. I never get a book without being told of every sheet that it set aside.
12. I never get a book without a warning if one of its working days has exactly another date's counts. A
    working day has at least one sheep.

## Other rules

### Agreements and sheets
- Names have to match exactly, and can't contain a colon, or start with # or a byte-order mark.
- The order of the shearers is part of the agreement. Its comments and its length don't change what a
  message means, but `decode` refuses a message that's longer than its own copy allows.
- A sheet's lines may be in any order. A shearer who's left out is a mistake, and isn't taken to be absent.
- A count or a total may have leading zeros.
- A shearer who was absent all day is printed with no total.

### Messages
- The day's total travels in the message. Each shearer's and each period's total is added up on arrival.
- Each message spends about two characters on a check, and two more if it relies on yesterday's sheet.
- That check can't tell an absence from a count of 8,190, or two counts that are 8,191 apart.
- A message that's too long is refused, with its length. It's never cut short or split.
- If both kinds of message are the same length, absolute counts are sent, since they need no other sheet.
- A count outside the agreed limits is escaped in both kinds of message, even if it's close to yesterday's.
- Where yesterday's cell was an absence or was outside the limits, today's is sent as an absolute count.
- White space in a message is ignored, and so are invisible characters such as a byte-order mark.
  Upper and lower case are different characters.

### Commands
- The program saves nothing, and never looks at the clock. The book is made afresh from the log.
- `--yesterday` without `--arrived` gets a note on standard error. `--arrived` alone is an error.
- With `--arrived`, yesterday's date has to be earlier even if absolute counts would be sent.
- `encode` refuses a weak alphabet before it reads any sheet. A mistake in the command line or in the
  agreement is reported first.
- Only the sheet that's being sent is warned of as cut short, and not a `--yesterday` sheet.
- `decode` stops at a `--yesterday` sheet that's missing or doesn't fit the agreement, even if the
  message doesn't need it. That includes a date that's missing or out of range.
- Warnings, and the lines that are kept or set aside, come before the output, and not with a refusal. A weak
  alphabet is warned of first, then come those lines, and then the same counts, by their earliest dates.

### The book
- A line of the log ends at a line feed. It's blank if it has only white space and invisible characters.
- `--keep` may name a line that isn't disputed or isn't for one of the book's dates, or several lines with
  the same sheet. It doesn't excuse a line that can't be read, or choose between two possible yesterdays.
- A mistake in `--keep` is reported in place of the log's own problems.
- An unsettled dispute names every line that has a sheet for that date, including repeats.
- A mistake in `--from` or `--to` is reported after one in the agreement, and before the log is opened.
  If either is given twice, the last one is used.
- If lines stand in the way of a book, and no sheet was read for the dates that `--from` or `--to` narrow
  it to, the error names those lines and also says "no message".
