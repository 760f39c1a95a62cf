# Notes

## Rules that must always hold
1. The office reads exactly the counts that the crew wrote down, and the date if the sheet has one.
2. A shearer who was absent is never shown as having sheared none, or the other way round.
3. A count outside the agreed limits arrives as it was written, and is never clipped.
4. Yesterday's sheet is used only if I confirm that it arrived.
5. I get the shorter of the two kinds of message, in the permitted characters and length.
6. A message is always refused if one character is changed to another visible one, two neighbors are
   swapped or the last character is missing. So are changes from yesterday, if my sheet for yesterday
   differs from the crew's in one cell, where neither has 8,190 or more. Other damage, or the wrong
   agreement or yesterday's sheet, is usually refused.
7. A message means the same to every copy of the program that accepts the agreement, old or new.
8. I'm never given a message in a weak alphabet, and never shown a sheet from one without a warning.
   Refusing to write in one breaks neither rule 5 nor rule 7.
9. Under any agreement that's accepted, a message from an old copy reads exactly as it did. Unless the
   alphabet is weak, I also get the same message as an old copy would give. Old copies accept no
   agreement that has a `start`.
10. Under an agreement with a `start`, changes are refused unless my sheet for yesterday has the date
    that the crew's had, and I'm told that date.
11. The book counts each of its dates exactly once, or shows it as missing. With the same sheets kept,
    neither the order of the texts nor a repeat changes it.
12. I get no book while a line can't be read or a dispute is unsettled, whatever its date, and I'm told
    every such line.
13. A sum in the book is `-` if it covers only absences, and is otherwise exact, however large.
14. A date's line is the same in every book of a log that shows it, with the same sheets kept.
15. Weeks that follow one another add up to the book for all of their dates, so no day is paid twice or
    dropped.
16. I never get a book without being told of every sheet that it set aside.
17. I never get a book without a warning if one of its working days has exactly another date's counts. A
    working day has at least one sheep.

## Other rules
- The day's total travels in the same number as the sheet's position. Each shearer's and each period's
  total is added up on arrival.
- A message that's too long is refused, with its length. It's never cut short or split.
- Each message spends about two characters on a check, and two more if it relies on yesterday's sheet,
  though it would be shorter without them.
- The check of yesterday's sheet can't tell an absence from a count of 8,190, or two counts that are
  8,191 apart. No real count is that high.
- An alphabet has no ranges, so `A-Z` is the three characters A, - and Z.
- If both kinds of message are the same length, absolute counts are sent, since they need no other sheet.
- A count outside the agreed limits is escaped in both kinds of message, even if it's close to yesterday's.
- Where yesterday's cell was an absence or was outside the limits, today's is sent as an absolute count.
- Every shearer in the agreement needs a line on the sheet, in any order. One who's left out isn't
  taken to be absent. Names have to match exactly, and can't contain a colon, or start with # or a
  byte-order mark.
- The order of the shearers is part of the agreement. Its comments and its length don't change what a
  message means, but `decode` refuses a message that's longer than its own copy allows.
- White space in a message is ignored, and so are invisible characters such as a byte-order mark.
  Upper and lower case are different characters.
- `--yesterday` without `--arrived` gives absolute counts and a note. `--arrived` alone is an error.
- `encode` refuses a weak alphabet before it reads any sheet. A mistake in the command line or in the
  agreement is reported first.
- Warnings, and the lines that are kept or set aside, come before the output, and not with a refusal. If
  standard error can't be written, the output is still printed.
- With a book, the warning of a weak alphabet is first, then the lines that are kept or set aside, and then
  the warnings of the same counts, by their earliest dates.
- Without a `start`, a message carries no date, and `date` is a name like any other.
- The program saves nothing, and never looks at the clock. The book is made afresh from the log.
- Only the sheet that's being sent is warned of as cut short, and not a `--yesterday` sheet.
- A count or a total may have leading zeros.
- `decode` stops at a `--yesterday` sheet that's missing or doesn't fit the agreement, even if the
  message doesn't need it. That includes a date that's missing or out of range.
- With `--arrived`, yesterday's date has to be earlier even if absolute counts would be sent.
- A shearer who was absent all day is printed with no total.
- Limits stop at 999 because the coder keeps a table entry for each possible total. Counts don't.
- A line of the log ends at a line feed. It's blank if it has only white space and invisible characters.
- `--keep` may name a line that isn't disputed, or several lines with the same sheet. It doesn't excuse
  a line that can't be read, which still exits with 1. To take out such a line, make it blank rather than
  delete it, so that `--keep` still means the same lines. The error says so once, after naming the lines.
- A mistake in `--keep` exits with 2, and is reported in place of the log's own problems.
- If two sheets pass the check in a message of changes, `--keep` doesn't choose between them. Have
  that message sent again without `--arrived`, blank its line, and leave both earlier sheets in. Taking
  one out would have the changes read against the other, which may not be the sheet that they're from.
- An unsettled dispute names every line that has a sheet for that date, including repeats.
- `--keep` follows the same rules whether or not its line is for one of the book's dates.
- A mistake in `--from` or `--to` is reported after one in the agreement, and before the log is opened.
  If either is given twice, the last one is used.
- If lines stand in the way of a book, and no sheet was read for the dates that `--from` or `--to` narrow
  it to, the error names those lines and also says "no message".
