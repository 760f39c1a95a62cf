# Notes

## Open questions
- **Is a better check for alphabets of 2, 4, 8, 16, 32 or 64 characters worth a new format?** The check
  is a remainder by 8,191, which is 2^13 - 1, so in these alphabets two wrong characters often cancel
  out, and rule 6 fails. Add `alphabet: 0123456789ABCDEF` to the demo's agreement, and Tuesday is
  `9688B344147A4DEDCDF66E15CEB29FD88`. But `9688B344107A4DEDCDF66E55CEB29FD88` is accepted too, and
  gives Aroha 192 sheep for 221. It's the true message for that other sheet, so refusing it would break
  rule 7, as would refusing these alphabets. For now README.md advises against them.
- **Which totals, and how does the receiver learn them?** The spec doesn't say. Here nothing travels
  apart from the message. Sheets are numbered by their day's total, and then by their position among
  the sheets with that total, so one number carries both. Each shearer's and each period's total
  would cost more characters to send than they save, so they're added up on arrival.
- **What if the shortest message is too long?** It's refused, with its length. It's never cut short
  or split, since half a number says nothing about the sheet.
- **Is a check worth a few characters?** The spec asks for the shortest message, but also for exact
  counts, and nearly every number is some sheet's position. So each message spends about two
  characters on a check, and two more if it relies on yesterday's sheet.
- **Is the check of yesterday's sheet worth a new format?** It can't tell an absence from a count of
  8,190, or two counts that are 8,191 apart. If the two ends' sheets differ only like that, rule 6
  fails, and an absent shearer can be shown as present. Any check this short has such pairs, and a
  different one would break the copies that are in use, so it's kept.
- **Should a sheet's size have a limit?** The spec gives none, so there's none. Hundreds of shearers
  take minutes, and an agreement with billions of periods can make `decode` run out of memory.
- **Should `alphabet: A-Z` be a range, or be refused?** It's the three characters A, - and Z, so its
  messages are long and have dashes. Either change would break an agreement that means just that.

## Rules that must always hold
1. The office reads exactly the counts that the crew wrote down.
2. A shearer who was absent is never shown as having sheared none, or the other way round.
3. A count outside the agreed limits arrives as it was written, and is never clipped.
4. Yesterday's sheet is used only if I confirm that it arrived.
5. I get the shorter of the two kinds of message, in the permitted characters and length.
6. A mistyped message, or the wrong agreement or yesterday's sheet, gets me a refusal and not
   someone's wrong pay.
7. A message means the same to every copy of the program, old or new.

## Other rules
- If both kinds of message are the same length, absolute counts are sent, since they need no other sheet.
- A count outside the agreed limits is escaped in both kinds of message, even if it's close to yesterday's.
- Where yesterday's cell was an absence or was outside the limits, today's is sent as an absolute count.
- Every shearer in the agreement needs a line on the sheet, in any order. One who's left out isn't
  taken to be absent. Names have to match exactly, and can't contain a colon, or start with # or a
  byte-order mark.
- The order of the shearers is part of the agreement. Its comments and its length don't change what a
  message means, but `decode` refuses a message that's longer than its own copy allows.
- White space in a message is ignored, and so are invisible characters such as a byte-order mark.
  Upper and lower case are different characters.
- `--yesterday` without `--arrived` gives absolute counts and a note. `--arrived` alone is an error.
- A message carries no date, and the program saves nothing.
- A count or a total may have leading zeros.
- `decode` stops at a `--yesterday` sheet that's missing or doesn't fit the agreement, even if the
  message doesn't need it.
- A shearer who was absent all day is printed with no total.
- Limits stop at 999 because the coder keeps a table entry for each possible total. Counts don't.
