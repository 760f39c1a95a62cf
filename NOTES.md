# Notes

## Open questions
- **Which totals, and how does the receiver learn them?** The spec doesn't say. Here nothing travels
  apart from the message. Sheets are numbered by their day's total, and then by their position among
  the sheets with that total, so one number carries both. Each shearer's and each period's total
  would cost more characters to send than they save, so they're added up on arrival.
- **What if the shortest message is too long?** It's refused, with its length. It's never cut short
  or split, since half a number says nothing about the sheet.
- **Is a check worth a few characters?** The spec asks for the shortest message, but also for exact
  counts, and nearly every number is some sheet's position. So each message spends about two
  characters on a check, and two more if it relies on yesterday's sheet.

## Rules that must always hold
1. The office reads exactly the counts that the crew wrote down.
2. A shearer who was absent is never shown as having sheared none, or the other way round.
3. A count outside the agreed limits arrives as it was written, and is never clipped.
4. Yesterday's sheet is used only if I confirm that it arrived.
5. I get the shorter of the two kinds of message, in the permitted characters and length.
6. A mistyped message, or the wrong agreement or yesterday's sheet, gets me a refusal and not
   someone's wrong pay.
