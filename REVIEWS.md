# Reviews

## 2027-01-07, after `--from` and `--to`

**I found no bug.** I read the code and its claims, and tried these on the built program:
- The first and last dates, badly written dates, spans past the log's end, and odd values of `--keep`.
- Logs that were doubled, cut short, linked, in UTF-16, or had CR, CR LF or ordinary text in them. Each
  command's output piped back in, and full or closed streams.
- Names that look like dates or totals, sums past 2^64, and 1,500 messages as arguments, of which 376
  began with a dash.
- 1,500 random texts with a right check. None panicked, and `decode` and `book` accepted the same ones.
- Sheets of up to 1,200 counts, and a log of a million lines (2 s). No time was worse than README.md says.

### For the owner to decide
These are known gaps, or could be what you want. The worst is first. The first four use demo/season.txt.

1. **Trouble on another date stops a pay week's book, though the ticket says other dates are ignored.**
   This is the open question in NOTES.md. Add to demo/texts.txt either `LxcvQx27yaU4` and `7CSKBodHVLa5`
   (a dispute on 01-11), or `59WhCQ6` (changes for 01-13 from a lost 01-12). `book --from 2027-01-05
   --to 2027-01-07` then prints nothing and exits with 1. By the ticket, it would print README.md's book
   for those dates, with 512 sheep. So one lost text holds up every week's pay, earlier or later, until
   it's sent again or the log is edited. I'd follow the ticket wherever a text's date can be read.
2. **Taking out a line can make `--keep` pay the other sheet, with no warning.** Add `59WhCQ6`,
   `LxcvQx27yaU4` and `7CSKBodHVLa5` to demo/texts.txt, as lines 8 to 10. `book --keep 9` means Aroha's
   220 on 01-11, but is stopped by line 8. Delete that line, as NOTES.md advises, and the same command
   gives her 230. The book doesn't mark a disputed date, and the error for a dispute shows no counts.
   Making the line blank is safe, but no page says so.
3. **A lost correction can leave later days wrong, with no warning.** The log has `SJM3qexvdfc4` for
   01-04. The crew corrects that day to `Aroha: 58 55 56 51` and `Tui: 16 19 22 16`, but the text is lost,
   and they use `--arrived` by mistake. They send the same counts for 01-05, as `H7XlRo`. The two sheets
   for 01-04 have the same check, so the book gives 01-05 as Aroha 221 and Tui 70, for 220 and 73.
   README.md allows for this, and I had to search for the example.
4. **Two wrong characters can put a wrong day in the book, with no warning.** `SJM3qexvdfc4` is 291 sheep
   on 01-04. Typed as `BJM3Gexvdfc4`, it's 336 sheep on 07-28. Of all 245,586 such typos in that message,
   20 got through, which is about the rate in README.md. One that lands outside a pay week shows there
   only as a `missing` day.
5. **The message `-h` is taken for a request for help.** With `periods: 1`, `change: 875`, `alphabet: -h=`
   and `shearer: A 0..9`, the sheet `A: 0` is encoded as `-h`. `decode AGREEMENT -h` prints the usage and
   exits with 0. The message is read after `--` or on standard input. A real crew is very unlikely to
   meet this, and the default alphabet can't.

## 2027-01-07, a second look at the same code

**I found no bug.** The five items above still stand. I tried what that review didn't:
- Old copies, built from four earlier commits, on 600 agreements with no start. Today's program read all
  their messages exactly, and wrote the same ones unless the alphabet was weak.
- 40 whole seasons through `encode` and `book`, with days off, lost texts, repeats, corrections and changes
  from a sheet that wasn't kept. All 280 books, for a week or a year, had just the sheets that were meant.
- Ways to say no that might pass for `--arrived`, such as `--arrived=false`, and counts such as `+5` or `1_0`.
- The wrong agreement: every other order of six shearers, and every other start within a year. All were refused.
- Input that comes a byte at a time, from a terminal or a non-blocking pipe, output to a file that fills
  up partway, odd file names, and other time zones.
- Crews of 12 to 95 shearers with limits up to 0..999. A message of about 160 characters took at most 1.3 s.

### For the owner to decide
These follow the rules as they're written, but can give someone the wrong pay. The worst is first. The
first five use demo/season.txt.

1. **An old `--keep` hides a later correction, with no warning.** Add `LxcvQx27yaU4` and `7CSKBodHVLa5` to
   demo/texts.txt, and settle 01-11 with `--keep 9`, for Aroha's 230. The crew then corrects her to 240, and
   `fpJ2Pdes1QY6` is added. The same command still gives 230, and says nothing of the new sheet. Since an
   old dispute stops every week's book, the office has to repeat its `--keep` all season.
2. **A sheet that's sent with the wrong date, and then with the right one, is paid twice.** `OsRDoL9BoDj4` is
   292 sheep on 01-10, and `V0UDoL9BoDj4` is the same counts on 01-11. The book has 584, with no warning.
   The first line can't be taken out if later changes are from it, as `2XO3mRrk0` is. Sending a sheet of
   absences for 01-10 and keeping that does work, but no page says so.
3. **A new shearer or a new limit ends the season's book.** Add `shearer: Hemi 35..70`, and every earlier
   text is "damaged, or was written under a different agreement". The office needs a second agreement and a
   second log, and nothing notices a date that's paid from both. README.md doesn't say what to do.
4. **Taking "the wrong one" out of the log, as NOTES.md advises, can make later days wrong.** The log is
   `SJM3qexvdfc4` (01-04), `N2rvGB691` (changes from it) and `yVaxSaNEu2r4` (a correction of 01-04 that has
   the same check). `book` rightly stops. Blank the first line, whose counts were wrong, and it gives 01-05
   as Aroha 220 and Tui 74, for 221 and 71, with no warning. Unlike item 3 of the last review, this needs no
   lost text. It's about one correction in 8,191, and no choice of lines gives the right book for both days.
5. **Under about one agreement in 130, a lost first character gets through far more often than README.md's
   once in 8,191.** Change the start to 2027-08-16. `rF6qFU8MuyCYkp2` is 495 sheep on 11-15, but without its
   `r` it's 397 sheep on 11-19. In two such agreements, 18 of 6,000 messages were misread that way. One
   particular stray character at the front, here `r`, got through in 76 of 1,000.
6. **A sheet that's cut short in its last count is sent as it stands.** Drop the last two bytes of
   demo/monday.txt, and Tui's 16 arrives as 1. Writing totals doesn't help, since the cut removes the
   total too. A missing line feed at the end is the only sign.
