# Reviews

## 2027-01-07, after `--from` and `--to`

**I found no bug.** I read the code and its claims, and tried these on the built program:
- The first and last dates, badly written dates, spans past the log's end, and odd values of `--keep`.
- Logs that were doubled, cut short, linked, in UTF-16, or had CR, CR LF or ordinary text in them. Each
  command's output piped back in, and full or closed streams.
- Names that look like dates or totals, sums past 2^64, and 1,500 messages as arguments, of which 376
  began with a dash.
- 1,500 random texts with a right check. None panicked, and `decode` and `book` accepted the same ones.
- Sheets of up to 1,200 counts, and a log of a million lines (2 s). No time was worse than README.md says.

### For the owner to decide
These are known gaps, or could be what you want. The worst is first. The first four use demo/season.txt.

1. **Trouble on another date stops a pay week's book, though the ticket says other dates are ignored.**
   This is the open question in NOTES.md. Add to demo/texts.txt either `LxcvQx27yaU4` and `7CSKBodHVLa5`
   (a dispute on 01-11), or `59WhCQ6` (changes for 01-13 from a lost 01-12). `book --from 2027-01-05
   --to 2027-01-07` then prints nothing and exits with 1. By the ticket, it would print README.md's book
   for those dates, with 512 sheep. So one lost text holds up every week's pay, earlier or later, until
   it's sent again or the log is edited. I'd follow the ticket wherever a text's date can be read.
2. **Taking out a line can make `--keep` pay the other sheet, with no warning.** Add `59WhCQ6`,
   `LxcvQx27yaU4` and `7CSKBodHVLa5` to demo/texts.txt, as lines 8 to 10. `book --keep 9` means Aroha's
   220 on 01-11, but is stopped by line 8. Delete that line, as NOTES.md advises, and the same command
   gives her 230. The book doesn't mark a disputed date, and the error for a dispute shows no counts.
   Making the line blank is safe, but no page says so.
3. **A lost correction can leave later days wrong, with no warning.** The log has `SJM3qexvdfc4` for
   01-04. The crew corrects that day to `Aroha: 58 55 56 51` and `Tui: 16 19 22 16`, but the text is lost,
   and they use `--arrived` by mistake. They send the same counts for 01-05, as `H7XlRo`. The two sheets
   for 01-04 have the same check, so the book gives 01-05 as Aroha 221 and Tui 70, for 220 and 73.
   README.md allows for this, and I had to search for the example.
4. **Two wrong characters can put a wrong day in the book, with no warning.** `SJM3qexvdfc4` is 291 sheep
   on 01-04. Typed as `BJM3Gexvdfc4`, it's 336 sheep on 07-28. Of all 245,586 such typos in that message,
   20 got through, which is about the rate in README.md. One that lands outside a pay week shows there
   only as a `missing` day.
5. **The message `-h` is taken for a request for help.** With `periods: 1`, `change: 875`, `alphabet: -h=`
   and `shearer: A 0..9`, the sheet `A: 0` is encoded as `-h`. `decode AGREEMENT -h` prints the usage and
   exits with 0. The message is read after `--` or on standard input. A real crew is very unlikely to
   meet this, and the default alphabet can't.
