# tally

Sends a shearing crew's daily tally sheet as one short satellite text. It counts the sheets that the
agreed limits allow, and sends only this sheet's position among them. At the office, it adds up the
texts into the shed's tally book.

    stet build -o tmp/tally

At the shed, on Tuesday:

    $ tmp/tally encode demo/agreement.txt demo/tuesday.txt
    wvfgtQt00jTOt2lCIMlfwB0

If the office has confirmed that it has Monday's sheet, the changes from it may be shorter. Without
`--arrived`, yesterday's sheet isn't used.

    $ tmp/tally encode demo/agreement.txt demo/tuesday.txt --yesterday demo/monday.txt --arrived
    1hJpdC8mhLGujimk1

At the office:

    $ tmp/tally decode demo/agreement.txt 1hJpdC8mhLGujimk1 --yesterday demo/monday.txt
    Aroha: 59 55 54 53 = 221
    Bill: - - - -
    Hemi: 62 73 58 58 = 251
    Mary Ann: 42 43 41 40 = 166
    Sione: 50 50 49 46 = 195
    Tui: 18 19 0 - = 37
    # total: 231 240 202 197 = 870

That output is itself a sheet, so save it for tomorrow's `--yesterday`. `encode` reads standard input
if the sheet is `-`, and `decode` does if the message is left out. The exit code is 1 for a message
that's too long or can't be trusted, 2 for a mistake in a file or an option, and 3 for lost output.

## Dates and the book

If the agreement has a line such as `start: 2027-01-04`, every sheet has a line such as
`date: 2027-01-05`, anywhere, from the start to 365 days after it. No shearer can then be called `date`.
The message carries the date, and `decode` prints it first. Yesterday's sheet may be of any earlier
date. `decode` refuses changes unless its own has the same date as the crew's, and says which that is.

Save the texts in a log, one to a line, as they come. Their order doesn't matter, and nor do repeats.

    $ tmp/tally book demo/season.txt demo/texts.txt
    2027-01-04: Aroha 221, Bill -, Tui 70 = 291
    2027-01-05: Aroha 221, Bill -, Tui 71 = 292
    2027-01-06: missing
    2027-01-07: Aroha 220, Bill -, Tui 0 = 220
    2027-01-08: Aroha -, Bill -, Tui - = -
    Aroha: 662
    Bill: -
    Tui: 141
    # total: 803, days missing: 1

`book` needs a `start`, and reads standard input if the log is left out or is `-`. Blank lines are
skipped, and there are no comments. Changes are read against the log's own sheet for their yesterday.
A sum is `-` if it covers only absences.

Different sheets for one date, such as a correction, are a dispute. `--keep N` settles it for the sheet
on line N, counting blank lines, and may be repeated. Leave the other sheet in the log, since later
changes may be from it. If a line can't be read, a dispute is unsettled or there's no message, `book`
prints no book, names every such line and exits with 1. The error gives each disputed line's figures.
Keeping a line that's blank or isn't there, or two different sheets for one date, exits with 2.

**To take out a line that can't be read, make it blank rather than delete it.** Deleting it renumbers the
lines below, so the same `--keep` could choose another sheet. A blanked text isn't counted, so have it sent
again.

Rarely, a correction has the same check as its original, and changes could then be from either. The error
names that message's date. Have it sent again without `--arrived`, blank its line, and leave both earlier
sheets in.

**Read standard error before you pay.** An old `--keep` still holds when a later correction arrives. So
before each book, standard error lists every line that has a sheet for a disputed date, in the log's order,
including repeats and dates outside the book. A line is `kept` if its sheet is the one that counts.

    tally: line 8: set aside: 2027-01-11: Aroha 220, Bill -, Tui 70 = 290
    tally: line 9: kept: 2027-01-11: Aroha 230, Bill -, Tui 70 = 300
    tally: line 10: set aside: 2027-01-11: Aroha 240, Bill -, Tui 72 = 312

A sheet that's sent with the wrong date, and then with the right one, is in the book twice. So `book` warns
if the sheets that count for several dates match in every count and absence, have at least one sheep, and
one of those dates is in the book. Each such group gets one line.

    tally: warning: same counts on 2027-01-10, 2027-01-11

**Days can truly match, so they all still count.** There's no warning if the second sheet changed a count as
well as the date. Keeping a sheet of absences cancels a date: encode one for the wrong date, with `-` for
every count, add it to the log and `--keep` its line. Leave the misdated sheet in, since later changes may
be from it.

For a pay week, give the book's first date, its last or both. The totals and the days missing then cover
just those dates.

    $ tmp/tally book demo/season.txt demo/texts.txt --from 2027-01-05 --to 2027-01-07
    2027-01-05: Aroha 221, Bill -, Tui 71 = 292
    2027-01-06: missing
    2027-01-07: Aroha 220, Bill -, Tui 0 = 220
    Aroha: 441
    Bill: -
    Tui: 71
    # total: 512, days missing: 1

Without `--from` it begins at the start, and without `--to` it ends at the log's latest date. A date with
no sheet is `missing`, even after the log's latest, but if there's no message for any of the dates, `book`
exits with 1. It exits with 2 unless each is a real date from the start to 365 days after it, and `--from`
is no later than `--to`.

Texts for other dates aren't counted, but can still be a message's yesterday, and `--keep` still counts
from the top of the log. **A line that can't be read or an unsettled dispute stops the book, even if it's
for another date.**

## The two files

**A sheet** has a line for each shearer, with a count for each work period. `-` means absent, and `0`
means present but sheared none. A total after `=` is optional, and is checked. In both files, a line
that starts with `#` is a comment.

End a sheet with a line feed. If its very last character is a digit of a count, `encode` still prints the
message, but warns that the sheet may be cut short, and quotes its last line.

**The agreement** is settled beforehand, and both ends keep a copy ([a sample](demo/agreement.txt)).

| Line | Meaning |
|-|-|
| `periods: 4` | The work periods in a day, from 1 to 999 |
| `shearer: Aroha 35..70` | One for each shearer, with the limits on a period's count, within 0..999. There may be any number of shearers |
| `change: 5` | How far a count is expected to be from the same period's yesterday, up to 999 |
| `length: 160` | The most characters in a message. It's 160 if this is left out |
| `start: 2027-01-04` | Day 0, in the years 2000 to 2999. If this is left out, there are no dates |
| `alphabet: 0123456789` | Each permitted character, in visible ASCII, with no ranges. The default is the 62 digits and letters |

A count or a change outside its limits is escaped, which costs a character or two unless it's far
out. So tight limits that are sometimes broken can do better than generous ones.

**An alphabet of 2, 4, 6, 8, 16, 32, 64, 90 or 91 characters is weak,** since the check misses too many
typos in it (see the end of this page). `encode` refuses it with exit code 2, and names the nearest
smaller size that isn't weak, or 3 in place of 2. `decode` and `book` still read messages in it, but
warn on standard error that a typo may have got through.

## How it works

Each count becomes a digit: its height above the shearer's lower limit, or its change from yesterday
in the order 0, -1, +1, -2, +2. All possible lists of digits are numbered, by their total and then by
their position among those with that total ([ranking.stet](src/ranking.stet)). So a day much like
yesterday has a small number. Absences, escapes and checks are packed into the same long integer
([tally.stet](src/tally.stet), [message.stet](src/message.stet)), which is written in the alphabet.

Absolute counts that fill 160 characters take about 0.2 s, or a second with limits of 0..999. The time
grows with the cube of the number of counts, so 800 of them take 10 to 30 s, and 1,600 well over a
minute. `encode` takes that long even if it then sends changes, or finds the message too long.

`book` decodes each distinct text once. A year of six shearers takes half a second, and a year of
160-character messages about 40 s. It holds the log in memory, at about 1 KB a line for six shearers.
One week's book takes as long, since the whole log is still read.

## How sure it is

**Proved,** for every sheet and agreement, if both ends have the same agreement:
- **The round trip.** A sheet comes back exactly from either kind of message, with its date, its
  absences and escaped counts up to 2^63 - 1. For changes, both ends need the same sheet for yesterday
  ([message_proofs.stet](src/message_proofs.stet)).
- **A sheet's text.** It's accepted exactly when it has one valid line for each shearer, one for the
  date if there's a start, and nothing else but comments and blank lines. The date, counts and absences
  are read as they're written. A printed sheet reads back the same
  ([sheet_proofs.stet](src/sheet_proofs.stet)).
- **What's printed.** `encode` prints only the message for the sheet that it read, and `decode` only the
  sheet that it decoded.
- **The choice of message.** It has only permitted characters, and is the shorter of the two kinds. It's
  called too long exactly when neither kind fits. The numbering in "How it works" skips no number.
- **Weak alphabets.** `encode` prints no message in one, and `decode` and `book` print nothing from one
  until they've sent a warning to standard error. If that's closed or full, the warning is lost.
- **Yesterday's sheet.** Without `--arrived`, `encode` neither reads nor uses it. `decode` reads absolute
  counts the same with it or without it. It refuses changes if it has no sheet for yesterday, or one
  whose date isn't the crew's. It also refuses them if its sheet and the crew's differ in just one count
  or absence, unless either has 8,190 or more there.
- **Slips.** In any alphabet, `decode` refuses a message with one character changed to another visible
  one, two neighbors swapped or the last character missing.
- **No crashes.** No file or message makes a command panic, and encoding and decoding always finish,
  though they may be slow. That leaves out running out of memory or stack, sheets of over 2^40 counts
  and sums of over 2^64 counts.

**The book is only partly proved.** Reading the log's texts into sheets is only tested, and that includes
noticing a damaged line. So are the printed dates, names and totals that the office pays from. What's
proved is the step between them, which chooses the sheets that count
([book_proofs.stet](src/book_proofs.stet)), and the addition:
- **Each date once.** The book has just the dates that were asked for. Each has its kept sheet, or else
  its only sheet, and is missing if it has none.
- **When there's a book.** There's one exactly when `--keep` is valid, one of the book's dates has a
  sheet, and no line of the whole log was found unreadable or is in an unsettled dispute. If such lines
  stop the book, the refusal lists just those.
- **Sheets that are set aside.** No book is printed until each line whose sheet doesn't count has been
  named as `set aside` on standard error. If that's closed or full, the list is lost. The dates and figures
  in the list, its order and the printing of its `kept` lines are only tested.
- **The same counts.** If one of a book's days has a sheep, and has exactly the counts of the sheet that
  counts for another date, a warning that names both dates is sent to standard error before the book. That
  each group gets one line, in order, and that no other dates are warned of, is only tested.
- **Pay weeks.** `--from` and `--to` are accepted exactly when they're real dates, in range and in order.
  With the same lines kept, a date has the same sheet, or is missing, in every book of a log that shows
  it. If a book's dates are cut in two, the two books count just its sheets, each once.
- **Order and repeats.** They don't change what any text is read as ([log.stet](src/log.stet)). With the
  same sheets kept, they don't change which sheets count, or whether there's a book.
- **Adding up.** A sum is `-` exactly when it covers only absences, and is otherwise exact. That the right
  counts go into each sum is only tested.

**Checked on every run:** `encode` also decodes its own message before printing it. That check is
proved to pass.

**Only tested:**
- That different copies of the program agree. The proofs are about one copy, and could hold for another
  format too. [pinned.tests](src/pinned.tests) has 29 messages that must never change, and
  [format.py](test/format.py) compares `encode` and `decode` with a separate model, on 300 agreements
  with no start and 200 with one.
- The rest of `book`: reading each text, finding its yesterday in the log, and the printed lines and totals.
  [book.py](test/book.py) compares it with a separate model, on 800 logs and a whole year. Half of those
  logs have `--from` or `--to`. It also adds up six weeks' books, and compares them with the one for all six.
  It checks what's said on standard error too, and that following the advice for two possible yesterdays
  gives the book that the crew meant.
- The warning of a sheet that's cut short. [cut_short.py](test/cut_short.py) tries about 2,000 cuts.
- That the output is still printed if a warning can't be ([lost_warnings.py](test/lost_warnings.py)).
- That a command gives an answer whenever its input is good. The proofs say what each step accepts and
  what a command may print, but don't rule out its stopping with an error for some other reason.
- That `encode` refuses just those dates for yesterday that aren't earlier, and the wording of errors,
  including the dates and line numbers in them.
- Which sizes are weak, what the error and the warning say, and that other sizes get neither. All 93
  sizes are tried.
- That messages are short, and not just the shorter of the two kinds.
- Reading the agreement's settings, limits and start, and the figures on a printed sheet's `# total` line.
- The command line, passing on the `--yesterday` sheet that it names, reading files, splitting the log
  into lines, dropping the white space and invisible characters from a message, and the exit codes.

**Usually refused, but not always:** other damage, another agreement or any other sheet for yesterday.
That includes a character that's lost or turned into a space. What gets past the check is printed as a
wrong sheet, or counted in the book, with no warning unless the alphabet is weak. The check is no defense
against forgery.

Random damage gets past about once in 8,191 times. Two wrong characters do so more often with some
sizes of alphabet. These are the wrong sheets printed per 40,000 tries, on a full day's absolute counts
for 8 shearers and 4 periods, with no date. [typos.py](test/typos.py) counted them over
400,000 tries of every size.

| Weak size | 2 | 4 | 6 | 8 | 16 | 32 | 64 | 90 | 91 |
|-|-|-|-|-|-|-|-|-|-|
| Wrong sheets | 1,370 | 1,001 | 54 | 603 | 339 | 181 | 92 | 78 | 81 |

| Accepted size | 10 | 20 (the worst) | 26 | 31 | 36 | 62 (the default) | 94 |
|-|-|-|-|-|-|-|-|
| Wrong sheets | 1 | 16 | 1 | 1 | 10 | 7 | 4 |
