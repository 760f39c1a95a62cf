# tally

`tally` lets a shearing crew that's far from phone coverage send each day's counts as one short satellite
text. At the office, it reads the texts back and adds them up into the tally book that the crew is paid from.

Build it with `stet build -o tmp/tally`. The examples then run as they're shown, from the project's folder.

## An agreement and a sheet

Before the crew leaves, it settles an **agreement** with the office, and both ends keep a copy. This one has
four work periods a day, and gives the counts that each shearer is expected to stay within in a period.

```console
$ cat demo/season.txt
# An agreement with dates, for the tally book.
periods: 4
change: 5
start: 2027-01-04

shearer: Aroha 35..70
shearer: Bill 30..65
shearer: Tui 5..30
```

Each day the crew writes a **sheet**, with a line for each shearer and a count for each period.

```console
$ cat demo/jan-05.txt
# Bill is still away.
date: 2027-01-05
Aroha: 59 55 55 52 = 221
Bill:   -  -  -  -
Tui:   17 19 18 17
```

A `-` means absent, and a `0` means present but sheared none. A total after `=` is optional, and is checked.
In both files, a line that starts with `#` is a comment.

## One day, from the shed to the book

At the shed, `encode` turns the sheet into the message to send.

```console
$ tmp/tally encode demo/season.txt demo/jan-05.txt
db81CeOTm9k4
```

If the office has confirmed that it has yesterday's sheet, the changes from that sheet may make a shorter
message. Yesterday's sheet may be of any earlier date, and it's used only with `--arrived`.

```console
$ tmp/tally encode demo/season.txt demo/jan-05.txt --yesterday demo/jan-04.txt --arrived
N2rvGB691
```

At the office, `decode` shows the sheet for one message. A message of changes needs the same sheet for
yesterday as the crew used, and the error gives its date if you have another. The output is itself a sheet,
so you can save it for tomorrow's `--yesterday`.

```console
$ tmp/tally decode demo/season.txt N2rvGB691 --yesterday demo/jan-04.txt
date: 2027-01-05
Aroha: 59 55 55 52 = 221
Bill: - - - -
Tui: 17 19 18 17 = 71
# total: 76 74 73 69 = 292
```

The office saves the texts in a **log**, one to a line, as they come. Their order doesn't matter, and nor do
repeats or blank lines. A log has no comments. This one has both of the messages for January 5.

```console
$ cat demo/texts.txt
LUZUOsMm1uB
SJM3qexvdfc4

N2rvGB691
KfcC0
db81CeOTm9k4
SJM3qexvdfc4
```

At the end of the pay week, `book` adds up the log. It finds each message's yesterday in the log itself.

```console
$ tmp/tally book demo/season.txt demo/texts.txt --from 2027-01-04 --to 2027-01-10
2027-01-04: Aroha 221, Bill -, Tui 70 = 291
2027-01-05: Aroha 221, Bill -, Tui 71 = 292
2027-01-06: missing
2027-01-07: Aroha 220, Bill -, Tui 0 = 220
2027-01-08: Aroha -, Bill -, Tui - = -
2027-01-09: missing
2027-01-10: missing
Aroha: 662
Bill: -
Tui: 141
# total: 803, days missing: 3
```

A date with no sheet is `missing`, and a sum is `-` if it covers only absences. Without `--from` the book
begins at the agreement's start, and without `--to` it ends at the log's latest date. Texts for other dates
aren't counted, but one of them can still be a message's yesterday.

## Advice for the office

Read standard error before you pay, since that's where `book` tells you what to check. A line that can't be
read or an unsettled dispute stops the book, even if it's for another date, and the error names every such line.

### A sheet is corrected

Different sheets for one date are a dispute, and the error gives each one's figures. Settle it with
`--keep N`, where N is the line of the sheet that should count. Count from the top of the log, including
blank lines, and repeat the option for each dispute. Leave the other sheets in the log, since later changes
may be from them.

An old `--keep` still holds when a later correction arrives. So every book comes with a list of all the lines
that have a sheet for a disputed date, in the log's order, including repeats and dates outside the book. A
line is `kept` if its sheet is the one that counts. Here line 10 came after the office had chosen line 9.

```console
$ cat demo/texts.txt demo/corrections.txt | tmp/tally book demo/season.txt --keep 9 --from 2027-01-11
tally: line 8: set aside: 2027-01-11: Aroha 220, Bill -, Tui 70 = 290
tally: line 9: kept: 2027-01-11: Aroha 230, Bill -, Tui 70 = 300
tally: line 10: set aside: 2027-01-11: Aroha 240, Bill -, Tui 72 = 312
2027-01-11: Aroha 230, Bill -, Tui 70 = 300
Aroha: 230
Bill: -
Tui: 70
# total: 300, days missing: 0
```

### A line can't be read

Make the line blank rather than delete it. Deleting it renumbers the lines below, so the same `--keep` could
choose another sheet. A blanked text isn't counted, so have it sent again.

Rarely, a correction has the same check as its original, and a message of changes could then be from either.
The error names that message's date. Have it sent again without `--arrived`, blank its line, and leave both
earlier sheets in. If you took one out, the changes would be read against the other, rightly or not.

### A sheet has the wrong date

A sheet that's sent with the wrong date, and then with the right one, is in the book twice. So `book` warns
if the sheets that count for several dates match in every count and absence, have at least one sheep, and
one of those dates is in the book. Each such group gets one line. Days can truly match, so they all still count.

```console
$ printf '%s\n' OsRDoL9BoDj4 V0UDoL9BoDj4 | tmp/tally book demo/season.txt --from 2027-01-11
tally: warning: same counts on 2027-01-10, 2027-01-11
2027-01-11: Aroha 220, Bill -, Tui 72 = 292
Aroha: 220
Bill: -
Tui: 72
# total: 292, days missing: 0
```

To cancel the wrong date, encode a sheet for it with `-` for every count, add that text to the log and
`--keep` its line. Leave the misdated sheet in, since later changes may be from it.

## Reference

| Line of the agreement | Meaning |
|-|-|
| `periods: 4` | The work periods in a day |
| `shearer: Aroha 35..70` | One for each shearer, with the limits on a period's count |
| `change: 5` | How far a count is expected to be from the same period's yesterday |
| `length: 160` | The most characters in a message. It's 160 if this is left out |
| `start: 2027-01-04` | The first date. If this is left out, there are no dates and no book |
| `alphabet: 0123456789` | Each permitted character, in visible ASCII, with no ranges. The default is the 62 digits and letters |

A count or a change outside its limits is escaped, and still arrives exactly. That costs a character or two
unless it's far out, so tight limits that are sometimes broken can do better than generous ones.

With a `start`, every sheet has one `date` line, anywhere, and no shearer can be called `date`.
[demo/agreement.txt](demo/agreement.txt) has no start, so [its sheets](demo/tuesday.txt) have no dates.

End a sheet with a line feed. If its very last character is a digit of a count, `encode` still prints the
message, but warns that the sheet may be cut short, and quotes its last line.

`encode` reads standard input if the sheet is `-`. So does `decode` if the message is left out, and `book`
if the log is left out or is `-`.

| Exit code | Meaning |
|-|-|
| 1 | A message is too long or can't be trusted. Or there's no book, because of a line that can't be read, an unsettled dispute or no message for any of its dates |
| 2 | There's a mistake in a file or an option. That includes `--from` after `--to`, a date that isn't real or is out of range, and keeping a blank line, one that isn't there or two different sheets for one date |
| 3 | The output was lost |

## How it works

Each count becomes a digit: its height above the shearer's lower limit, or its change from yesterday
in the order 0, -1, +1, -2, +2. All possible lists of digits are numbered, by their total and then by
their position among those with that total ([ranking.stet](src/ranking.stet)). So a day much like
yesterday has a small number. Absences, escapes and checks are packed into the same long integer
([tally.stet](src/tally.stet), [message.stet](src/message.stet)), which is written in the alphabet.

For the book, [log.stet](src/log.stet) reads the texts, [book.stet](src/book.stet) chooses the sheets that
count and [book_report.stet](src/book_report.stet) words the result.

## Limits

### Sizes and time

- A day has 1 to 999 periods, and there may be any number of shearers. A shearer's limits and `change` are
  within 0..999, but a count may be up to 2^63 - 1.
- The start is in the years 2000 to 2999. Every other date is from the start to 365 days after it.
- Absolute counts that fill 160 characters take about 0.2 s, or a second with limits of 0..999. The time
  grows with the cube of the number of counts, so 800 of them take 10 to 30 s, and 1,600 well over a
  minute. `encode` takes that long even if it then sends changes, or finds the message too long.
- `book` takes half a second for a year of six shearers, and about 40 s for a year of 160-character
  messages. It holds the log in memory, at about 1 KB a line for six shearers. One week's book takes as
  long, since the whole log is still read.

### Things to watch for

- A new shearer or limit makes the earlier texts unreadable. The office needs a second agreement and a second
  log, and nothing notices a date that's paid from both.
- Disputed sheets with the same sum for each shearer show the same figures. `decode` shows how they differ.
- A misdated sheet gets no warning if it's sent again with a count changed as well as the date.
- If standard error is closed or full, the warnings and the list of kept and set-aside lines are lost. The
  output is still printed.
- A message that is `-h` has to follow `--`, or come on standard input.

### Damage that gets through

The next section says which slips are always refused. Other damage, another agreement or another sheet for
yesterday is usually refused, but not always. That includes a character that's lost or turned into a space.
What gets past the check is printed as a wrong sheet, or counted in the book, with no warning unless the
alphabet is weak. The check is no defense against forgery.

Random damage gets past about once in 8,191 times. Under about one agreement in 130, a lost or stray first
character gets through far more often than that.

Two wrong characters also get through more often in some sizes of alphabet, and the worst sizes are called
**weak**. `encode` refuses a weak alphabet with exit code 2, and names the nearest smaller size that isn't
weak, or 3 in place of 2. `decode` and `book` still read messages in one, but warn that a typo may have got
through. These are the wrong sheets printed per 40,000 tries, on a full day's absolute counts for 8 shearers
and 4 periods, with no date. [typos.py](test/typos.py) counted them over 400,000 tries of every size.

| Weak size | 2 | 4 | 6 | 8 | 16 | 32 | 64 | 90 | 91 |
|-|-|-|-|-|-|-|-|-|-|
| Wrong sheets | 1,370 | 1,001 | 54 | 603 | 339 | 181 | 92 | 78 | 81 |

| Accepted size | 10 | 20 (the worst) | 26 | 31 | 36 | 62 (the default) | 94 |
|-|-|-|-|-|-|-|-|
| Wrong sheets | 1 | 16 | 1 | 1 | 10 | 7 | 4 |

## How sure it is

`stet prove` checks the proofs, and `stet test --scripts` runs the tests.

### Proved of a message

These hold for every sheet and agreement, if both ends have the same agreement.

- A sheet is accepted exactly when it has one valid line for each shearer, any date that's needed, and nothing
  else but comments and blank lines. It's read as it's written, and a printed sheet reads back the same.
- A sheet comes back exactly from its message, with its date, absences and escaped counts. For changes, both
  ends need the same sheet for yesterday. `encode` also checks this on every run, and that check is proved
  to pass.
- `encode` prints only the message for the sheet that it read, and `decode` only the sheet that it decoded.
- The message has only permitted characters, is the shorter of the two kinds, and is called too long only
  if neither fits.
- Without `--arrived`, `encode` neither reads nor uses yesterday's sheet.
- Changes are refused with no sheet for yesterday, one of another date, or one that differs from the crew's
  in just one count or absence, where neither has 8,190 or more.
- A message is refused if one character is changed to another visible one, two neighbors are swapped or the
  last character is missing.
- `encode` prints no message in a weak alphabet, and no sheet or book is printed from one until a warning has
  been sent to standard error.
- No file or message makes a command panic, and encoding and decoding always finish. That leaves out running
  out of memory or stack, sheets of over 2^40 counts and sums of over 2^64 counts.

### Proved of the book

The proofs cover choosing the sheets that count. Reading the log into sheets is only tested, and that includes
noticing a damaged line. So are the printed dates, names and totals that the office pays from.

- The book has just the dates that were asked for. Each has its kept sheet, or else its only sheet, or is
  missing if it has none.
- There's a book exactly when `--keep` is valid, one of its dates has a sheet, and no line was found unreadable
  or is in an unsettled dispute. If such lines stop it, just those are picked out for the error.
- With the same sheets kept, neither the texts' order nor a repeat changes which sheets count. A date has the
  same sheet in every book of a log that shows it, so weeks that follow one another count no day twice.
- No book is printed until each line whose sheet doesn't count has been named as set aside on standard error.
  Nor is it until there's been a warning of each of its days that has a sheep and exactly another date's counts.
- A sum is `-` exactly when it covers only absences, and is otherwise exact. That the right counts go into it
  is only tested.

### Only tested

- That different copies of the program agree is tested by [29 messages that must never change](src/pinned.tests),
  and against [a separate model](test/support/model.py) on 500 agreements.
- The rest of `book`, including all else that it says on standard error, is compared with
  [another model](test/book.py) on 800 logs and a whole year.
- The proofs don't rule out a command's stopping with an error on good input. Nor do they show that messages
  are short, which sizes are weak, or that a sheet which may be cut short is warned of.
- Reading the command line, the files and the agreement's settings is only tested. So are passing on the right
  `--yesterday` sheet, requiring it to be earlier, dropping a message's white space, a sheet's `# total` line,
  the exit codes and the wording of errors.
