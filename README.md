# tally

Sends a shearing crew's daily tally sheet as one short satellite text. It counts the sheets that the
agreed limits allow, and sends only this sheet's position among them.

    stet build -o tmp/tally

At the shed, on Tuesday:

    $ tmp/tally encode demo/agreement.txt demo/tuesday.txt
    wvfgtQt00jTOt2lCIMlfwB0

If the office has confirmed that it has Monday's sheet, the changes from it may be shorter. Without
`--arrived`, yesterday's sheet isn't used.

    $ tmp/tally encode demo/agreement.txt demo/tuesday.txt --yesterday demo/monday.txt --arrived
    1hJpdC8mhLGujimk1

At the office:

    $ tmp/tally decode demo/agreement.txt 1hJpdC8mhLGujimk1 --yesterday demo/monday.txt
    Aroha: 59 55 54 53 = 221
    Bill: - - - -
    Hemi: 62 73 58 58 = 251
    Mary Ann: 42 43 41 40 = 166
    Sione: 50 50 49 46 = 195
    Tui: 18 19 0 - = 37
    # total: 231 240 202 197 = 870

That output is itself a sheet, so save it for tomorrow's `--yesterday`. `encode` reads standard input
if the sheet is `-`, and `decode` does if the message is left out. The exit code is 1 for a message
that's too long or can't be trusted, 2 for a mistake in a file or an option, and 3 for lost output.

## The two files

**A sheet** has a line for each shearer, with a count for each work period. `-` means absent, and `0`
means present but sheared none. A total after `=` is optional, and is checked. In both files, a line
that starts with `#` is a comment.

**The agreement** is settled beforehand, and both ends keep a copy ([a sample](demo/agreement.txt)).

| Line | Meaning |
|-|-|
| `periods: 4` | The work periods in a day, from 1 to 999 |
| `shearer: Aroha 35..70` | One for each shearer, with the limits on a period's count, within 0..999. There may be any number of shearers |
| `change: 5` | How far a count is expected to be from the same period's yesterday, up to 999 |
| `length: 160` | The most characters in a message. It's 160 if this is left out |
| `alphabet: 0123456789` | Each permitted character, in visible ASCII, with no ranges. The default is the 62 digits and letters |

A count or a change outside its limits is escaped, which costs a character or two unless it's far
out. So tight limits that are sometimes broken can do better than generous ones.

**An alphabet of 2, 4, 6, 8, 16, 32, 64, 90 or 91 characters is weak,** since the check misses too many
typos in it (see the end of this page). `encode` refuses it with exit code 2, and names the nearest
smaller size that isn't weak, or 3 in place of 2. `decode` still reads an old copy's messages in it, but
warns on standard error that a typo may have got through.

## How it works

Each count becomes a digit: its height above the shearer's lower limit, or its change from yesterday
in the order 0, -1, +1, -2, +2. All possible lists of digits are numbered, by their total and then by
their position among those with that total ([ranking.stet](src/ranking.stet)). So a day much like
yesterday has a small number. Absences, escapes and checks are packed into the same long integer
([tally.stet](src/tally.stet), [message.stet](src/message.stet)), which is written in the alphabet.

Absolute counts that fill 160 characters take about 0.2 s, or a second with limits of 0..999. The time
grows with the cube of the number of counts, so 800 of them take 10 to 30 s, and 1,600 well over a
minute. `encode` takes that long even if it then sends changes, or finds the message too long.

## How sure it is

**Proved,** for every agreement and sheet:
- **The round trip.** A whole sheet comes back exactly from either kind of message, with its absences
  and with escaped counts up to 2^63 - 1. For changes, both ends need the same sheet for yesterday
  ([message_proofs.stet](src/message_proofs.stet)).
- **A sheet's text.** A text is accepted exactly when it has one good line for each shearer and no
  others, apart from comments and blank lines. Each cell is then the count or the `-` that's written
  there. A printed sheet is such a text, and has the same cells
  ([sheet_proofs.stet](src/sheet_proofs.stet)).
- **What's printed.** `encode` prints the message for the sheet that it read, and `decode` prints
  only the sheet that it decoded.
- **The choice of message.** It has only permitted characters, and is the shorter of the two kinds.
  Unless the alphabet is weak, it's refused exactly when neither kind fits the agreed length. The
  numbering of the lists of digits skips no number.
- **Weak alphabets.** `encode` prints no message in one, and `decode` prints no sheet from one until it
  has sent a warning to standard error. If that's closed or full, the warning is lost.
- **Yesterday's sheet.** Without `--arrived`, `encode` neither reads nor uses it. `decode` reads
  absolute counts alike with no sheet for yesterday, or any that fits the agreement. It refuses changes
  if it has none, or if its sheet differs from the crew's in one cell, unless either has 8,190 or more
  in that cell.
- **Slips.** In any alphabet, `decode` refuses a message of either kind with one wrong character, two
  neighbors swapped or the last character missing.
- **No crashes.** No file or message makes either command panic, and the coder always finishes. That
  leaves out running out of memory or stack, and sheets of over 2^40 cells. It doesn't limit the time.

**Checked on every run:** `encode` also decodes its own message before printing it. That check is
proved to pass.

**Only tested:**
- That different copies of the program agree. The proofs are about one copy, and could hold for another
  format too. [pinned.tests](src/pinned.tests) has 29 messages that must never change, and
  [format.py](test/format.py) compares both commands with a separate model, on 300 agreements.
- Which sizes are weak, what the error and the warning say, and that other sizes get neither. All 93
  sizes are tried.
- That messages are short, and not just the shorter of the two kinds.
- Reading the agreement's settings and limits, and the figures on a printed sheet's `# total` line.
- The command line, passing on the `--yesterday` sheet that it names, reading files, dropping the
  white space and invisible characters from a message, and the exit codes.

**Usually refused, but not always:** other damage, another agreement or any other sheet for yesterday.
That includes a character that's lost or turned into a space. What gets past the check is printed as a
wrong sheet, with no warning unless the alphabet is weak, and the check is no defense against forgery.

Random damage gets past about once in 8,191 times. Two wrong characters do so more often with some
sizes of alphabet. These are the wrong sheets printed per 40,000 tries, on a full day's absolute counts
for 8 shearers and 4 periods. [typos.py](test/typos.py) counted them over 400,000 tries of every size.

| Weak size | 2 | 4 | 6 | 8 | 16 | 32 | 64 | 90 | 91 |
|-|-|-|-|-|-|-|-|-|-|
| Wrong sheets | 1,370 | 1,001 | 54 | 603 | 339 | 181 | 92 | 78 | 81 |

| Accepted size | 10 | 20 (the worst) | 26 | 31 | 36 | 62 (the default) | 94 |
|-|-|-|-|-|-|-|-|
| Wrong sheets | 1 | 16 | 1 | 1 | 10 | 7 | 4 |
