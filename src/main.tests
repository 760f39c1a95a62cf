// These tests run the real main on a simulated machine.
import shlex
import system
import server/scenarios { CommandResult, read_file, run_command, start_command, write_file }
import ./agreement
import ./sheet

const agreement_text: [u8] = embed "../demo/agreement.txt"
const monday_text: [u8] = embed "../demo/monday.txt"
const tuesday_text: [u8] = embed "../demo/tuesday.txt"

// A crew may be out for weeks with an old copy of the program, so these must never change.
const tuesday_by_counts = "wvfgtQt00jTOt2lCIMlfwB0"
const tuesday_by_changes = "1hJpdC8mhLGujimk1"

const tuesday_printed = """
  Aroha: 59 55 54 53 = 221
  Bill: - - - -
  Hemi: 62 73 58 58 = 251
  Mary Ann: 42 43 41 40 = 166
  Sione: 50 50 49 46 = 195
  Tui: 18 19 0 - = 37
  # total: 231 240 202 197 = 870

  """

fn with_tool(scene: fn()) {
  scenarios.run(main, autostart: false, () => {
    write_file("crew", agreement_text)
    write_file("monday", monday_text)
    write_file("tuesday", tuesday_text)
    scene()
  })
}

fn stopped(exit_code: u8, reason: Str) -> CommandResult {
  CommandResult { exit_code, stderr: "tally: {reason}\n" }
}

fn agree_on_alphabet(characters: Str) {
  write_file("crew", concat([agreement_text, "alphabet: {characters}\n"]))
}

// The alphabet has the first `size` of the digits, the letters and the other visible characters.
fn alphabet_of_size(size: Size) -> Text {
  all = "0123456789ABCDEFGHIJKLMNOPQRSTUVWXYZabcdefghijklmnopqrstuvwxyz"
    + "!\"#$%&'()*+,-./:;<=>?@[\\]^_`\{|}~"
  all[..size]
}

fn refused_as_weak(size: Int, suggested: Int) -> CommandResult {
  stopped(
    2,
    "an alphabet of {size} characters lets too many typos through. Agree on one with {suggested}",
  )
}

fn warning_for(size: Int) -> Text {
  "tally: warning: an alphabet of {size} characters is weak, so a typo may have got through\n"
}

test "a sheet goes out as a message, and comes back" with scenarios {
  with_tool(() => {
    sent = CommandResult { stdout: "{tuesday_by_counts}\n" }
    expect run_command("encode crew tuesday") == sent
    expect run_command("encode crew -", input: tuesday_printed) == sent

    received = CommandResult { stdout: tuesday_printed }
    expect run_command("decode crew {tuesday_by_counts}") == received
    wrapped = " {tuesday_by_counts[..9]}\r\n{tuesday_by_counts[9..]}\n"
    expect run_command("decode crew", input: wrapped) == received
  })
}

test "what mail programs and editors add to a message unseen is ignored" with scenarios {
  with_tool(() => {
    // All of Unicode's white space.
    spaces = "\t\n\u{b}\u{c}\r \u{85}\u{a0}\u{1680}\u{2028}\u{2029}\u{202f}\u{205f}\u{3000}"
      + "\u{2000}\u{2001}\u{2002}\u{2003}\u{2004}\u{2005}\u{2006}\u{2007}\u{2008}\u{2009}\u{200a}"

    // A byte-order mark, a zero-width space, a soft hyphen and marks of the writing's direction.
    invisible = "\u{feff}\u{200b}\u{ad}\u{200e}\u{202a}\u{202c}"

    received = CommandResult { stdout: tuesday_printed }
    for added in (spaces + invisible).char_list() {
      pasted = "{added}{tuesday_by_counts[..9]}{added}{tuesday_by_counts[9..]}{added}"
      expect run_command("decode crew '{pasted}'") == received
      expect run_command("decode crew", input: pasted) == received
    }
  })
}

test "yesterday's sheet is used only with --arrived" with scenarios {
  with_tool(() => {
    expect run_command("encode crew tuesday --yesterday monday --arrived")
      == CommandResult { stdout: "{tuesday_by_changes}\n" }

    // Without it, the file isn't even opened.
    unconfirmed = CommandResult {
      stdout: "{tuesday_by_counts}\n",
      stderr: "tally: yesterday's sheet isn't used without --arrived\n",
    }

    expect run_command("encode crew tuesday --yesterday monday") == unconfirmed
    expect run_command("encode crew tuesday --yesterday missing") == unconfirmed
    expect run_command("encode crew tuesday --arrived")
      == stopped(2, "--arrived needs --yesterday (see --help)")
  })
}

test "changes are read only against the sheet that they came from" with scenarios {
  with_tool(() => {
    received = CommandResult { stdout: tuesday_printed }
    expect run_command("decode crew {tuesday_by_changes} --yesterday monday") == received
    expect run_command("decode crew {tuesday_by_counts} --yesterday monday") == received
    expect run_command("decode crew {tuesday_by_changes}")
      == stopped(1, "the message has changes from yesterday, so it needs --yesterday SHEET")
    expect run_command("decode crew {tuesday_by_changes} --yesterday tuesday") == stopped(
      1,
      "the message has changes from a different sheet than the one given as yesterday's",
    )
  })
}

test "a message that can't be sent or trusted exits with 1, and prints no counts" with scenarios {
  with_tool(() => {
    expect run_command("decode crew {tuesday_by_counts}x")
      == stopped(1, "the message is damaged, or was written under a different agreement")
    expect run_command("decode crew -{tuesday_by_counts}")
      == stopped(1, "the message has a character that isn't in the agreed alphabet")
    expect run_command("decode crew", input: "\n") == stopped(1, "the message is empty")

    write_file("short", agreement_text.replace("length: 160", "length: 21"))
    expect run_command("encode short tuesday")
      == stopped(1, "the message needs 23 characters, but the agreed length is 21")
    expect run_command("encode short tuesday --yesterday monday --arrived")
      == CommandResult { stdout: "{tuesday_by_changes}\n" }
  })
}

test "a message that was garbled into something other than UTF-8 exits with 1" with scenarios {
  with_tool(() => {
    garbled = concat([tuesday_by_counts[..9], [u8(0xe9)], tuesday_by_counts[10..]])
    expect run_command("decode crew", input: garbled)
      == stopped(1, "the message has a character that isn't in the agreed alphabet")
  })
}

test "any damage gets the same answer on standard input as in an argument" (noise: List<u8>)
    with scenarios {
  with_tool(() => {
    garbled = concat([tuesday_by_counts[..9], noise, tuesday_by_counts[10..]])
    piped = run_command("decode crew", input: garbled)

    // It's read or refused, and never blamed on the office's files. An argument can't hold a NUL.
    expect piped.exit_code == if piped.stdout.is_empty() { 1 } else { 0 }
    if not noise.has(0) {
      expect run_command(shlex.join(["decode", "crew", system.decode_file_name(garbled)])) == piped
    }
  })
}

test "no message is written in a weak alphabet" with scenarios {
  with_tool(() => {
    agree_on_alphabet("0123456789ABCDEF")
    expect run_command("encode crew tuesday") == refused_as_weak(16, 15)

    agree_on_alphabet(alphabet_of_size(91))
    expect run_command("encode crew - --yesterday monday --arrived", input: tuesday_printed)
      == refused_as_weak(91, 89)

    agree_on_alphabet("0123456789ABCDEFGHJKMNPQRSTVWXY")
    expect run_command("encode crew tuesday")
      == CommandResult { stdout: "MAD77RFTEYDAG52SVRKQ89506E4\n" }
  })
}

test "an old copy's message in a weak alphabet is read, with a warning" with scenarios {
  with_tool(() => {
    agree_on_alphabet("0123456789ABCDEF")
    expect run_command("decode crew 9688B344147A4DEDCDF66E15CEB29FD88")
      == CommandResult { stdout: tuesday_printed, stderr: warning_for(16) }

    // These two typos cancel out, and make it another sheet's true message.
    mistyped = run_command("decode crew 9688B344107A4DEDCDF66E55CEB29FD88")
    expect mistyped.exit_code == 0 and mistyped.stdout.lines()[0].ends_with(" = 192")
    expect mistyped.stderr == warning_for(16)

    // Either one alone is refused, and there's then no sheet to warn of.
    expect run_command("decode crew 9688B344107A4DEDCDF66E15CEB29FD88")
      == stopped(1, "the message is damaged, or was written under a different agreement")

    agree_on_alphabet("0123456789ABCDEFGHJKMNPQRSTVWXYZ")
    expect run_command("decode crew --yesterday monday", input: "6V86SXF9GSXNC6DVNN92\n")
      == CommandResult { stdout: tuesday_printed, stderr: warning_for(32) }
  })
}

// Each weak size, with the size that's suggested in its place.
const weak_sizes =
  Map.of_pairs([(2, 3), (4, 3), (6, 5), (8, 7), (16, 15), (32, 31), (64, 63), (90, 89), (91, 89)])

test "just the weak sizes are refused and warned of, in both kinds of message" with scenarios {
  with_tool(() => {
    for size in 2..=94 {
      agree_on_alphabet(alphabet_of_size(size))
      agreed = agreement.parse(read_file("crew") else panic("it was just written"))
      monday = sheet.parse(monday_text.utf8_lossy(), agreed).sheet
      tuesday = sheet.parse(tuesday_printed, agreed).sheet

      for (options, base) in [("", none), ("--yesterday monday --arrived", some(monday))] {
        text = message.encode(tuesday, agreed, base).utf8_lossy()
        sent = run_command("encode crew tuesday {options}")
        received = run_command("decode crew --yesterday monday", input: text)
        if weak_sizes.get(size) is some(suggested) {
          expect sent == refused_as_weak(size, suggested)
          expect received == CommandResult { stdout: tuesday_printed, stderr: warning_for(size) }
        } else {
          expect sent == CommandResult { stdout: "{text}\n" }
          expect received == CommandResult { stdout: tuesday_printed }
        }
      }
    }
  })
}

test "a weak alphabet is refused whatever the sheet and options" with scenarios {
  with_tool(() => {
    write_file("short", agreement_text.replace("length: 160", "length: 1\nalphabet: 01"))
    for today in ["tuesday", "missing", "crew", "-"] {
      for options in ["", "--yesterday monday", "--yesterday missing --arrived"] {
        expect run_command("encode short {today} {options}") == refused_as_weak(2, 3)
      }
    }
  })
}

test "a mistake in a file exits with 2, and says where it is" with scenarios {
  with_tool(() => {
    expect run_command("encode crew friday") == stopped(2, "friday: no such file or folder")
    expect run_command("encode monday monday")
      == stopped(2, "monday: line 1: expected periods, change, length, alphabet, start or shearer")
    expect run_command("encode crew -", input: "Tui: 1")
      == stopped(2, "standard input: line 1: expected 4 periods, but found 1")

    write_file("binary", [u8(0xff)])
    expect run_command("encode crew binary") == stopped(2, "binary: it isn't UTF-8 text")
  })
}

test "a day has up to 999 periods, and more is a mistake in the agreement" with scenarios {
  with_tool(() => {
    rest = "change: 5\nshearer: Aroha 35..70\n"
    write_file("crew", "periods: 999\n{rest}")
    expect run_command("encode crew -", input: "Aroha:{" -".repeat(999)}\n")
      == CommandResult { stdout: "i64\n" }

    refused = stopped(2, "crew: line 1: periods has to be a whole number from 1 to 999")
    write_file("crew", "periods: 1000\n{rest}")
    expect run_command("encode crew -", input: "Aroha:{" -".repeat(1000)}\n") == refused

    write_file("crew", "periods: 1000000000000\n{rest}")
    expect run_command("decode crew uv4") == refused
  })
}

test "a huge number in the agreement is a mistake on its line, or does no harm" (drawn: Size)
    with scenarios {
  with_tool(() => {
    huge = max(drawn, 1000)
    for (line_number, right, mistyped) in [
      (2, "periods: 4", "periods: {huge}"),
      (3, "change: 5", "change: {huge}"),
      (11, "Tui 5..30", "Tui 5..{huge}"),
      (11, "Tui 5..30", "Tui {huge}..{huge}"),
    ] {
      write_file("crew", agreement_text.replace(right, mistyped))
      for command in ["encode crew tuesday", "decode crew {tuesday_by_counts}"] {
        run = run_command(command)
        expect run.exit_code == 2 and run.stdout.is_empty()
        expect run.stderr.starts_with("tally: crew: line {line_number}: ")
      }
    }

    write_file("crew", agreement_text.replace("length: 160", "length: {huge}"))
    expect run_command("encode crew tuesday") == CommandResult { stdout: "{tuesday_by_counts}\n" }
    expect run_command("decode crew {tuesday_by_counts}")
      == CommandResult { stdout: tuesday_printed }
  })
}

test "a reader that goes away ends the tool with 141" with scenarios {
  with_tool(() => {
    process = start_command("encode crew monday")
    process.close_output()
    expect process.wait_for_exit(1m) == 141
  })
}

fn agree_on_start(date: Str) {
  write_file("crew", concat([agreement_text, "start: {date}\n"]))
}

fn dated(date: Str, undated: [u8]) -> Text { "date: {date}\n{undated.utf8_lossy()}" }

test "a sheet's date goes out in the message, and comes back first" with scenarios {
  with_tool(() => {
    agree_on_start("2027-11-01")
    expect run_command("encode crew -", input: concat([tuesday_text, "date: 2028-10-31\n"]))
      == CommandResult { stdout: "7AZuilDG4dSUz3iISaYWLV76\n" }
    expect run_command("decode crew 7AZuilDG4dSUz3iISaYWLV76")
      == CommandResult { stdout: dated("2028-10-31", tuesday_printed) }

    expect run_command("encode crew tuesday")
      == stopped(2, "tuesday: there's no line for the date, as in date: 2027-11-01")
    expect run_command("encode crew -", input: dated("2028-11-01", tuesday_text))
      == stopped(2, "standard input: line 1: expected a real date from 2027-11-01 to 2028-10-31")
  })
}

test "changes are read only against the date that they came from" with scenarios {
  with_tool(() => {
    agree_on_start("2027-01-04")
    write_file("thursday", dated("2027-01-07", monday_text))
    write_file("friday", dated("2027-01-08", monday_text))
    write_file("today", dated("2027-01-11", tuesday_text))
    expect run_command("encode crew today --yesterday friday --arrived")
      == CommandResult { stdout: "8RGSNvyvvvbwzlHIUp0\n" }
    expect run_command("decode crew 8RGSNvyvvvbwzlHIUp0 --yesterday friday")
      == CommandResult { stdout: dated("2027-01-11", tuesday_printed) }
    expect run_command("decode crew 8RGSNvyvvvbwzlHIUp0")
      == stopped(1, "the message has changes from 2027-01-08, so it needs --yesterday SHEET")

    write_file("other_friday", dated("2027-01-08", tuesday_text))
    for wrong in ["thursday", "today", "other_friday"] {
      expect run_command("decode crew 8RGSNvyvvvbwzlHIUp0 --yesterday {wrong}") == stopped(
        1,
        "the message has changes from a different sheet than the one given as yesterday's. "
          + "It needs the crew's for 2027-01-08",
      )
    }
  })
}

test "yesterday's date has to be earlier, but only with --arrived" with scenarios {
  with_tool(() => {
    agree_on_start("2027-01-04")
    write_file("today", dated("2027-01-11", tuesday_text))
    by_counts = run_command("encode crew today").stdout
    for date in ["2027-01-11", "2027-01-12"] {
      write_file("other", dated(date, monday_text))
      expect run_command("encode crew today --yesterday other --arrived")
        == stopped(2, "yesterday's sheet has to have an earlier date than today's")
      expect run_command("encode crew today --yesterday other").stdout == by_counts
      expect run_command("decode crew --yesterday other", input: by_counts)
        == CommandResult { stdout: dated("2027-01-11", tuesday_printed) }
    }
  })
}

const three_shearers = """
  periods: 4
  change: 5
  start: 2027-01-04
  shearer: Aroha 35..70
  shearer: Bill 30..65
  shearer: Tui 5..30

  """

// Line 4 corrects line 1, and line 2 is the next day's.
const corrected_log = "db81CeOTm9k4\n8N1j5tdpud32vj4\n\n9WdEWmChRnm5\n"

fn unsettled(reasons: [Str]) -> CommandResult {
  named = reasons.map(reason => "{reason}\ntally: ").join("")
  stopped(1, "{named}there's no book until all of that is settled")
}

test "the book has each date once, whatever the texts went through" with scenarios {
  with_tool(() => {
    write_file("crew", three_shearers)
    texts = "LUZUOsMm1uB\nSJM3qexvdfc4\n\nN2rvGB691\nKfcC0\ndb81CeOTm9k4\nSJM3qexvdfc4\n"
    write_file("texts", texts)
    printed = CommandResult {
      stdout: """
        2027-01-04: Aroha 221, Bill -, Tui 70 = 291
        2027-01-05: Aroha 221, Bill -, Tui 71 = 292
        2027-01-06: missing
        2027-01-07: Aroha 220, Bill -, Tui 0 = 220
        2027-01-08: Aroha -, Bill -, Tui - = -
        Aroha: 662
        Bill: -
        Tui: 141
        # total: 803, days missing: 1

        """,
    }

    expect run_command("book crew texts") == printed
    expect run_command("book crew -", input: texts.lines().reversed().join("\n")) == printed

    pasted = "\u{feff}" + texts.replace("\n", " \u{200b}\r\n").replace("c", "\u{a0}c")
    expect run_command("book crew", input: pasted) == printed
  })
}

test "a correction is a dispute until a line is kept" with scenarios {
  with_tool(() => {
    write_file("crew", three_shearers)
    expect run_command("book crew", input: corrected_log) == unsettled([
      "line 1: {dispute_on("2027-01-05", "Aroha 221, Bill -, Tui 71 = 292")}",
      "line 4: {dispute_on("2027-01-05", "Aroha 231, Bill -, Tui 71 = 302")}",
    ])

    expect run_command("book crew --keep 4", input: corrected_log) == CommandResult {
      stdout: """
        2027-01-04: missing
        2027-01-05: Aroha 231, Bill -, Tui 71 = 302
        2027-01-06: Aroha 222, Bill 183, Tui 71 = 476
        Aroha: 453
        Bill: 183
        Tui: 142
        # total: 778, days missing: 1

        """,
      stderr: """
        tally: line 1: set aside: 2027-01-05: Aroha 221, Bill -, Tui 71 = 292
        tally: line 4: kept: 2027-01-05: Aroha 231, Bill -, Tui 71 = 302

        """,
    }

    expect run_command("book crew --keep 1 --keep 4", input: corrected_log)
      == stopped(2, "can't keep both line 1 and line 4, which are different sheets for one date")
    for number in [-1, 0, 3, 5] {
      expect run_command("book crew --keep {number}", input: corrected_log)
        == stopped(2, "can't keep line {number}, which is blank or isn't there")
    }
  })
}

test "there's no book without a start, a message or every line" with scenarios {
  with_tool(() => {
    expect run_command("book crew", input: "{tuesday_by_counts}\n")
      == stopped(2, "a book needs an agreement with a start date")

    write_file("crew", three_shearers)
    expect run_command("book crew missing") == stopped(2, "missing: no such file or folder")
    for empty in ["", "\n \u{feff}\r\n"] {
      expect run_command("book crew", input: empty) == stopped(1, "the log has no message")
    }

    damaged = concat(["# texts\nKfcC", [u8(0xe2)], "\nKfcC0\n\nKfCc0\n8N1j5tdpud32vj4"])
    expect run_command("book crew", input: damaged) == unsettled([
      "line 1: the message has a character that isn't in the agreed alphabet",
      "line 2: the message has a character that isn't in the agreed alphabet",
      "line 5: the message is damaged, or was written under a different agreement",
      "line 6: the message has changes from a sheet for 2027-01-05, which the log doesn't have",
      blank_advice,
    ])
  })
}

test "a book in a weak alphabet comes with one warning, and # starts no comment" with scenarios {
  with_tool(() => {
    weak = "periods: 1\nchange: 2\nstart: 2027-01-04\nalphabet: #x\nshearer: A 0..9"
    write_file("crew", weak)
    agreed = agreement.parse(weak)
    text =
      message.encode(sheet.parse("date: 2027-01-04\nA: 7", agreed).sheet, agreed, none).utf8_lossy()
    expect text.starts_with("#")
    expect run_command("book crew", input: "{text}\n{text}") == CommandResult {
      stdout: "2027-01-04: A 7 = 7\nA: 7\n# total: 7, days missing: 0\n",
      stderr: warning_for(2),
    }

    expect run_command("book crew", input: "{text}\n?") == unsettled([
      "line 2: the message has a character that isn't in the agreed alphabet",
      blank_advice,
    ])
  })
}

// It has January 4, 8, 12, 11, 14, 11 again and 18. The 8th, 11th and 12th are a chain of changes.
const fortnight_log = "g4oROW5fOyjBoi1\nq41cqHAfROL0\nwtZIILLT3edB6\ndFbyxwb71R\n\n"
  + "OEQLLBMfqYgJ0\ndFbyxwb71R\nK4Qs6qywUbDzni1\n"

const correction_for_12th = "gQs0u8oTS5Gb3\n"

const rulings_for_12th = """
  tally: line 3: set aside: 2027-01-12: Aroha 223, Bill -, Tui 0 = 223
  tally: line 9: kept: 2027-01-12: Aroha 233, Bill -, Tui 0 = 233

  """

fn book_of(texts: Str, options: Str) -> CommandResult {
  write_file("crew", three_shearers)
  run_command("book crew {options}", input: texts)
}

test "a week's book has just its dates, though its yesterday is in the week before" with scenarios {
  with_tool(() => {
    expect book_of(fortnight_log, "--from 2027-01-11 --to 2027-01-17") == CommandResult {
      stdout: """
        2027-01-11: Aroha 223, Bill -, Tui 72 = 295
        2027-01-12: Aroha 223, Bill -, Tui 0 = 223
        2027-01-13: missing
        2027-01-14: Aroha 234, Bill -, Tui 78 = 312
        2027-01-15: missing
        2027-01-16: missing
        2027-01-17: missing
        Aroha: 680
        Bill: -
        Tui: 150
        # total: 830, days missing: 4

        """,
    }

    expect book_of(fortnight_log, "--from 2027-01-18 --to 2027-01-20") == CommandResult {
      stdout: """
        2027-01-18: Aroha 218, Bill 176, Tui 80 = 474
        2027-01-19: missing
        2027-01-20: missing
        Aroha: 218
        Bill: 176
        Tui: 80
        # total: 474, days missing: 2

        """,
    }
  })
}

test "with one date given, the book begins at the start or ends at the latest" with scenarios {
  with_tool(() => {
    expect book_of(fortnight_log, "--to 2027-01-08") == CommandResult {
      stdout: """
        2027-01-04: Aroha 221, Bill 183, Tui 70 = 474
        2027-01-05: missing
        2027-01-06: missing
        2027-01-07: missing
        2027-01-08: Aroha 221, Bill 183, Tui 70 = 474
        Aroha: 442
        Bill: 366
        Tui: 140
        # total: 948, days missing: 3

        """,
    }

    expect book_of(fortnight_log, "--from 2027-01-14") == CommandResult {
      stdout: """
        2027-01-14: Aroha 234, Bill -, Tui 78 = 312
        2027-01-15: missing
        2027-01-16: missing
        2027-01-17: missing
        2027-01-18: Aroha 218, Bill 176, Tui 80 = 474
        Aroha: 452
        Bill: 176
        Tui: 158
        # total: 786, days missing: 3

        """,
    }

    expect book_of(fortnight_log, "--from 2027-01-04") == book_of(fortnight_log, "")
    expect book_of(fortnight_log, "--to 2028-01-04").stdout.ends_with(
      "2028-01-04: missing\nAroha: 1340\nBill: 542\nTui: 370\n# total: 2252, days missing: 360\n"
    )
  })
}

test "--keep counts from the top of the log, in a book of one date" with scenarios {
  with_tool(() => {
    corrected = fortnight_log + correction_for_12th
    expect book_of(corrected, "--from 2027-01-12 --to 2027-01-12 --keep 9") == CommandResult {
      stdout: """
        2027-01-12: Aroha 233, Bill -, Tui 0 = 233
        Aroha: 233
        Bill: -
        Tui: 0
        # total: 233, days missing: 0

        """,
      stderr: rulings_for_12th,
    }
  })
}

test "there's no book for dates that have no message" with scenarios {
  with_tool(() => {
    refused = stopped(1, "the log has no message for those dates")
    expect book_of(fortnight_log, "--from 2027-01-15 --to 2027-01-17") == refused
    expect book_of(fortnight_log, "--from 2027-01-19") == refused
    expect book_of(correction_for_12th, "--to 2027-01-11") == refused
    expect book_of("", "--to 2028-01-04") == refused
  })
}

test "a dispute or an unread line stops the book for other dates too" with scenarios {
  with_tool(() => {
    corrected = fortnight_log + correction_for_12th
    expect book_of(corrected, "--from 2027-01-18") == unsettled([
      "line 3: {dispute_on("2027-01-12", "Aroha 223, Bill -, Tui 0 = 223")}",
      "line 9: {dispute_on("2027-01-12", "Aroha 233, Bill -, Tui 0 = 233")}",
    ])

    expect book_of(corrected, "--from 2027-01-18 --keep 9")
      == CommandResult { ..book_of(fortnight_log, "--from 2027-01-18"), stderr: rulings_for_12th }

    orphan = "the message has changes from a sheet for 2027-01-05, which the log doesn't have"
    expect book_of(fortnight_log + "8N1j5tdpud32vj4", "--from 2027-01-11")
      == unsettled(["line 9: {orphan}", blank_advice])

    // Passing over this typo would show the 14th as missing, and nobody would be paid for it.
    mistyped = fortnight_log.replace("OEQLL", "OEQLl")
    damaged = "line 6: the message is damaged, or was written under a different agreement"
    expect book_of(mistyped, "--from 2027-01-11 --to 2027-01-17")
      == unsettled([damaged, blank_advice])
    expect book_of(mistyped, "--from 2027-01-14 --to 2027-01-17") == unsettled([
      damaged,
      blank_advice,
      "the log has no message for those dates that can be read",
    ])
  })
}

test "a mistake in --from or --to exits with 2, whatever the log holds" with scenarios {
  with_tool(() => {
    backwards = stopped(2, "--from can't be a later date than --to")
    for texts in [fortnight_log, "", "?"] {
      expect book_of(texts, "--from 2027-01-12 --to 2027-01-11") == backwards
      expect book_of(texts, "--from 2027-01-11 --to 2028-01-05")
        == stopped(2, "--to has to be a real date from 2027-01-04 to 2028-01-04")
    }

    expect book_of("", "missing --keep 0 --from 2027-01-12 --to 2027-01-11") == backwards
    for option in ["--from", "--to"] {
      for date in ["2027-01-03", "2028-01-05", "2027-02-29", "2027-1-11", "11", "-7", "-x", "''"] {
        expect book_of(fortnight_log, "{option} {date}")
          == stopped(2, "{option} has to be a real date from 2027-01-04 to 2028-01-04")
      }
    }

    write_file("crew", agreement_text)
    expect run_command("book crew --from 2027-01-11", input: tuesday_by_counts)
      == stopped(2, "a book needs an agreement with a start date")
  })
}

// This is README.md's log, of seven lines.
const demo_log = "LUZUOsMm1uB\nSJM3qexvdfc4\n\nN2rvGB691\nKfcC0\ndb81CeOTm9k4\nSJM3qexvdfc4\n"

test "a book names every sheet for a disputed date, even one sent after --keep" with scenarios {
  with_tool(() => {
    corrected_twice = demo_log + "LxcvQx27yaU4\n7CSKBodHVLa5\nfpJ2Pdes1QY6\n"
    listed = """
      tally: line 8: set aside: 2027-01-11: Aroha 220, Bill -, Tui 70 = 290
      tally: line 9: kept: 2027-01-11: Aroha 230, Bill -, Tui 70 = 300
      tally: line 10: set aside: 2027-01-11: Aroha 240, Bill -, Tui 72 = 312

      """

    expect book_of(corrected_twice, "--keep 9 --from 2027-01-11") == CommandResult {
      stdout: """
        2027-01-11: Aroha 230, Bill -, Tui 70 = 300
        Aroha: 230
        Bill: -
        Tui: 70
        # total: 300, days missing: 0

        """,
      stderr: listed,
    }

    // They're listed in a book for other dates too. Line 2 is kept, but its date isn't disputed.
    week = "--from 2027-01-05 --to 2027-01-07"
    expect book_of(corrected_twice, "--keep 9 --keep 2 {week}")
      == CommandResult { stdout: book_of(demo_log, week).stdout, stderr: listed }

    // A repeat of the kept sheet is kept, though --keep doesn't name its line.
    repeated = corrected_twice + "\n7CSKBodHVLa5\nLxcvQx27yaU4\n"
    expect book_of(repeated, "--keep 9").stderr
      == listed
        + "tally: line 12: kept: 2027-01-11: Aroha 230, Bill -, Tui 70 = 300\n"
        + "tally: line 13: set aside: 2027-01-11: Aroha 220, Bill -, Tui 70 = 290\n"

    expect book_of(corrected_twice, "--keep 9 --from 2027-01-12")
      == stopped(1, "the log has no message for those dates")
  })
}

// The same counts were sent for January 10 and then the 11th. The 12th has changes from the 10th.
const misdated_log = "OsRDoL9BoDj4\nV0UDoL9BoDj4\n2XO3mRrk0\n"

test "a book warns if one of its days has another date's counts" with scenarios {
  with_tool(() => {
    warning = "tally: warning: same counts on 2027-01-10, 2027-01-11\n"
    from_11th = """
      2027-01-11: Aroha 220, Bill -, Tui 72 = 292
      2027-01-12: Aroha 221, Bill -, Tui 71 = 292
      Aroha: 441
      Bill: -
      Tui: 143
      # total: 584, days missing: 0

      """

    expect book_of(misdated_log, "--from 2027-01-11")
      == CommandResult { stdout: from_11th, stderr: warning }
    expect book_of(misdated_log, "--to 2027-01-10").stderr == warning
    expect book_of(misdated_log, "--from 2027-01-12").stderr == ""

    // Days can truly match, so both still count.
    both = book_of(misdated_log, "--from 2027-01-10")
    expect both.stdout.ends_with("# total: 876, days missing: 0\n") and both.stderr == warning

    // Keeping a sheet of absences cancels the 10th.
    expect book_of(misdated_log + "YvgC0\n", "--keep 4 --from 2027-01-10") == CommandResult {
      stdout: "2027-01-10: Aroha -, Bill -, Tui - = -\n{from_11th}",
      stderr: """
        tally: line 1: set aside: 2027-01-10: Aroha 220, Bill -, Tui 72 = 292
        tally: line 4: kept: 2027-01-10: Aroha -, Bill -, Tui - = -

        """,
    }
  })
}

const blank_advice = "to take out a line that can't be read, make it blank rather than delete it, "
  + "so that --keep still means the same lines"

fn dispute_on(date: Str, figures: Str) -> Text {
  "the sheets for {date} are in dispute. Choose one with --keep. This one has {figures}"
}

test "an error says to blank a line, so that --keep stays on its sheet" with scenarios {
  with_tool(() => {
    texts = demo_log + "59WhCQ6\nLxcvQx27yaU4\n7CSKBodHVLa5\n"
    orphan = "the message has changes from a sheet for 2027-01-12, which the log doesn't have"
    expect book_of(texts, "--keep 9") == unsettled(["line 8: {orphan}", blank_advice])
    expect book_of(texts + "59WhCQ6\n", "--keep 9")
      == unsettled(["line 8: {orphan}", "line 11: {orphan}", blank_advice])

    blanked = book_of(texts.replace("59WhCQ6", ""), "--keep 9")
    expect blanked.stdout.contains("2027-01-11: Aroha 220, Bill -, Tui 70 = 290\n")
  })
}

test "the error for a dispute gives each line's figures" with scenarios {
  with_tool(() => {
    expect book_of(demo_log + "LxcvQx27yaU4\n7CSKBodHVLa5\n", "") == unsettled([
      "line 8: {dispute_on("2027-01-11", "Aroha 220, Bill -, Tui 70 = 290")}",
      "line 9: {dispute_on("2027-01-11", "Aroha 230, Bill -, Tui 70 = 300")}",
    ])
  })
}

test "changes with two possible yesterdays have to be sent again" with scenarios {
  with_tool(() => {
    // Line 3 corrects line 1, and has the same check. Line 2 has changes from line 1.
    texts = "SJM3qexvdfc4\nN2rvGB691\nyVaxSaNEu2r4\n"
    expect book_of(texts, "--keep 3") == unsettled([
      "line 2: the message for 2027-01-05 has changes from a sheet for 2027-01-04, and the log "
        + "has more than one that it could be. Have it sent again without --arrived, "
        + "blank this line, and leave both earlier sheets in",
      blank_advice,
    ])

    as_advised = book_of(texts.replace("N2rvGB691", "") + "db81CeOTm9k4\n", "--keep 3")
    expect as_advised.stdout.contains("2027-01-05: Aroha 221, Bill -, Tui 71 = 292\n")
  })
}

fn cut_short_warning(line: Str) -> Text {
  "tally: warning: the sheet may be cut short, since there's no line feed after \"{line}\"\n"
}

test "a sheet that ends in a digit of a count is sent with a warning" with scenarios {
  with_tool(() => {
    write_file("crew", three_shearers)
    cut = "date: 2027-01-04\nAroha: 58 55 56 52\nBill: - - - -\nTui: 17 19 18 1"
    write_file("cut", cut)
    sent = CommandResult { stdout: "GZrHK3WrI4J90\n" }
    warned = CommandResult { ..sent, stderr: cut_short_warning("Tui: 17 19 18 1") }
    expect run_command("encode crew cut") == warned
    expect run_command("encode crew -", input: cut) == warned

    for ending in ["\n", "\r", " ", " = 55", "\n# Tui: 16", "\n # shed 2"] {
      expect run_command("encode crew -", input: cut + ending) == sent
    }

    (date, counts) = cut.cut('\n')
    expect run_command("encode crew -", input: "{counts else ""}\n{date}") == sent

    // Only the sheet that's being sent is warned of, and only if there's a message.
    write_file("next", cut.replace("01-04", "01-05") + "\n")
    changes = run_command("encode crew next --yesterday cut --arrived")
    expect changes.exit_code == 0 and changes.stderr == ""

    write_file("crew", three_shearers + "length: 12\n")
    expect run_command("encode crew cut")
      == stopped(1, "the message needs 13 characters, but the agreed length is 12")
  })
}

const three_undated = three_shearers.replace("start: 2027-01-04\n", "")

test "counts outside the limits are sent as they are, and a lost yesterday isn't opened"
    with scenarios {
  with_tool(() => {
    write_file("crew", three_undated)
    today = "Aroha: 0 34 71 1000\nBill: - 0 - 65\nTui: 5 30 31 -\n"
    expect run_command("encode crew - --yesterday lost", input: today) == CommandResult {
      stdout: "hByxE6NvV7gHcO2M0\n",
      stderr: "tally: yesterday's sheet isn't used without --arrived\n",
    }
  })
}

test "a message that's one character too long is refused" with scenarios {
  with_tool(() => {
    write_file("crew", three_undated + "length: 12\n")
    today = "Aroha: 58 55 56 52\nBill: 47 49 44 43\nTui: 17 19 18 16\n"
    expect run_command("encode crew -", input: today)
      == stopped(1, "the message needs 13 characters, but the agreed length is 12")
  })
}

test "a total that's wrong is a mistake in the sheet" with scenarios {
  with_tool(() => {
    write_file("crew", three_undated)
    write_file("today", "Aroha: 58 55 56 52 = 221\nBill: 47 49 44 43 = 138\nTui: 17 19 18 16\n")
    expect run_command("encode crew today")
      == stopped(2, "today: line 2: the counts add up to 183, not 138")
  })
}

test "the largest counts are printed with exact totals" with scenarios {
  with_tool(() => {
    write_file("crew", three_undated)
    expect run_command("decode crew LrvHS1rvedhigKOP45kVHTcmyhc9YwFb9joc9sMHS1ayKkFNy7E0")
      == CommandResult {
        stdout: """
          Aroha: 9223372036854775807 9223372036854775807 35 70 = 18446744073709551719
          Bill: - - - -
          Tui: 0 0 0 0 = 0
          # total: 9223372036854775807 9223372036854775807 35 70 = 18446744073709551719

          """,
      }
  })
}

test "a message with a slip in it is called damaged" with scenarios {
  with_tool(() => {
    write_file("crew", three_undated)
    expect run_command("decode crew BjMX6RQoZPckR")
      == stopped(1, "the message is damaged, or was written under a different agreement")
  })
}

test "the message -h is read after --, or on standard input" with scenarios {
  with_tool(() => {
    write_file("crew", "periods: 1\nchange: 875\nalphabet: -h=\nshearer: A 0..9\n")
    received = CommandResult { stdout: "A: 0 = 0\n# total: 0 = 0\n" }
    expect run_command("decode crew -- -h") == received
    expect run_command("decode crew", input: "-h\n") == received
  })
}

test "two sheets for one date can't both be kept" with scenarios {
  with_tool(() => {
    expect book_of("g4oROW5fOyjBoi1\n\n8ByqVMHIpdSlRm1\n", "--keep 1 --keep 3")
      == stopped(2, "can't keep both line 1 and line 3, which are different sheets for one date")
  })
}

test "an error speaks of \"those dates\" only if they're less than the whole book" with scenarios {
  with_tool(() => {
    damaged = "line 2: the message is damaged, or was written under a different agreement"
    expect book_of("g4oROW5fOyjBoi1\n2EFrVMHIpdSlRm\n", "--from 2027-01-11 --to 2027-01-17")
      == unsettled([
        damaged,
        blank_advice,
        "the log has no message for those dates that can be read",
      ])

    for options in ["", "--from 2027-01-04"] {
      expect book_of("", options) == stopped(1, "the log has no message")
      expect book_of("\n2EFrVMHIpdSlRm\n", options) == unsettled([damaged, blank_advice])
    }
  })
}
