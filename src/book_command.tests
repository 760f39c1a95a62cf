import server/scenarios { CommandResult, run_command, write_file }
import ./agreement
import ./message
import ./scenes {
  agreement_text, stopped, three_shearers, tuesday_by_counts, warning_for, with_tool,
}
import ./sheet

// This is README.md's log, of seven lines.
const demo_log: Str = embed "../demo/texts.txt"

// Line 4 corrects line 1, and line 2 is the next day's.
const corrected_log = "db81CeOTm9k4\n8N1j5tdpud32vj4\n\n9WdEWmChRnm5\n"

// It has January 4, 8, 12, 11, 14, 11 again and 18. The 8th, 11th and 12th are a chain of changes.
const fortnight_log = "g4oROW5fOyjBoi1\nq41cqHAfROL0\nwtZIILLT3edB6\ndFbyxwb71R\n\n"
  + "OEQLLBMfqYgJ0\ndFbyxwb71R\nK4Qs6qywUbDzni1\n"

const correction_for_12th = "gQs0u8oTS5Gb3\n"

const rulings_for_12th = """
  tally: line 3: set aside: 2027-01-12: Aroha 223, Bill -, Tui 0 = 223
  tally: line 9: kept: 2027-01-12: Aroha 233, Bill -, Tui 0 = 233

  """

// The same counts were sent for January 10 and then the 11th. The 12th has changes from the 10th.
const misdated_log = "OsRDoL9BoDj4\nV0UDoL9BoDj4\n2XO3mRrk0\n"

const blank_advice = "to take out a line that can't be read, make it blank rather than delete it, "
  + "so that --keep still means the same lines"

// `texts` go to standard input.
fn book_of(texts: [u8], options: Str = "", agreed: [u8] = three_shearers) -> CommandResult {
  write_file("crew", agreed)
  run_command("book crew {options}", input: texts)
}

fn unsettled(reasons: [Str]) -> CommandResult {
  named = reasons.map(reason => "{reason}\ntally: ").join("")
  stopped(1, "{named}there's no book until all of that is settled")
}

fn dispute_on(date: Str, figures: Str) -> Text {
  "the sheets for {date} are in dispute. Choose one with --keep. This one has {figures}"
}

// The whole book

test "the book has each date once, whatever the texts went through" with scenarios {
  with_tool(() => {
    write_file("texts", demo_log)
    printed = CommandResult {
      stdout: """
        2027-01-04: Aroha 221, Bill -, Tui 70 = 291
        2027-01-05: Aroha 221, Bill -, Tui 71 = 292
        2027-01-06: missing
        2027-01-07: Aroha 220, Bill -, Tui 0 = 220
        2027-01-08: Aroha -, Bill -, Tui - = -
        Aroha: 662
        Bill: -
        Tui: 141
        # total: 803, days missing: 1

        """,
    }

    expect book_of("", "texts") == printed
    expect book_of(demo_log.lines().reversed().join("\n"), "-") == printed

    pasted = "\u{feff}" + demo_log.replace("\n", " \u{200b}\r\n").replace("c", "\u{a0}c")
    expect book_of(pasted) == printed
  })
}

test "there's no book without a start, a message or every line" with scenarios {
  with_tool(() => {
    expect book_of("{tuesday_by_counts}\n", agreed: agreement_text)
      == stopped(2, "a book needs an agreement with a start date")

    expect book_of("", "missing") == stopped(2, "missing: no such file or folder")
    for empty in ["", "\n \u{feff}\r\n"] {
      expect book_of(empty) == stopped(1, "the log has no message")
    }

    damaged = concat(["# texts\nKfcC", [u8(0xe2)], "\nKfcC0\n\nKfCc0\n8N1j5tdpud32vj4"])
    expect book_of(damaged) == unsettled([
      "line 1: the message has a character that isn't in the agreed alphabet",
      "line 2: the message has a character that isn't in the agreed alphabet",
      "line 5: the message is damaged, or was written under a different agreement",
      "line 6: the message has changes from a sheet for 2027-01-05, which the log doesn't have",
      blank_advice,
    ])
  })
}

// --from and --to

test "a week's book has just its dates, though its yesterday is in the week before" with scenarios {
  with_tool(() => {
    expect book_of(fortnight_log, "--from 2027-01-11 --to 2027-01-17") == CommandResult {
      stdout: """
        2027-01-11: Aroha 223, Bill -, Tui 72 = 295
        2027-01-12: Aroha 223, Bill -, Tui 0 = 223
        2027-01-13: missing
        2027-01-14: Aroha 234, Bill -, Tui 78 = 312
        2027-01-15: missing
        2027-01-16: missing
        2027-01-17: missing
        Aroha: 680
        Bill: -
        Tui: 150
        # total: 830, days missing: 4

        """,
    }

    expect book_of(fortnight_log, "--from 2027-01-18 --to 2027-01-20") == CommandResult {
      stdout: """
        2027-01-18: Aroha 218, Bill 176, Tui 80 = 474
        2027-01-19: missing
        2027-01-20: missing
        Aroha: 218
        Bill: 176
        Tui: 80
        # total: 474, days missing: 2

        """,
    }
  })
}

test "with one date given, the book begins at the start or ends at the latest" with scenarios {
  with_tool(() => {
    expect book_of(fortnight_log, "--to 2027-01-08") == CommandResult {
      stdout: """
        2027-01-04: Aroha 221, Bill 183, Tui 70 = 474
        2027-01-05: missing
        2027-01-06: missing
        2027-01-07: missing
        2027-01-08: Aroha 221, Bill 183, Tui 70 = 474
        Aroha: 442
        Bill: 366
        Tui: 140
        # total: 948, days missing: 3

        """,
    }

    expect book_of(fortnight_log, "--from 2027-01-14") == CommandResult {
      stdout: """
        2027-01-14: Aroha 234, Bill -, Tui 78 = 312
        2027-01-15: missing
        2027-01-16: missing
        2027-01-17: missing
        2027-01-18: Aroha 218, Bill 176, Tui 80 = 474
        Aroha: 452
        Bill: 176
        Tui: 158
        # total: 786, days missing: 3

        """,
    }

    expect book_of(fortnight_log, "--from 2027-01-04") == book_of(fortnight_log)
    expect book_of(fortnight_log, "--to 2028-01-04").stdout.ends_with(
      "2028-01-04: missing\nAroha: 1340\nBill: 542\nTui: 370\n# total: 2252, days missing: 360\n"
    )
  })
}

test "there's no book for dates that have no message" with scenarios {
  with_tool(() => {
    refused = stopped(1, "the log has no message for those dates")
    expect book_of(fortnight_log, "--from 2027-01-15 --to 2027-01-17") == refused
    expect book_of(fortnight_log, "--from 2027-01-19") == refused
    expect book_of(correction_for_12th, "--to 2027-01-11") == refused
    expect book_of("", "--to 2028-01-04") == refused
  })
}

test "an error speaks of \"those dates\" only if they're less than the whole book" with scenarios {
  with_tool(() => {
    damaged = "line 2: the message is damaged, or was written under a different agreement"
    expect book_of("g4oROW5fOyjBoi1\n2EFrVMHIpdSlRm\n", "--from 2027-01-11 --to 2027-01-17")
      == unsettled([
        damaged,
        blank_advice,
        "the log has no message for those dates that can be read",
      ])

    for options in ["", "--from 2027-01-04"] {
      expect book_of("", options) == stopped(1, "the log has no message")
      expect book_of("\n2EFrVMHIpdSlRm\n", options) == unsettled([damaged, blank_advice])
    }
  })
}

test "a mistake in --from or --to exits with 2, whatever the log holds" with scenarios {
  with_tool(() => {
    backwards = stopped(2, "--from can't be a later date than --to")
    for texts in [fortnight_log, "", "?"] {
      expect book_of(texts, "--from 2027-01-12 --to 2027-01-11") == backwards
      expect book_of(texts, "--from 2027-01-11 --to 2028-01-05")
        == stopped(2, "--to has to be a real date from 2027-01-04 to 2028-01-04")
    }

    expect book_of("", "missing --keep 0 --from 2027-01-12 --to 2027-01-11") == backwards
    for option in ["--from", "--to"] {
      for date in ["2027-01-03", "2028-01-05", "2027-02-29", "2027-1-11", "11", "-7", "-x", "''"] {
        expect book_of(fortnight_log, "{option} {date}")
          == stopped(2, "{option} has to be a real date from 2027-01-04 to 2028-01-04")
      }
    }

    expect book_of(tuesday_by_counts, "--from 2027-01-11", agreed: agreement_text)
      == stopped(2, "a book needs an agreement with a start date")
  })
}

// Disputes and --keep

test "a correction is a dispute until a line is kept" with scenarios {
  with_tool(() => {
    expect book_of(corrected_log) == unsettled([
      "line 1: {dispute_on("2027-01-05", "Aroha 221, Bill -, Tui 71 = 292")}",
      "line 4: {dispute_on("2027-01-05", "Aroha 231, Bill -, Tui 71 = 302")}",
    ])

    expect book_of(corrected_log, "--keep 4") == CommandResult {
      stdout: """
        2027-01-04: missing
        2027-01-05: Aroha 231, Bill -, Tui 71 = 302
        2027-01-06: Aroha 222, Bill 183, Tui 71 = 476
        Aroha: 453
        Bill: 183
        Tui: 142
        # total: 778, days missing: 1

        """,
      stderr: """
        tally: line 1: set aside: 2027-01-05: Aroha 221, Bill -, Tui 71 = 292
        tally: line 4: kept: 2027-01-05: Aroha 231, Bill -, Tui 71 = 302

        """,
    }

    expect book_of(corrected_log, "--keep 1 --keep 4")
      == stopped(2, "can't keep both line 1 and line 4, which are different sheets for one date")
    for number in [-1, 0, 3, 5] {
      expect book_of(corrected_log, "--keep {number}")
        == stopped(2, "can't keep line {number}, which is blank or isn't there")
    }
  })
}

test "the error for a dispute gives each line's figures" with scenarios {
  with_tool(() => {
    expect book_of(demo_log + "LxcvQx27yaU4\n7CSKBodHVLa5\n") == unsettled([
      "line 8: {dispute_on("2027-01-11", "Aroha 220, Bill -, Tui 70 = 290")}",
      "line 9: {dispute_on("2027-01-11", "Aroha 230, Bill -, Tui 70 = 300")}",
    ])
  })
}

test "two sheets for one date can't both be kept" with scenarios {
  with_tool(() => {
    expect book_of("g4oROW5fOyjBoi1\n\n8ByqVMHIpdSlRm1\n", "--keep 1 --keep 3")
      == stopped(2, "can't keep both line 1 and line 3, which are different sheets for one date")
  })
}

test "--keep counts from the top of the log, in a book of one date" with scenarios {
  with_tool(() => {
    corrected = fortnight_log + correction_for_12th
    expect book_of(corrected, "--from 2027-01-12 --to 2027-01-12 --keep 9") == CommandResult {
      stdout: """
        2027-01-12: Aroha 233, Bill -, Tui 0 = 233
        Aroha: 233
        Bill: -
        Tui: 0
        # total: 233, days missing: 0

        """,
      stderr: rulings_for_12th,
    }
  })
}

test "a book names every sheet for a disputed date, even one sent after --keep" with scenarios {
  with_tool(() => {
    corrected_twice = demo_log + "LxcvQx27yaU4\n7CSKBodHVLa5\nfpJ2Pdes1QY6\n"
    listed = """
      tally: line 8: set aside: 2027-01-11: Aroha 220, Bill -, Tui 70 = 290
      tally: line 9: kept: 2027-01-11: Aroha 230, Bill -, Tui 70 = 300
      tally: line 10: set aside: 2027-01-11: Aroha 240, Bill -, Tui 72 = 312

      """

    expect book_of(corrected_twice, "--keep 9 --from 2027-01-11") == CommandResult {
      stdout: """
        2027-01-11: Aroha 230, Bill -, Tui 70 = 300
        Aroha: 230
        Bill: -
        Tui: 70
        # total: 300, days missing: 0

        """,
      stderr: listed,
    }

    // They're listed in a book for other dates too. Line 2 is kept, but its date isn't disputed.
    week = "--from 2027-01-05 --to 2027-01-07"
    expect book_of(corrected_twice, "--keep 9 --keep 2 {week}")
      == CommandResult { stdout: book_of(demo_log, week).stdout, stderr: listed }

    // A repeat of the kept sheet is kept, though --keep doesn't name its line.
    repeated = corrected_twice + "\n7CSKBodHVLa5\nLxcvQx27yaU4\n"
    expect book_of(repeated, "--keep 9").stderr
      == listed
        + "tally: line 12: kept: 2027-01-11: Aroha 230, Bill -, Tui 70 = 300\n"
        + "tally: line 13: set aside: 2027-01-11: Aroha 220, Bill -, Tui 70 = 290\n"

    expect book_of(corrected_twice, "--keep 9 --from 2027-01-12")
      == stopped(1, "the log has no message for those dates")
  })
}

// Lines that can't be read

test "a dispute or an unread line stops the book for other dates too" with scenarios {
  with_tool(() => {
    corrected = fortnight_log + correction_for_12th
    expect book_of(corrected, "--from 2027-01-18") == unsettled([
      "line 3: {dispute_on("2027-01-12", "Aroha 223, Bill -, Tui 0 = 223")}",
      "line 9: {dispute_on("2027-01-12", "Aroha 233, Bill -, Tui 0 = 233")}",
    ])

    expect book_of(corrected, "--from 2027-01-18 --keep 9")
      == CommandResult { ..book_of(fortnight_log, "--from 2027-01-18"), stderr: rulings_for_12th }

    orphan = "the message has changes from a sheet for 2027-01-05, which the log doesn't have"
    expect book_of(fortnight_log + "8N1j5tdpud32vj4", "--from 2027-01-11")
      == unsettled(["line 9: {orphan}", blank_advice])

    // Passing over this typo would show the 14th as missing, and nobody would be paid for it.
    mistyped = fortnight_log.replace("OEQLL", "OEQLl")
    damaged = "line 6: the message is damaged, or was written under a different agreement"
    expect book_of(mistyped, "--from 2027-01-11 --to 2027-01-17")
      == unsettled([damaged, blank_advice])
    expect book_of(mistyped, "--from 2027-01-14 --to 2027-01-17") == unsettled([
      damaged,
      blank_advice,
      "the log has no message for those dates that can be read",
    ])
  })
}

test "an error says to blank a line, so that --keep stays on its sheet" with scenarios {
  with_tool(() => {
    texts = demo_log + "59WhCQ6\nLxcvQx27yaU4\n7CSKBodHVLa5\n"
    orphan = "the message has changes from a sheet for 2027-01-12, which the log doesn't have"
    expect book_of(texts, "--keep 9") == unsettled(["line 8: {orphan}", blank_advice])
    expect book_of(texts + "59WhCQ6\n", "--keep 9")
      == unsettled(["line 8: {orphan}", "line 11: {orphan}", blank_advice])

    blanked = book_of(texts.replace("59WhCQ6", ""), "--keep 9")
    expect blanked.stdout.contains("2027-01-11: Aroha 220, Bill -, Tui 70 = 290\n")
  })
}

test "changes with two possible yesterdays have to be sent again" with scenarios {
  with_tool(() => {
    // Line 3 corrects line 1, and has the same check. Line 2 has changes from line 1.
    texts = "SJM3qexvdfc4\nN2rvGB691\nyVaxSaNEu2r4\n"
    expect book_of(texts, "--keep 3") == unsettled([
      "line 2: the message for 2027-01-05 has changes from a sheet for 2027-01-04, and the log "
        + "has more than one that it could be. Have it sent again without --arrived, "
        + "blank this line, and leave both earlier sheets in",
      blank_advice,
    ])

    as_advised = book_of(texts.replace("N2rvGB691", "") + "db81CeOTm9k4\n", "--keep 3")
    expect as_advised.stdout.contains("2027-01-05: Aroha 221, Bill -, Tui 71 = 292\n")
  })
}

// Warnings

test "a book in a weak alphabet comes with one warning, and # starts no comment" with scenarios {
  with_tool(() => {
    weak = "periods: 1\nchange: 2\nstart: 2027-01-04\nalphabet: #x\nshearer: A 0..9"
    agreed = agreement.parse(weak)
    text =
      message.encode(sheet.parse("date: 2027-01-04\nA: 7", agreed).sheet, agreed, none).utf8_lossy()
    expect text.starts_with("#")
    expect book_of("{text}\n{text}", agreed: weak) == CommandResult {
      stdout: "2027-01-04: A 7 = 7\nA: 7\n# total: 7, days missing: 0\n",
      stderr: warning_for(2),
    }

    expect book_of("{text}\n?", agreed: weak) == unsettled([
      "line 2: the message has a character that isn't in the agreed alphabet",
      blank_advice,
    ])
  })
}

test "a book warns if one of its days has another date's counts" with scenarios {
  with_tool(() => {
    warning = "tally: warning: same counts on 2027-01-10, 2027-01-11\n"
    from_11th = """
      2027-01-11: Aroha 220, Bill -, Tui 72 = 292
      2027-01-12: Aroha 221, Bill -, Tui 71 = 292
      Aroha: 441
      Bill: -
      Tui: 143
      # total: 584, days missing: 0

      """

    expect book_of(misdated_log, "--from 2027-01-11")
      == CommandResult { stdout: from_11th, stderr: warning }
    expect book_of(misdated_log, "--to 2027-01-10").stderr == warning
    expect book_of(misdated_log, "--from 2027-01-12").stderr == ""

    // Days can truly match, so both still count.
    both = book_of(misdated_log, "--from 2027-01-10")
    expect both.stdout.ends_with("# total: 876, days missing: 0\n") and both.stderr == warning

    // Keeping a sheet of absences cancels the 10th.
    expect book_of(misdated_log + "YvgC0\n", "--keep 4 --from 2027-01-10") == CommandResult {
      stdout: "2027-01-10: Aroha -, Bill -, Tui - = -\n{from_11th}",
      stderr: """
        tally: line 1: set aside: 2027-01-10: Aroha 220, Bill -, Tui 72 = 292
        tally: line 4: kept: 2027-01-10: Aroha -, Bill -, Tui - = -

        """,
    }
  })
}
