// These tests run the real main on a simulated machine.
import shlex
import system
import server/scenarios { CommandResult, read_file, run_command, start_command, write_file }
import ./agreement
import ./scenes {
  agree_on_alphabet, agree_on_start, agreement_text, alphabet_of_size, dated, monday_text,
  refused_as_weak, stopped, three_shearers, three_undated, tuesday_by_changes, tuesday_by_counts,
  tuesday_printed, tuesday_text, warning_for, with_tool,
}
import ./sheet

test "a sheet goes out as a message, and comes back" with scenarios {
  with_tool(() => {
    sent = CommandResult { stdout: "{tuesday_by_counts}\n" }
    expect run_command("encode crew tuesday") == sent
    expect run_command("encode crew -", input: tuesday_printed) == sent

    received = CommandResult { stdout: tuesday_printed }
    expect run_command("decode crew {tuesday_by_counts}") == received
    wrapped = " {tuesday_by_counts[..9]}\r\n{tuesday_by_counts[9..]}\n"
    expect run_command("decode crew", input: wrapped) == received
  })
}

test "what mail programs and editors add to a message unseen is ignored" with scenarios {
  with_tool(() => {
    // All of Unicode's white space.
    spaces = "\t\n\u{b}\u{c}\r \u{85}\u{a0}\u{1680}\u{2028}\u{2029}\u{202f}\u{205f}\u{3000}"
      + "\u{2000}\u{2001}\u{2002}\u{2003}\u{2004}\u{2005}\u{2006}\u{2007}\u{2008}\u{2009}\u{200a}"

    // A byte-order mark, a zero-width space, a soft hyphen and marks of the writing's direction.
    invisible = "\u{feff}\u{200b}\u{ad}\u{200e}\u{202a}\u{202c}"

    received = CommandResult { stdout: tuesday_printed }
    for added in (spaces + invisible).char_list() {
      pasted = "{added}{tuesday_by_counts[..9]}{added}{tuesday_by_counts[9..]}{added}"
      expect run_command("decode crew '{pasted}'") == received
      expect run_command("decode crew", input: pasted) == received
    }
  })
}

test "yesterday's sheet is used only with --arrived" with scenarios {
  with_tool(() => {
    expect run_command("encode crew tuesday --yesterday monday --arrived")
      == CommandResult { stdout: "{tuesday_by_changes}\n" }

    // Without it, the file isn't even opened.
    unconfirmed = CommandResult {
      stdout: "{tuesday_by_counts}\n",
      stderr: "tally: yesterday's sheet isn't used without --arrived\n",
    }

    expect run_command("encode crew tuesday --yesterday monday") == unconfirmed
    expect run_command("encode crew tuesday --yesterday missing") == unconfirmed
    expect run_command("encode crew tuesday --arrived")
      == stopped(2, "--arrived needs --yesterday (see --help)")
  })
}

test "changes are read only against the sheet that they came from" with scenarios {
  with_tool(() => {
    received = CommandResult { stdout: tuesday_printed }
    expect run_command("decode crew {tuesday_by_changes} --yesterday monday") == received
    expect run_command("decode crew {tuesday_by_counts} --yesterday monday") == received
    expect run_command("decode crew {tuesday_by_changes}")
      == stopped(1, "the message has changes from yesterday, so it needs --yesterday SHEET")
    expect run_command("decode crew {tuesday_by_changes} --yesterday tuesday") == stopped(
      1,
      "the message has changes from a different sheet than the one given as yesterday's",
    )
  })
}

test "a message that can't be sent or trusted exits with 1, and prints no counts" with scenarios {
  with_tool(() => {
    expect run_command("decode crew {tuesday_by_counts}x")
      == stopped(1, "the message is damaged, or was written under a different agreement")
    expect run_command("decode crew -{tuesday_by_counts}")
      == stopped(1, "the message has a character that isn't in the agreed alphabet")
    expect run_command("decode crew", input: "\n") == stopped(1, "the message is empty")

    write_file("short", agreement_text.replace("length: 160", "length: 21"))
    expect run_command("encode short tuesday")
      == stopped(1, "the message needs 23 characters, but the agreed length is 21")
    expect run_command("encode short tuesday --yesterday monday --arrived")
      == CommandResult { stdout: "{tuesday_by_changes}\n" }
  })
}

test "a message that was garbled into something other than UTF-8 exits with 1" with scenarios {
  with_tool(() => {
    garbled = concat([tuesday_by_counts[..9], [u8(0xe9)], tuesday_by_counts[10..]])
    expect run_command("decode crew", input: garbled)
      == stopped(1, "the message has a character that isn't in the agreed alphabet")
  })
}

test "any damage gets the same answer on standard input as in an argument" (noise: List<u8>)
    with scenarios {
  with_tool(() => {
    garbled = concat([tuesday_by_counts[..9], noise, tuesday_by_counts[10..]])
    piped = run_command("decode crew", input: garbled)

    // It's read or refused, and never blamed on the office's files. An argument can't hold a NUL.
    expect piped.exit_code == if piped.stdout.is_empty() { 1 } else { 0 }
    if not noise.has(0) {
      expect run_command(shlex.join(["decode", "crew", system.decode_file_name(garbled)])) == piped
    }
  })
}

test "no message is written in a weak alphabet" with scenarios {
  with_tool(() => {
    agree_on_alphabet("0123456789ABCDEF")
    expect run_command("encode crew tuesday") == refused_as_weak(16, 15)

    agree_on_alphabet(alphabet_of_size(91))
    expect run_command("encode crew - --yesterday monday --arrived", input: tuesday_printed)
      == refused_as_weak(91, 89)

    agree_on_alphabet("0123456789ABCDEFGHJKMNPQRSTVWXY")
    expect run_command("encode crew tuesday")
      == CommandResult { stdout: "MAD77RFTEYDAG52SVRKQ89506E4\n" }
  })
}

test "an old copy's message in a weak alphabet is read, with a warning" with scenarios {
  with_tool(() => {
    agree_on_alphabet("0123456789ABCDEF")
    expect run_command("decode crew 9688B344147A4DEDCDF66E15CEB29FD88")
      == CommandResult { stdout: tuesday_printed, stderr: warning_for(16) }

    // These two typos cancel out, and make it another sheet's true message.
    mistyped = run_command("decode crew 9688B344107A4DEDCDF66E55CEB29FD88")
    expect mistyped.exit_code == 0 and mistyped.stdout.lines()[0].ends_with(" = 192")
    expect mistyped.stderr == warning_for(16)

    // Either one alone is refused, and there's then no sheet to warn of.
    expect run_command("decode crew 9688B344107A4DEDCDF66E15CEB29FD88")
      == stopped(1, "the message is damaged, or was written under a different agreement")

    agree_on_alphabet("0123456789ABCDEFGHJKMNPQRSTVWXYZ")
    expect run_command("decode crew --yesterday monday", input: "6V86SXF9GSXNC6DVNN92\n")
      == CommandResult { stdout: tuesday_printed, stderr: warning_for(32) }
  })
}

// Each weak size, with the size that's suggested in its place.
const weak_sizes =
  Map.of_pairs([(2, 3), (4, 3), (6, 5), (8, 7), (16, 15), (32, 31), (64, 63), (90, 89), (91, 89)])

test "just the weak sizes are refused and warned of, in both kinds of message" with scenarios {
  with_tool(() => {
    for size in 2..=94 {
      agree_on_alphabet(alphabet_of_size(size))
      agreed = agreement.parse(read_file("crew") else panic("it was just written"))
      monday = sheet.parse(monday_text.utf8_lossy(), agreed).sheet
      tuesday = sheet.parse(tuesday_printed, agreed).sheet

      for (options, base) in [("", none), ("--yesterday monday --arrived", some(monday))] {
        text = message.encode(tuesday, agreed, base).utf8_lossy()
        sent = run_command("encode crew tuesday {options}")
        received = run_command("decode crew --yesterday monday", input: text)
        if weak_sizes.get(size) is some(suggested) {
          expect sent == refused_as_weak(size, suggested)
          expect received == CommandResult { stdout: tuesday_printed, stderr: warning_for(size) }
        } else {
          expect sent == CommandResult { stdout: "{text}\n" }
          expect received == CommandResult { stdout: tuesday_printed }
        }
      }
    }
  })
}

test "a weak alphabet is refused whatever the sheet and options" with scenarios {
  with_tool(() => {
    write_file("short", agreement_text.replace("length: 160", "length: 1\nalphabet: 01"))
    for today in ["tuesday", "missing", "crew", "-"] {
      for options in ["", "--yesterday monday", "--yesterday missing --arrived"] {
        expect run_command("encode short {today} {options}") == refused_as_weak(2, 3)
      }
    }
  })
}

test "a mistake in a file exits with 2, and says where it is" with scenarios {
  with_tool(() => {
    expect run_command("encode crew friday") == stopped(2, "friday: no such file or folder")
    expect run_command("encode monday monday")
      == stopped(2, "monday: line 1: expected periods, change, length, alphabet, start or shearer")
    expect run_command("encode crew -", input: "Tui: 1")
      == stopped(2, "standard input: line 1: expected 4 periods, but found 1")

    write_file("binary", [u8(0xff)])
    expect run_command("encode crew binary") == stopped(2, "binary: it isn't UTF-8 text")
  })
}

test "a day has up to 999 periods, and more is a mistake in the agreement" with scenarios {
  with_tool(() => {
    rest = "change: 5\nshearer: Aroha 35..70\n"
    write_file("crew", "periods: 999\n{rest}")
    expect run_command("encode crew -", input: "Aroha:{" -".repeat(999)}\n")
      == CommandResult { stdout: "i64\n" }

    refused = stopped(2, "crew: line 1: periods has to be a whole number from 1 to 999")
    write_file("crew", "periods: 1000\n{rest}")
    expect run_command("encode crew -", input: "Aroha:{" -".repeat(1000)}\n") == refused

    write_file("crew", "periods: 1000000000000\n{rest}")
    expect run_command("decode crew uv4") == refused
  })
}

test "a huge number in the agreement is a mistake on its line, or does no harm" (drawn: Size)
    with scenarios {
  with_tool(() => {
    huge = max(drawn, 1000)
    for (line_number, right, mistyped) in [
      (2, "periods: 4", "periods: {huge}"),
      (3, "change: 5", "change: {huge}"),
      (11, "Tui 5..30", "Tui 5..{huge}"),
      (11, "Tui 5..30", "Tui {huge}..{huge}"),
    ] {
      write_file("crew", agreement_text.replace(right, mistyped))
      for command in ["encode crew tuesday", "decode crew {tuesday_by_counts}"] {
        run = run_command(command)
        expect run.exit_code == 2 and run.stdout.is_empty()
        expect run.stderr.starts_with("tally: crew: line {line_number}: ")
      }
    }

    write_file("crew", agreement_text.replace("length: 160", "length: {huge}"))
    expect run_command("encode crew tuesday") == CommandResult { stdout: "{tuesday_by_counts}\n" }
    expect run_command("decode crew {tuesday_by_counts}")
      == CommandResult { stdout: tuesday_printed }
  })
}

test "a reader that goes away ends the tool with 141" with scenarios {
  with_tool(() => {
    process = start_command("encode crew monday")
    process.close_output()
    expect process.wait_for_exit(1m) == 141
  })
}

test "a sheet's date goes out in the message, and comes back first" with scenarios {
  with_tool(() => {
    agree_on_start("2027-11-01")
    expect run_command("encode crew -", input: concat([tuesday_text, "date: 2028-10-31\n"]))
      == CommandResult { stdout: "7AZuilDG4dSUz3iISaYWLV76\n" }
    expect run_command("decode crew 7AZuilDG4dSUz3iISaYWLV76")
      == CommandResult { stdout: dated("2028-10-31", tuesday_printed) }

    expect run_command("encode crew tuesday")
      == stopped(2, "tuesday: there's no line for the date, as in date: 2027-11-01")
    expect run_command("encode crew -", input: dated("2028-11-01", tuesday_text))
      == stopped(2, "standard input: line 1: expected a real date from 2027-11-01 to 2028-10-31")
  })
}

test "changes are read only against the date that they came from" with scenarios {
  with_tool(() => {
    agree_on_start("2027-01-04")
    write_file("thursday", dated("2027-01-07", monday_text))
    write_file("friday", dated("2027-01-08", monday_text))
    write_file("today", dated("2027-01-11", tuesday_text))
    expect run_command("encode crew today --yesterday friday --arrived")
      == CommandResult { stdout: "8RGSNvyvvvbwzlHIUp0\n" }
    expect run_command("decode crew 8RGSNvyvvvbwzlHIUp0 --yesterday friday")
      == CommandResult { stdout: dated("2027-01-11", tuesday_printed) }
    expect run_command("decode crew 8RGSNvyvvvbwzlHIUp0")
      == stopped(1, "the message has changes from 2027-01-08, so it needs --yesterday SHEET")

    write_file("other_friday", dated("2027-01-08", tuesday_text))
    for wrong in ["thursday", "today", "other_friday"] {
      expect run_command("decode crew 8RGSNvyvvvbwzlHIUp0 --yesterday {wrong}") == stopped(
        1,
        "the message has changes from a different sheet than the one given as yesterday's. "
          + "It needs the crew's for 2027-01-08",
      )
    }
  })
}

test "yesterday's date has to be earlier, but only with --arrived" with scenarios {
  with_tool(() => {
    agree_on_start("2027-01-04")
    write_file("today", dated("2027-01-11", tuesday_text))
    by_counts = run_command("encode crew today").stdout
    for date in ["2027-01-11", "2027-01-12"] {
      write_file("other", dated(date, monday_text))
      expect run_command("encode crew today --yesterday other --arrived")
        == stopped(2, "yesterday's sheet has to have an earlier date than today's")
      expect run_command("encode crew today --yesterday other").stdout == by_counts
      expect run_command("decode crew --yesterday other", input: by_counts)
        == CommandResult { stdout: dated("2027-01-11", tuesday_printed) }
    }
  })
}

fn cut_short_warning(line: Str) -> Text {
  "tally: warning: the sheet may be cut short, since there's no line feed after \"{line}\"\n"
}

test "a sheet that ends in a digit of a count is sent with a warning" with scenarios {
  with_tool(() => {
    write_file("crew", three_shearers)
    cut = "date: 2027-01-04\nAroha: 58 55 56 52\nBill: - - - -\nTui: 17 19 18 1"
    write_file("cut", cut)
    sent = CommandResult { stdout: "GZrHK3WrI4J90\n" }
    warned = CommandResult { ..sent, stderr: cut_short_warning("Tui: 17 19 18 1") }
    expect run_command("encode crew cut") == warned
    expect run_command("encode crew -", input: cut) == warned

    for ending in ["\n", "\r", " ", " = 55", "\n# Tui: 16", "\n # shed 2"] {
      expect run_command("encode crew -", input: cut + ending) == sent
    }

    (date, counts) = cut.cut('\n')
    expect run_command("encode crew -", input: "{counts else ""}\n{date}") == sent

    // Only the sheet that's being sent is warned of, and only if there's a message.
    write_file("next", cut.replace("01-04", "01-05") + "\n")
    changes = run_command("encode crew next --yesterday cut --arrived")
    expect changes.exit_code == 0 and changes.stderr == ""

    write_file("crew", three_shearers + "length: 12\n")
    expect run_command("encode crew cut")
      == stopped(1, "the message needs 13 characters, but the agreed length is 12")
  })
}

test "counts outside the limits are sent as they are, and a lost yesterday isn't opened"
    with scenarios {
  with_tool(() => {
    write_file("crew", three_undated)
    today = "Aroha: 0 34 71 1000\nBill: - 0 - 65\nTui: 5 30 31 -\n"
    expect run_command("encode crew - --yesterday lost", input: today) == CommandResult {
      stdout: "hByxE6NvV7gHcO2M0\n",
      stderr: "tally: yesterday's sheet isn't used without --arrived\n",
    }
  })
}

test "a message that's one character too long is refused" with scenarios {
  with_tool(() => {
    write_file("crew", three_undated + "length: 12\n")
    today = "Aroha: 58 55 56 52\nBill: 47 49 44 43\nTui: 17 19 18 16\n"
    expect run_command("encode crew -", input: today)
      == stopped(1, "the message needs 13 characters, but the agreed length is 12")
  })
}

test "a total that's wrong is a mistake in the sheet" with scenarios {
  with_tool(() => {
    write_file("crew", three_undated)
    write_file("today", "Aroha: 58 55 56 52 = 221\nBill: 47 49 44 43 = 138\nTui: 17 19 18 16\n")
    expect run_command("encode crew today")
      == stopped(2, "today: line 2: the counts add up to 183, not 138")
  })
}

test "the largest counts are printed with exact totals" with scenarios {
  with_tool(() => {
    write_file("crew", three_undated)
    expect run_command("decode crew LrvHS1rvedhigKOP45kVHTcmyhc9YwFb9joc9sMHS1ayKkFNy7E0")
      == CommandResult {
        stdout: """
          Aroha: 9223372036854775807 9223372036854775807 35 70 = 18446744073709551719
          Bill: - - - -
          Tui: 0 0 0 0 = 0
          # total: 9223372036854775807 9223372036854775807 35 70 = 18446744073709551719

          """,
      }
  })
}

test "a message with a slip in it is called damaged" with scenarios {
  with_tool(() => {
    write_file("crew", three_undated)
    expect run_command("decode crew BjMX6RQoZPckR")
      == stopped(1, "the message is damaged, or was written under a different agreement")
  })
}

test "the message -h is read after --, or on standard input" with scenarios {
  with_tool(() => {
    write_file("crew", "periods: 1\nchange: 875\nalphabet: -h=\nshearer: A 0..9\n")
    received = CommandResult { stdout: "A: 0 = 0\n# total: 0 = 0\n" }
    expect run_command("decode crew -- -h") == received
    expect run_command("decode crew", input: "-h\n") == received
  })
}
