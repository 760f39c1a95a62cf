import shlex
import system
import server/scenarios { CommandResult, run_command, write_file }
import ./scenes {
  agree_on_alphabet, agree_on_start, dated, monday_text, stopped, three_undated, tuesday_by_changes,
  tuesday_by_counts, tuesday_printed, tuesday_text, warning_for, with_tool,
}

test "what mail programs and editors add to a message unseen is ignored" with scenarios {
  with_tool(() => {
    // All of Unicode's white space.
    spaces = "\t\n\u{b}\u{c}\r \u{85}\u{a0}\u{1680}\u{2028}\u{2029}\u{202f}\u{205f}\u{3000}"
      + "\u{2000}\u{2001}\u{2002}\u{2003}\u{2004}\u{2005}\u{2006}\u{2007}\u{2008}\u{2009}\u{200a}"

    // A byte-order mark, a zero-width space, a soft hyphen and marks of the writing's direction.
    invisible = "\u{feff}\u{200b}\u{ad}\u{200e}\u{202a}\u{202c}"

    received = CommandResult { stdout: tuesday_printed }
    for added in (spaces + invisible).char_list() {
      pasted = "{added}{tuesday_by_counts[..9]}{added}{tuesday_by_counts[9..]}{added}"
      expect run_command("decode crew '{pasted}'") == received
      expect run_command("decode crew", input: pasted) == received
    }
  })
}

test "the message -h is read after --, or on standard input" with scenarios {
  with_tool(() => {
    write_file("crew", "periods: 1\nchange: 875\nalphabet: -h=\nshearer: A 0..9\n")
    received = CommandResult { stdout: "A: 0 = 0\n# total: 0 = 0\n" }
    expect run_command("decode crew -- -h") == received
    expect run_command("decode crew", input: "-h\n") == received
  })
}

test "the largest counts are printed with exact totals" with scenarios {
  with_tool(() => {
    write_file("crew", three_undated)
    expect run_command("decode crew LrvHS1rvedhigKOP45kVHTcmyhc9YwFb9joc9sMHS1ayKkFNy7E0")
      == CommandResult {
        stdout: """
          Aroha: 9223372036854775807 9223372036854775807 35 70 = 18446744073709551719
          Bill: - - - -
          Tui: 0 0 0 0 = 0
          # total: 9223372036854775807 9223372036854775807 35 70 = 18446744073709551719

          """,
      }
  })
}

test "changes are read only against the sheet that they came from" with scenarios {
  with_tool(() => {
    received = CommandResult { stdout: tuesday_printed }
    expect run_command("decode crew {tuesday_by_changes} --yesterday monday") == received
    expect run_command("decode crew {tuesday_by_counts} --yesterday monday") == received
    expect run_command("decode crew {tuesday_by_changes}")
      == stopped(1, "the message has changes from yesterday, so it needs --yesterday SHEET")
    expect run_command("decode crew {tuesday_by_changes} --yesterday tuesday") == stopped(
      1,
      "the message has changes from a different sheet than the one given as yesterday's",
    )
  })
}

test "changes are read only against the date that they came from" with scenarios {
  with_tool(() => {
    agree_on_start("2027-01-04")
    write_file("thursday", dated("2027-01-07", monday_text))
    write_file("friday", dated("2027-01-08", monday_text))
    write_file("today", dated("2027-01-11", tuesday_text))
    expect run_command("encode crew today --yesterday friday --arrived")
      == CommandResult { stdout: "8RGSNvyvvvbwzlHIUp0\n" }
    expect run_command("decode crew 8RGSNvyvvvbwzlHIUp0 --yesterday friday")
      == CommandResult { stdout: dated("2027-01-11", tuesday_printed) }
    expect run_command("decode crew 8RGSNvyvvvbwzlHIUp0")
      == stopped(1, "the message has changes from 2027-01-08, so it needs --yesterday SHEET")

    write_file("other_friday", dated("2027-01-08", tuesday_text))
    for wrong in ["thursday", "today", "other_friday"] {
      expect run_command("decode crew 8RGSNvyvvvbwzlHIUp0 --yesterday {wrong}") == stopped(
        1,
        "the message has changes from a different sheet than the one given as yesterday's. "
          + "It needs the crew's for 2027-01-08",
      )
    }
  })
}

test "a message that can't be trusted exits with 1, and prints no counts" with scenarios {
  with_tool(() => {
    expect run_command("decode crew {tuesday_by_counts}x")
      == stopped(1, "the message is damaged, or was written under a different agreement")
    expect run_command("decode crew -{tuesday_by_counts}")
      == stopped(1, "the message has a character that isn't in the agreed alphabet")
    expect run_command("decode crew", input: "\n") == stopped(1, "the message is empty")
  })
}

test "a message with a slip in it is called damaged" with scenarios {
  with_tool(() => {
    write_file("crew", three_undated)
    expect run_command("decode crew BjMX6RQoZPckR")
      == stopped(1, "the message is damaged, or was written under a different agreement")
  })
}

test "a message that was garbled into something other than UTF-8 exits with 1" with scenarios {
  with_tool(() => {
    garbled = concat([tuesday_by_counts[..9], [u8(0xe9)], tuesday_by_counts[10..]])
    expect run_command("decode crew", input: garbled)
      == stopped(1, "the message has a character that isn't in the agreed alphabet")
  })
}

test "any damage gets the same answer on standard input as in an argument" (noise: List<u8>)
    with scenarios {
  with_tool(() => {
    garbled = concat([tuesday_by_counts[..9], noise, tuesday_by_counts[10..]])
    piped = run_command("decode crew", input: garbled)

    // It's read or refused, and never blamed on the office's files. An argument can't hold a NUL.
    expect piped.exit_code == if piped.stdout.is_empty() { 1 } else { 0 }
    if not noise.has(0) {
      expect run_command(shlex.join(["decode", "crew", system.decode_file_name(garbled)])) == piped
    }
  })
}

test "an old copy's message in a weak alphabet is read, with a warning" with scenarios {
  with_tool(() => {
    agree_on_alphabet("0123456789ABCDEF")
    expect run_command("decode crew 9688B344147A4DEDCDF66E15CEB29FD88")
      == CommandResult { stdout: tuesday_printed, stderr: warning_for(16) }

    // These two typos cancel out, and make it another sheet's true message.
    mistyped = run_command("decode crew 9688B344107A4DEDCDF66E55CEB29FD88")
    expect mistyped.exit_code == 0 and mistyped.stdout.lines()[0].ends_with(" = 192")
    expect mistyped.stderr == warning_for(16)

    // Either one alone is refused, and there's then no sheet to warn of.
    expect run_command("decode crew 9688B344107A4DEDCDF66E15CEB29FD88")
      == stopped(1, "the message is damaged, or was written under a different agreement")

    agree_on_alphabet("0123456789ABCDEFGHJKMNPQRSTVWXYZ")
    expect run_command("decode crew --yesterday monday", input: "6V86SXF9GSXNC6DVNN92\n")
      == CommandResult { stdout: tuesday_printed, stderr: warning_for(32) }
  })
}
