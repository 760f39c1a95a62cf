import server/scenarios { CommandResult, run_command, write_file }
import ./scenes {
  agree_on_alphabet, agree_on_start, agreement_text, alphabet_of_size, dated, monday_text,
  refused_as_weak, stopped, three_shearers, three_undated, tuesday_by_changes, tuesday_by_counts,
  tuesday_printed, tuesday_text, with_tool,
}

fn cut_short_warning(line: Str) -> Text {
  "tally: warning: the sheet may be cut short, since there's no line feed after \"{line}\"\n"
}

test "yesterday's sheet is used only with --arrived" with scenarios {
  with_tool(() => {
    expect run_command("encode crew tuesday --yesterday monday --arrived")
      == CommandResult { stdout: "{tuesday_by_changes}\n" }

    // Without it, the file isn't even opened.
    unconfirmed = CommandResult {
      stdout: "{tuesday_by_counts}\n",
      stderr: "tally: yesterday's sheet isn't used without --arrived\n",
    }

    expect run_command("encode crew tuesday --yesterday monday") == unconfirmed
    expect run_command("encode crew tuesday --yesterday missing") == unconfirmed
    expect run_command("encode crew tuesday --arrived")
      == stopped(2, "--arrived needs --yesterday (see --help)")
  })
}

test "counts outside the limits are sent as they are, and a lost yesterday isn't opened"
    with scenarios {
  with_tool(() => {
    write_file("crew", three_undated)
    today = "Aroha: 0 34 71 1000\nBill: - 0 - 65\nTui: 5 30 31 -\n"
    expect run_command("encode crew - --yesterday lost", input: today) == CommandResult {
      stdout: "hByxE6NvV7gHcO2M0\n",
      stderr: "tally: yesterday's sheet isn't used without --arrived\n",
    }
  })
}

test "yesterday's date has to be earlier, but only with --arrived" with scenarios {
  with_tool(() => {
    agree_on_start("2027-01-04")
    write_file("today", dated("2027-01-11", tuesday_text))
    by_counts = run_command("encode crew today").stdout
    for date in ["2027-01-11", "2027-01-12"] {
      write_file("other", dated(date, monday_text))
      expect run_command("encode crew today --yesterday other --arrived")
        == stopped(2, "yesterday's sheet has to have an earlier date than today's")
      expect run_command("encode crew today --yesterday other").stdout == by_counts
      expect run_command("decode crew --yesterday other", input: by_counts)
        == CommandResult { stdout: dated("2027-01-11", tuesday_printed) }
    }
  })
}

test "a message that's too long exits with 1, unless the changes fit" with scenarios {
  with_tool(() => {
    write_file("short", agreement_text.replace("length: 160", "length: 21"))
    expect run_command("encode short tuesday")
      == stopped(1, "the message needs 23 characters, but the agreed length is 21")
    expect run_command("encode short tuesday --yesterday monday --arrived")
      == CommandResult { stdout: "{tuesday_by_changes}\n" }
  })
}

test "a message that's one character too long is refused" with scenarios {
  with_tool(() => {
    write_file("crew", three_undated + "length: 12\n")
    today = "Aroha: 58 55 56 52\nBill: 47 49 44 43\nTui: 17 19 18 16\n"
    expect run_command("encode crew -", input: today)
      == stopped(1, "the message needs 13 characters, but the agreed length is 12")
  })
}

test "a total that's wrong is a mistake in the sheet" with scenarios {
  with_tool(() => {
    write_file("crew", three_undated)
    write_file("today", "Aroha: 58 55 56 52 = 221\nBill: 47 49 44 43 = 138\nTui: 17 19 18 16\n")
    expect run_command("encode crew today")
      == stopped(2, "today: line 2: the counts add up to 183, not 138")
  })
}

test "no message is written in a weak alphabet" with scenarios {
  with_tool(() => {
    agree_on_alphabet("0123456789ABCDEF")
    expect run_command("encode crew tuesday") == refused_as_weak(16, 15)

    agree_on_alphabet(alphabet_of_size(91))
    expect run_command("encode crew - --yesterday monday --arrived", input: tuesday_printed)
      == refused_as_weak(91, 89)

    agree_on_alphabet("0123456789ABCDEFGHJKMNPQRSTVWXY")
    expect run_command("encode crew tuesday")
      == CommandResult { stdout: "MAD77RFTEYDAG52SVRKQ89506E4\n" }
  })
}

test "a weak alphabet is refused whatever the sheet and options" with scenarios {
  with_tool(() => {
    write_file("short", agreement_text.replace("length: 160", "length: 1\nalphabet: 01"))
    for today in ["tuesday", "missing", "crew", "-"] {
      for options in ["", "--yesterday monday", "--yesterday missing --arrived"] {
        expect run_command("encode short {today} {options}") == refused_as_weak(2, 3)
      }
    }
  })
}

test "a sheet that ends in a digit of a count is sent with a warning" with scenarios {
  with_tool(() => {
    write_file("crew", three_shearers)
    cut = "date: 2027-01-04\nAroha: 58 55 56 52\nBill: - - - -\nTui: 17 19 18 1"
    write_file("cut", cut)
    sent = CommandResult { stdout: "GZrHK3WrI4J90\n" }
    warned = CommandResult { ..sent, stderr: cut_short_warning("Tui: 17 19 18 1") }
    expect run_command("encode crew cut") == warned
    expect run_command("encode crew -", input: cut) == warned

    for ending in ["\n", "\r", " ", " = 55", "\n# Tui: 16", "\n # shed 2"] {
      expect run_command("encode crew -", input: cut + ending) == sent
    }

    (date, counts) = cut.cut('\n')
    expect run_command("encode crew -", input: "{counts else ""}\n{date}") == sent

    // Only the sheet that's being sent is warned of, and only if there's a message.
    write_file("next", cut.replace("01-04", "01-05") + "\n")
    changes = run_command("encode crew next --yesterday cut --arrived")
    expect changes.exit_code == 0 and changes.stderr == ""

    write_file("crew", three_shearers + "length: 12\n")
    expect run_command("encode crew cut")
      == stopped(1, "the message needs 13 characters, but the agreed length is 12")
  })
}
