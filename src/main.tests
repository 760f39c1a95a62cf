// Tests of what the commands have in common, and of encode and decode together. Each command's own
// are beside its module.
import server/scenarios { CommandResult, read_file, run_command, start_command, write_file }
import ./agreement
import ./scenes {
  agree_on_alphabet, agree_on_start, agreement_text, alphabet_of_size, dated, monday_text,
  refused_as_weak, stopped, tuesday_by_counts, tuesday_printed, tuesday_text, warning_for,
  with_tool,
}
import ./sheet

// Each weak size, with the size that's suggested in its place.
const weak_sizes =
  Map.of_pairs([(2, 3), (4, 3), (6, 5), (8, 7), (16, 15), (32, 31), (64, 63), (90, 89), (91, 89)])

test "a sheet goes out as a message, and comes back" with scenarios {
  with_tool(() => {
    sent = CommandResult { stdout: "{tuesday_by_counts}\n" }
    expect run_command("encode crew tuesday") == sent
    expect run_command("encode crew -", input: tuesday_printed) == sent

    received = CommandResult { stdout: tuesday_printed }
    expect run_command("decode crew {tuesday_by_counts}") == received
    wrapped = " {tuesday_by_counts[..9]}\r\n{tuesday_by_counts[9..]}\n"
    expect run_command("decode crew", input: wrapped) == received
  })
}

test "a sheet's date goes out in the message, and comes back first" with scenarios {
  with_tool(() => {
    agree_on_start("2027-11-01")
    expect run_command("encode crew -", input: concat([tuesday_text, "date: 2028-10-31\n"]))
      == CommandResult { stdout: "7AZuilDG4dSUz3iISaYWLV76\n" }
    expect run_command("decode crew 7AZuilDG4dSUz3iISaYWLV76")
      == CommandResult { stdout: dated("2028-10-31", tuesday_printed) }

    expect run_command("encode crew tuesday")
      == stopped(2, "tuesday: there's no line for the date, as in date: 2027-11-01")
    expect run_command("encode crew -", input: dated("2028-11-01", tuesday_text))
      == stopped(2, "standard input: line 1: expected a real date from 2027-11-01 to 2028-10-31")
  })
}

test "just the weak sizes are refused and warned of, in both kinds of message" with scenarios {
  with_tool(() => {
    for size in 2..=94 {
      agree_on_alphabet(alphabet_of_size(size))
      agreed = agreement.parse(read_file("crew") else panic("it was just written"))
      monday = sheet.parse(monday_text.utf8_lossy(), agreed).sheet
      tuesday = sheet.parse(tuesday_printed, agreed).sheet

      for (options, base) in [("", none), ("--yesterday monday --arrived", some(monday))] {
        text = message.encode(tuesday, agreed, base).utf8_lossy()
        sent = run_command("encode crew tuesday {options}")
        received = run_command("decode crew --yesterday monday", input: text)
        if weak_sizes.get(size) is some(suggested) {
          expect sent == refused_as_weak(size, suggested)
          expect received == CommandResult { stdout: tuesday_printed, stderr: warning_for(size) }
        } else {
          expect sent == CommandResult { stdout: "{text}\n" }
          expect received == CommandResult { stdout: tuesday_printed }
        }
      }
    }
  })
}

test "a mistake in a file exits with 2, and says where it is" with scenarios {
  with_tool(() => {
    expect run_command("encode crew friday") == stopped(2, "friday: no such file or folder")
    expect run_command("encode monday monday")
      == stopped(2, "monday: line 1: expected periods, change, length, alphabet, start or shearer")
    expect run_command("encode crew -", input: "Tui: 1")
      == stopped(2, "standard input: line 1: expected 4 periods, but found 1")

    write_file("binary", [u8(0xff)])
    expect run_command("encode crew binary") == stopped(2, "binary: it isn't UTF-8 text")
  })
}

test "a day has up to 999 periods, and more is a mistake in the agreement" with scenarios {
  with_tool(() => {
    rest = "change: 5\nshearer: Aroha 35..70\n"
    write_file("crew", "periods: 999\n{rest}")
    expect run_command("encode crew -", input: "Aroha:{" -".repeat(999)}\n")
      == CommandResult { stdout: "i64\n" }

    refused = stopped(2, "crew: line 1: periods has to be a whole number from 1 to 999")
    write_file("crew", "periods: 1000\n{rest}")
    expect run_command("encode crew -", input: "Aroha:{" -".repeat(1000)}\n") == refused

    write_file("crew", "periods: 1000000000000\n{rest}")
    expect run_command("decode crew uv4") == refused
  })
}

test "a huge number in the agreement is a mistake on its line, or does no harm" (drawn: Size)
    with scenarios {
  with_tool(() => {
    huge = max(drawn, 1000)
    for (line_number, right, mistyped) in [
      (2, "periods: 4", "periods: {huge}"),
      (3, "change: 5", "change: {huge}"),
      (11, "Tui 5..30", "Tui 5..{huge}"),
      (11, "Tui 5..30", "Tui {huge}..{huge}"),
    ] {
      write_file("crew", agreement_text.replace(right, mistyped))
      for command in ["encode crew tuesday", "decode crew {tuesday_by_counts}"] {
        run = run_command(command)
        expect run.exit_code == 2 and run.stdout.is_empty()
        expect run.stderr.starts_with("tally: crew: line {line_number}: ")
      }
    }

    write_file("crew", agreement_text.replace("length: 160", "length: {huge}"))
    expect run_command("encode crew tuesday") == CommandResult { stdout: "{tuesday_by_counts}\n" }
    expect run_command("decode crew {tuesday_by_counts}")
      == CommandResult { stdout: tuesday_printed }
  })
}

test "a reader that goes away ends the tool with 141" with scenarios {
  with_tool(() => {
    process = start_command("encode crew monday")
    process.close_output()
    expect process.wait_for_exit(1m) == 141
  })
}
