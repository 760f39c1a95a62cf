// What the commands' tests share. They run the real main on a simulated machine.
import server/scenarios { CommandResult, write_file }
import ./main as program

pub const agreement_text: [u8] = embed "../demo/agreement.txt"
pub const monday_text: [u8] = embed "../demo/monday.txt"
pub const tuesday_text: [u8] = embed "../demo/tuesday.txt"

// This one has a start, and the other agreement doesn't.
pub const three_shearers: Str = embed "../demo/season.txt"
pub const three_undated = three_shearers.replace("start: 2027-01-04\n", "")

// A crew may be out for weeks with an old copy of the program, so these must never change.
pub const tuesday_by_counts = "wvfgtQt00jTOt2lCIMlfwB0"
pub const tuesday_by_changes = "1hJpdC8mhLGujimk1"

pub const tuesday_printed = """
  Aroha: 59 55 54 53 = 221
  Bill: - - - -
  Hemi: 62 73 58 58 = 251
  Mary Ann: 42 43 41 40 = 166
  Sione: 50 50 49 46 = 195
  Tui: 18 19 0 - = 37
  # total: 231 240 202 197 = 870

  """

pub fn with_tool(scene: fn()) {
  scenarios.run(program.main, autostart: false, () => {
    write_file("crew", agreement_text)
    write_file("monday", monday_text)
    write_file("tuesday", tuesday_text)
    scene()
  })
}

pub fn stopped(exit_code: u8, reason: Str) -> CommandResult {
  CommandResult { exit_code, stderr: "tally: {reason}\n" }
}

pub fn agree_on_alphabet(characters: Str) {
  write_file("crew", concat([agreement_text, "alphabet: {characters}\n"]))
}

pub fn agree_on_start(date: Str) {
  write_file("crew", concat([agreement_text, "start: {date}\n"]))
}

pub fn dated(date: Str, undated: [u8]) -> Text { "date: {date}\n{undated.utf8_lossy()}" }

// The alphabet has the first `size` of the digits, the letters and the other visible characters.
pub fn alphabet_of_size(size: Size) -> Text {
  all = "0123456789ABCDEFGHIJKLMNOPQRSTUVWXYZabcdefghijklmnopqrstuvwxyz"
    + "!\"#$%&'()*+,-./:;<=>?@[\\]^_`\{|}~"
  all[..size]
}

pub fn refused_as_weak(size: Int, suggested: Int) -> CommandResult {
  stopped(
    2,
    "an alphabet of {size} characters lets too many typos through. Agree on one with {suggested}",
  )
}

pub fn warning_for(size: Int) -> Text {
  "tally: warning: an alphabet of {size} characters is weak, so a typo may have got through\n"
}
