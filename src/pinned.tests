// Messages as the first release wrote and read them. A crew may be out for weeks with an old copy
// of the program, so none of these may ever change. In a sheet here, a slash ends a shearer's row.
import ./agreement { Agreement }
import ./alphabet { Alphabet }
import ./message
import ./samples { small_crew }
import ./sheet { Sheet }

fn sheet_of(rows: Str, crew: Agreement) -> Sheet {
  var text = ""
  for at, row in rows.split('/').list() { text.add("{crew.shearers[at].name}: {row}\n") }
  sheet.parse(text, crew).sheet
}

fn expect_sent(crew: Agreement, today: Str, yesterday: Str?, pinned: Str) {
  base = yesterday.map(rows => sheet_of(rows, crew))
  expect message.encode(sheet_of(today, crew), crew, base) == pinned.bytes
  expect message.decode(pinned, crew, base) == sheet_of(today, crew)
}

test "pinned: absolute counts, with each kind of absence and escape" {
  (today, pinned) = each(
    ("5 5 5/0 0 0/7 7 7", "UN"),
    ("20 20 20/12 12 12/7 7 7", "mOjAJkJ"),
    ("9 14 6/3 0 11/7 7 7", "KeyE1O1"),
    ("- - -/- - -/- - -", "AAC"),
    ("0 0 0/0 0 0/0 0 0", "Y38a9eX9"),
    ("9 14 6/- - -/7 7 7", "YsdI30"),
    ("- 14 6/3 0 -/7 - 7", "ae314H6"),
    ("4 14 6/3 0 11/7 6 7", "KOixsgvB0"),
    ("9 21 6/13 0 11/7 7 8", "sT4YTru5"),
    ("9 1000 6/3 0 8191/7 7 7", "Y3W4GJSeWLWVX0"),
    ("9223372036854775807 - 0/- - -/7 7 7", "85Hk5RDhIiiCvnvY000R4KKS1P5"),
  )

  expect_sent(small_crew(), today, none, pinned)
}

// Its limits are wide enough for changes to be the shorter kind.
fn wide_crew() -> Agreement {
  agreement.parse(
    "periods: 4\nchange: 3\nshearer: Hēmi 0..999\nshearer: Mary Ann 100..400\nshearer: C 1..9"
  )
}

test "pinned: changes, at the limits and after an absence or an escape" {
  (yesterday, today, pinned) = each(
    ("90 91 92 93/200 200 200 200/5 5 5 5", "90 91 92 93/200 200 200 200/5 5 5 5", "R5oH5"),
    ("90 91 92 93/200 200 200 200/5 5 5 5", "89 92 89 96/200 200 200 200/4 6 3 7", "Dk4C3f1NVh"),
    ("90 91 92 93/200 200 200 200/5 5 5 5", "90 95 92 93/200 200 200 200/1 9 5 5", "LOj277TC"),
    ("90 91 92 93/100 101 399 400/1 2 8 9", "90 91 92 93/103 104 396 397/0 1 9 10", "fkGzI7RIin5"),
    ("90 91 92 93/200 200 200 200/- 0 10 8190", "90 91 92 93/200 200 200 200/3 4 5 6", "5h6CroimN"),
    ("90 91 92 93/200 200 200 200/- - - -", "90 91 92 93/200 200 200 200/- - - -", "9euw6"),
    ("90 91 92 93/200 200 200 200/- - - -", "90 91 92 93/200 200 200 200/5 5 - 5", "l0Zg7zQDhU"),
    ("90 91 92 93/200 200 200 200/5 5 5 5", "90 91 92 93/200 200 200 200/- - - -", "1jpME"),
  )

  expect_sent(wide_crew(), today, yesterday, pinned)
}

test "pinned: both kinds in other alphabets" {
  visible_ascii = List.filled_by(94, at => u8(33 + at)).utf8_lossy()
  (characters, by_counts, by_changes) = each(
    (
      "01",
      "11100111100100101101101100100001001101011011011111001101000111010010110100011001101011011111000",
      "0010001101110111000100000100101110011110000010010101001111011110001110",
    ),
    ("0123456789", "88053257999635002100028746333", "9094657105354449094950"),
    ("9876543210", "27395742000364997899971253666", "1559242894645550905049"),
    ("ABCDEFGHJKMNPQRSTVWXYZ", "SPGPXPFNTTXJBBYQRDAAWB", "WNPFQFCRZGSNHDKN"),
    (visible_ascii[..], "c9Iv)w_C#_)E0V*", ",iVB?]u9C_?"),
  )

  alphabet = Alphabet.parse(characters) else panic("a bad alphabet")
  crew = Agreement { ..wide_crew(), alphabet }
  today = "89 92 - 96/200 200 200 200/0 6 3 12"
  expect_sent(crew, today, none, by_counts)
  expect_sent(crew, today, "90 91 92 93/200 200 200 200/5 5 5 5", by_changes)
}
