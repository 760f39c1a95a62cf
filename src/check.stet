// Short checks of what both ends are supposed to hold, but that a message doesn't carry.
part check_proofs

import ./agreement { Agreement }
import ./alphabet { Alphabet }
import ./sheet { Cell, Sheet }

// This is a prime that's larger than any alphabet. The agreement's check is the remainder of the
// message's number by it, so changing one character, or swapping two neighbors, always spoils it.
pub const radix = 8191

// A primitive root of the radix, so that each of 8,190 values in a row has a different weight.
const multiplier = 3041

pub type Check = Int where 0 <= it < radix

fn mix(check: Check, value: Int) -> Check {
  require value >= 0

  (check * multiplier + value % radix) % radix
}

fn mix_bytes(check: Check, bytes: [u8]) -> Check {
  var mixed = mix(check, bytes.size)
  for byte in bytes { mixed = mix(mixed, byte) }
  mixed
}

// The length is left out, since it doesn't change what a message means.
pub fn of_agreement(agreement: Agreement) -> Check {
  var check = mix(mix(1, agreement.periods), agreement.max_change)
  check = mix_bytes(check, agreement.alphabet.characters)
  for shearer in agreement.shearers {
    check = mix(mix(mix_bytes(check, shearer.name), shearer.low), shearer.high)
  }

  if agreement.start is some(start) {
    check = mix(check, Int(start.year) * 10_000 + Int(start.month) * 100 + start.day)
  }

  check
}

pub fn of_sheet(sheet: Sheet) -> Check {
  claim result == after_rows(sheet.rows, sheet.rows.size)

  var check: Check = 1
  for at, row in sheet.rows {
    for period, cell in row {
      invariant check == after_cells(after_rows(sheet.rows, at), row, period)

      check = mix(check, if cell is :sheared(count) { count % radix + 1 } else { 0 })
    }
  }

  check
}
