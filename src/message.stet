// A message is one long integer, written in the agreed alphabet. Its lowest field is the
// agreement's check, and the sheet follows (see tally.stet). The integer is raised by 1 before it's
// written, so that no message is empty.
import big { Nat }
import ./agreement { Agreement }
import ./check
import ./packing { Malformed, Reader, Writer }
import ./sheet { Sheet }
import ./tally { Forecast }

pub data TooLong { length: Size }

pub table Refusal | reason: Str {
  empty           | "the message is empty"
  too_long        | "the message is longer than the agreed length"
  bad_character   | "the message has a character that isn't in the agreed alphabet"
  damaged         | "the message is damaged, or was written under a different agreement"
}

pub fn encode(sheet: Sheet, agreement: Agreement) -> List<u8> {
  require sheet.fits(agreement)

  text = write(sheet, agreement)
  if text.size > agreement.max_length { fail TooLong { length: text.size } }

  // The crew can't be asked again, so nothing is sent that hasn't been read back.
  read_back = decode(text, agreement) catch _ { panic("the message can't be read back") }
  if read_back != sheet { panic("the message reads back as another sheet") }
  text
}

fn write(sheet: Sheet, agreement: Agreement) -> List<u8> {
  var writer = Writer.new()
  writer.put(check.of_agreement(agreement), check.radix)
  number = tally.pack(writer, sheet, Forecast.of_limits(agreement))
  agreement.alphabet.write(number.add(Nat.from_u64(1)))
}

pub fn decode(text: [u8], agreement: Agreement) -> Sheet {
  if text.size > agreement.max_length { fail Refusal.too_long }
  raised = agreement.alphabet.read(text) else fail Refusal.bad_character
  number = raised.checked_sub(Nat.from_u64(1)) else fail Refusal.empty

  var reader = Reader.new(number)
  if reader.next(check.radix) != check.of_agreement(agreement) { fail Refusal.damaged }
  tally.unpack(reader, Forecast.of_limits(agreement)) catch Malformed(_) { fail Refusal.damaged }
}
