// The range that one count is expected in. A count inside it becomes a digit for the enumerative
// coder, and any other is escaped.
import ./agreement { Limit, Shearer }
import ./packing { Malformed, Reader, Writer }
import ./ranking { Digit }
import ./sheet { Count }

pub data Window { low: Limit, high: Limit } where low <= high

pub fn Window.of_limits(shearer: Shearer) -> Window {
  Window { low: shearer.low, high: shearer.high }
}

pub fn Window.has(self, count: Count) -> Bool { @low <= count <= @high }

// The largest digit.
pub fn Window.top(self) -> Digit { Digit(@high - @low) }

pub fn Window.digit_of(self, count: Count) -> Digit {
  require @has(count)

  claim result <= @top() and @count_at(result) == count

  Digit(count - @low)
}

pub fn Window.count_at(self, digit: Digit) -> Count {
  require digit <= @top()

  @low + digit
}

// A count below the window is written as it is. One above it is written as the excess, which can be
// of any size and is cheap when it's small.
pub fn Window.put_escaped(self, edit writer: Writer, count: Count) {
  require not @has(count)

  if @low > 0 { writer.put_flag(count < @low) }
  if count < @low { writer.put(count, @low) } else { writer.put_unlimited(count - @high - 1) }
}

pub fn Window.next_escaped(self, edit reader: Reader) -> Count {
  if @low > 0 and reader.next_flag() { return reader.next(@low) }
  reader.next_unlimited().checked_add(@high + 1) else fail Malformed {}
}
