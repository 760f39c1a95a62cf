// The range that one count is expected in. A count inside it becomes a digit for the enumerative
// coder, and any other is escaped.
import ./agreement { Limit, Shearer }
import ./packing { Malformed, Number, Reader, Writer, with_digit, with_flag, with_unlimited }
import ./ranking { Digit }
import ./sheet { Cell, Count }

// `start` is the count whose digit is 0, and digits rise with the distance from it. They go down
// and up in turn, as in 0, -1, +1, -2, +2, until one side runs out.
pub data Window { low: Limit, start: Limit, high: Limit } where low <= start <= high

pub fn Window.of_limits(shearer: Shearer) -> Window {
  Window { low: shearer.low, start: shearer.low, high: shearer.high }
}

// An absence, or a count outside the limits, says little about today. So it gets the whole limits.
pub fn Window.of_change(shearer: Shearer, yesterday: Cell, max_change: Limit) -> Window {
  claim shearer.low <= result.low and result.high <= shearer.high

  limits = Window.of_limits(shearer)
  :sheared(count) = yesterday else return limits
  if not limits.has(count) { return limits }
  Window {
    low: max(limits.low, count - max_change),
    start: count,
    high: min(limits.high, count + max_change),
  }
}

pub fn Window.has(self, count: Count) -> Bool { @low <= count <= @high }

// The largest digit.
pub fn Window.top(self) -> Digit { Digit(@high - @low) }

// How far the window reaches on both sides of its start.
fn Window.reach(self) -> Int { min(@start - @low, @high - @start) }

pub fn Window.digit_of(self, count: Count) -> Digit {
  require @has(count)

  claim result <= @top() and @count_at(result) == count

  distance = (count - @start).abs()
  if distance > @reach() { return Digit(@reach() + distance) }
  Digit(2 * distance - Int(count < @start))
}

pub fn Window.count_at(self, digit: Digit) -> Count {
  require digit <= @top()

  claim @has(result)

  if digit <= 2 * @reach() {
    return if digit % 2 == 0 { @start + digit / 2 } else { @start - (digit + 1) / 2 }
  }

  if @start - @low == @reach() { @low + digit } else { @high - digit }
}

// A count below the window is written as it is. One above it is written as the excess, which can be
// of any size and is cheap when it's small.
pub fn Window.put_escaped(self, edit writer: Writer, count: Count) {
  require not @has(count)

  claim every rest: Number {
    writer.below(rest) == (old writer).below(@with_escaped(count, rest))
  }

  if @low > 0 { writer.put_flag(count < @low) }
  if count < @low { writer.put(count, @low) } else { writer.put_unlimited(count - @high - 1) }
}

pub fn Window.next_escaped(self, edit reader: Reader) -> Count {
  // Any count outside the window comes back as it was, however far out it is.
  claim every count: Count {
    every rest: Number {
      if not @has(count) and (old reader).unread() == @with_escaped(count, rest) {
        succeeds and result == count and reader.unread() == rest
      }
    }
  }

  if @low > 0 and reader.next_flag() { return reader.next(@low) }
  reader.next_unlimited().checked_add(@high + 1) else fail Malformed {}
}

pub spec fn Window.with_escaped(self, count: Count, rest: Number) -> Number {
  opaque

  if count < @low { return with_flag(true, with_digit(count, @low, rest)) }
  excess = with_unlimited(count - @high - 1, rest)
  if @low > 0 { with_flag(false, excess) } else { excess }
}
