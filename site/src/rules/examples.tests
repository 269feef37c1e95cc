// Short ways for tests to write their data.
import time { Date }
import ./calendar { Day, Span }

pub fn day(text: Str) -> Day {
  (Date.parse(text) else panic("that isn't a date")).day_number()
}

pub fn dates(first: Str, last: Str) -> Span { Span { first: day(first), last: day(last) } }
