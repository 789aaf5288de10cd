// Short ways for tests to write dates and rights.
import time { Date }
import ./period { Day, Period, between }
import ./rights { Rights, Territory, Usage }

pub fn date(text: Str) -> Date { Date.parse(text) else panic("that isn't a date") }

pub fn day(text: Str) -> Day { date(text).day_number() }

pub fn dates(first: Str, last: Str) -> Period {
  between(date(first), date(last)) else panic("the dates are in the wrong order")
}

pub fn exclusive(
  first: Str,
  last: Str,
  territory: Territory = [:europe],
  usage: Usage = :advertising(:online),
) -> Rights {
  Rights { usage, territory, period: dates(first, last), is_exclusive: true }
}

pub fn non_exclusive(first: Str, last: Str) -> Rights {
  Rights { ..exclusive(first, last), is_exclusive: false }
}
