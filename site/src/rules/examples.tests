// Short ways for tests to write dates and rights.
import time { Date }
import ./ledger { Ledger, License }
import ./period { Day, Period, between }
import ./rights { Rights, Territory, Usage }

pub fn date(text: Str) -> Date { Date.parse(text) else panic("that isn't a date") }

pub fn day(text: Str) -> Day { date(text).day_number() }

pub fn dates(first: Str, last: Str) -> Period {
  between(date(first), date(last)) else panic("the dates are in the wrong order")
}

pub fn exclusive(
  first: Str,
  last: Str,
  territory: Territory = [:europe],
  usage: Usage = :advertising(:online),
) -> Rights {
  Rights { usage, territory, period: dates(first, last), is_exclusive: true }
}

pub fn non_exclusive(first: Str, last: Str) -> Rights {
  Rights { ..exclusive(first, last), is_exclusive: false }
}

pub fn license(client: Str, rights: Rights) -> License {
  License { id: client, client, rights, fee: 100 }
}

// The clients are named "0", "1" and so on. Rights that clash with earlier ones are left out.
pub fn ledger_of(granted: [Rights]) -> Ledger {
  var ledger = Ledger()
  for i, rights in granted {
    ledger.grant(license("{i}", rights)) catch _ { continue }
  }

  ledger
}
