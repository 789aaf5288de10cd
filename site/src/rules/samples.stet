// The made-up picture, and the licenses that a first visit starts with.
import time { Date }
import ./fee { fee_for }
import ./ledger { Ledger, License }
import ./period { months_from }
import ./rights { Region, Rights, Territory, Usage }

pub const picture_title = "Murmuration"

// `starts` counts months from that of the first visit, so the samples are never all in the past.
table Sample | client: Str          | usage: Usage           | starts: Int | months: Int | is_exclusive: Bool {
  courier    | "The Sunday Courier" | :editorial(:large)     | -1          | 6           | true
  larkspur   | "Larkspur Books"     | :editorial(:medium)    | 5           | 9           | false
  terra      | "Terra Magazine"     | :editorial(:large)     | 15          | 3           | true
  halden     | "Halden Outdoor"     | :advertising(:outdoor) | -2          | 8           | true
  tidewater  | "Tidewater Bank"     | :advertising(:press)   | 3           | 9           | false
  aster      | "Aster Airlines"     | :advertising(:online)  | 10          | 6           | true
}

fn Sample.territory(self) -> Territory {
  match self {
    :courier => [:british_isles]
    :larkspur => Region.all
    :terra => [:europe]
    :halden => [:north_america]
    :tidewater => [:british_isles, :europe]
    :aster => [:north_america, :asia]
  }
}

fn Sample.license(self, today: Date) -> License? {
  period = try months_from(try today.with_day(1).plus_months(@starts), @months)
  rights = Rights { usage: @usage, territory: @territory(), period, is_exclusive: @is_exclusive }
  License { id: "{@name}-{period.first}", client: @client, rights, fee: fee_for(rights).total }
}

pub fn sample_ledger(today: Date) -> Ledger {
  var ledger = Ledger()
  for license in Sample.all.filter_map(sample => sample.license(today)) {
    ledger.grant(license) catch _ { panic("two of the samples clash") }
  }

  ledger
}
