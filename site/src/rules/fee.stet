// The rate card. Every sum is in whole dollars.
import ./rights { Region, Rights, Usage, Use }

pub const percent_per_further_region = 20
pub const percent_per_further_year = 40

// A leap year's length, so that a calendar year is never charged as two.
const days_per_year = 366

pub table base_rate(usage: Usage) -> Int {
  :editorial(:small)       => 180
  :editorial(:medium)      => 320
  :editorial(:large)       => 560
  :editorial(:unlimited)   => 900
  :advertising(:online)    => 750
  :advertising(:press)     => 1200
  :advertising(:packaging) => 1800
  :advertising(:outdoor)   => 2600
}

pub table exclusivity_percent(use: Use) -> Int {
  :editorial   => 50
  :advertising => 100
}

// The bands of length that are charged for.
pub type Term = month | quarter | half_year | years(Int)

// A term goes by days alone, so that moving a request to a free start never changes its fee. Each
// limit is the most days that so many calendar months can have.
pub fn term_of(days: Int) -> Term {
  if days <= 31 { return :month }
  if days <= 92 { return :quarter }
  if days <= 184 { return :half_year }
  :years(days.ceil_div(days_per_year))
}

pub fn Term.percent(self) -> Int {
  match self {
    :month => 0
    :quarter => 25
    :half_year => 50
    :years(years) => 80 + (years - 1) * percent_per_further_year
  }
}

pub fn region_count(regions: [Region]) -> Int { Region.all.count(region => regions.has(region)) }

pub data Surcharge { percent: Int, amount: Int }

// Each surcharge is rounded to the nearest dollar, so the lines that are shown add up.
fn surcharge(subtotal: Int, percent: Int) -> Surcharge {
  Surcharge { percent, amount: (subtotal * percent + 50) / 100 }
}

pub data Fee {
  base: Int,
  territory: Surcharge,
  term: Surcharge,
  exclusivity: Surcharge,
  total: Int,
}

// Each surcharge is a share of all the lines above it.
pub fn fee_for(rights: Rights) -> Fee {
  claim result.total
    == result.base + result.territory.amount + result.term.amount + result.exclusivity.amount

  // No line is ever a discount, and the picture is never given away.
  claim result.territory.amount >= 0 and result.term.amount >= 0 and result.exclusivity.amount >= 0
  claim result.total >= base_rate(rights.usage) > 0
  claim (result.exclusivity.amount > 0) == rights.is_exclusive

  base = base_rate(rights.usage)
  territory = surcharge(base, (region_count(rights.territory) - 1) * percent_per_further_region)
  term = surcharge(base + territory.amount, term_of(rights.period.days()).percent())
  subtotal = base + territory.amount + term.amount
  exclusivity =
    surcharge(subtotal, if rights.is_exclusive { exclusivity_percent(rights.use()) } else { 0 })
  Fee { base, territory, term, exclusivity, total: subtotal + exclusivity.amount }
}

// Whether a line is its percentage of those above it, to the nearest dollar. A half rounds up.
spec fn is_share(line: Surcharge, above: Int) -> Bool {
  -50 < line.amount * 100 - above * line.percent <= 50
}

// The surcharges are those in README.md. The figures are repeated so that no slip changes both.
pub proof fn surcharges_follow_the_rate_card(rights: Rights) {
  spec fee = fee_for(rights)
  spec days = rights.period.last - rights.period.first + 1

  claim is_share(fee.territory, fee.base)
    and is_share(fee.term, fee.base + fee.territory.amount)
    and is_share(fee.exclusivity, fee.base + fee.territory.amount + fee.term.amount)

  claim fee.base == base_rate(rights.usage)
  claim fee.territory.percent == 20 * (Region.all.count(it => rights.territory.has(it)) - 1)
  claim fee.term.percent == match days {
    1..=31 => 0
    32..=92 => 25
    93..=184 => 50
    else => 80 + 40 * ((days - 1) / 366)
  }

  claim fee.exclusivity.percent == match (rights.is_exclusive, rights.usage) {
    (false, _) => 0
    (true, :editorial(_)) => 50
    (true, :advertising(_)) => 100
  }
}

pub proof fn moving_keeps_the_fee(rights: Rights, start: Int) {
  claim if rights.period.starting(start) is some(period) {
    fee_for(Rights { ..rights, period }) == fee_for(rights)
  }
}

// A client can never pay less by asking for more regions, more days or an exclusive.
pub proof fn more_never_costs_less(less: Rights, more: Rights) {
  require more.usage == less.usage
  require every region in less.territory { more.territory.has(region) }
  require more.period.days() >= less.period.days()
  require more.is_exclusive or not less.is_exclusive
  claim fee_for(more).total >= fee_for(less).total
}
