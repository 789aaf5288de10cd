import ./examples { date, exclusive, non_exclusive }
import ./period { months_from }

expect fee_for(non_exclusive("2027-03-01", "2027-03-31")).total == 750

test "each surcharge is a share of the lines above it" {
  fee = fee_for(
    exclusive(
      "2027-03-01",
      "2027-08-31",
      territory: [:europe, :asia, :africa],
      usage: :advertising(:outdoor),
    )
  )
  expect [fee.base, fee.territory.amount, fee.term.amount, fee.exclusivity.amount]
    == [2600, 1040, 1820, 5460]
  expect fee.total == 10_920
}

test "a surcharge is rounded to the nearest dollar" {
  // 80% of 216 is 172.8, and 50% of 389 is 194.5.
  fee = fee_for(
    exclusive("2027-01-01", "2027-12-31", territory: [:europe, :asia], usage: :editorial(:small))
  )
  expect [fee.term.amount, fee.exclusivity.amount, fee.total] == [173, 195, 584]
}

test "each band of length ends on its day" {
  percents = [1, 31, 32, 92, 93, 184, 185, 366, 367, 732, 733].map(days => term_of(days).percent())
  expect percents == [0, 0, 25, 25, 50, 50, 80, 80, 120, 120, 160]
}

test "whole calendar months are charged as that many, whenever they start" {
  bands: List<(Int, Term)> = [
    (1, :month), (3, :quarter), (6, :half_year), (12, :years(1)), (24, :years(2)),
  ]
  for start in date("2027-01-01").through(date("2028-12-31")) {
    for (months, term) in bands {
      expect months_from(start, months).map(period => term_of(period.days())) == term
    }
  }
}
