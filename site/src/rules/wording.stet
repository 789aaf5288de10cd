// How dates, sums and rights are put into words.
import time { Date }
import ./fee { region_count }
import ./period { Day, Period }
import ./rights { Region, Usage }

pub fn dollars(amount: Int) -> Text { "${amount.with_commas()}" }

pub fn signed_dollars(amount: Int) -> Text {
  if amount < 0 { "−{dollars(-amount)}" } else { "+{dollars(amount)}" }
}

pub fn day_count(period: Period) -> Text { period.days().with_noun("day", "days") }

pub fn short_month(date: Date) -> Text { time.month_names[date.month - 1].first_bytes(3) }

pub fn long_date(day: Day) -> Text {
  date = Date.from_day_number(day)
  "{time.month_names[date.month - 1]} {date.day}, {date.year}"
}

pub fn short_date(day: Day) -> Text {
  date = Date.from_day_number(day)
  "{short_month(date)} {date.day}, {date.year}"
}

pub fn date_range(period: Period) -> Text {
  (first, last) = (Date.from_day_number(period.first), Date.from_day_number(period.last))
  if first == last { return short_date(period.first) }
  if first.year == last.year {
    return "{short_month(first)} {first.day} – {short_date(period.last)}"
  }

  "{short_date(period.first)} – {short_date(period.last)}"
}

// Joins names as a sentence does, as in "A, B and C".
pub fn listed(names: [Text]) -> Text {
  if names.size < 2 { return names.join("") }
  "{names[..names.size - 1].join(", ")} and {names[names.size - 1]}"
}

pub fn is_worldwide(regions: [Region]) -> Bool { region_count(regions) == Region.all.size }

pub fn territory_label(regions: [Region]) -> Text {
  if is_worldwide(regions) { return "Worldwide" }
  Region.all.filter(region => regions.has(region)).map(region => region.label).join(", ")
}

pub fn territory_in_prose(regions: [Region]) -> Text {
  if is_worldwide(regions) { return "every region of the world" }
  listed(Region.all.filter(region => regions.has(region)).map(region => "{region.in_prose}"))
}

pub fn usage_label(usage: Usage) -> Text {
  match usage {
    :editorial(print_run) => print_run.label
    :advertising(placement) => placement.label
  }
}

pub fn exclusivity_label(is_exclusive: Bool) -> Text {
  if is_exclusive { "Exclusive" } else { "Non-exclusive" }
}
