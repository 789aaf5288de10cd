import ./examples { dates, day }

expect dollars(10_920) == "$10,920"
expect long_date(day("2027-09-01")) == "September 1, 2027"
expect day_count(dates("2027-03-01", "2027-03-01")) == "1 day"

test "a range gives each year once" {
  expect date_range(dates("2027-03-01", "2027-03-01")) == "Mar 1, 2027"
  expect date_range(dates("2027-03-01", "2027-12-31")) == "Mar 1 – Dec 31, 2027"
  expect date_range(dates("2027-03-01", "2028-01-31")) == "Mar 1, 2027 – Jan 31, 2028"
}

test "regions are named in one order, however they were ticked" {
  expect territory_label([:asia, :north_america]) == "US & Canada, Asia-Pacific"
  expect territory_label(Region.all) == "Worldwide"
  expect territory_in_prose([:asia, :europe, :british_isles])
    == "the UK & Ireland, mainland Europe and Asia-Pacific"
}
