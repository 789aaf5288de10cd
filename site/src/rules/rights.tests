import ./examples { exclusive, non_exclusive }

test "an overlap is a clash if either side is exclusive" {
  (sole, open) = (exclusive("2027-06-01", "2027-06-30"), non_exclusive("2027-06-10", "2027-06-12"))
  expect sole.clashes_with(open) and open.clashes_with(sole) and sole.clashes_with(sole)
  expect not open.clashes_with(open)
}

test "the last day is still held, and the next one is free" {
  june = exclusive("2027-06-01", "2027-06-30")
  expect june.clashes_with(exclusive("2027-06-30", "2027-07-31"))
  expect not june.clashes_with(exclusive("2027-07-01", "2027-07-31"))
}

test "one region in common is enough" {
  held = exclusive("2027-06-01", "2027-06-30", territory: [:europe, :asia])
  expect held.clashes_with(Rights { ..held, territory: [:africa, :asia] })
  expect not held.clashes_with(Rights { ..held, territory: [:africa, :british_isles] })
}

test "another placement is the same use, but editorial is not" {
  held = exclusive("2027-06-01", "2027-06-30", usage: :advertising(:outdoor))
  expect held.clashes_with(Rights { ..held, usage: :advertising(:online) })
  expect not held.clashes_with(Rights { ..held, usage: :editorial(:small) })
}
