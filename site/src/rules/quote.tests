import ./rights { Placement }

test "the terms name the placement that was priced" (placement: Placement) {
  expect purpose(:advertising(placement)).ends_with(placement.label.lower_ascii())
}

test "each band of length has its name" {
  expect [31, 92, 184, 366, 367].map(days => term_label(term_of(days)))
    == ["Up to 1 month", "Up to 3 months", "Up to 6 months", "Up to 1 year", "Up to 2 years"]
}
