import ./examples { license, non_exclusive }

// The rates price a year of this at $1,350, and a month at $750.
fn amendment_at(fee: Int) -> Draft {
  amendment_to(License { ..license("Pier", non_exclusive("2027-01-01", "2027-12-31")), fee })
}

fn Draft.for_a_month(self) -> Draft {
  @with_answers(answers_for(non_exclusive("2027-01-01", "2027-01-31")))
}

test "an amendment that's left alone makes the same license" (fee: u32) {
  expect amendment_at(fee).license("unused") == amendment_at(fee).original
}

test "a discount or a premium carries over in dollars, and stops at $0" {
  fees = [0, 599, 600, 601, 1350, 20_000_000].map(fee => {
    amendment_at(fee).for_a_month().license("")?.fee else panic("it can't be saved")
  })

  expect fees == [0, 0, 0, 1, 750, 19_999_400]
}

test "an agreed fee overrides what would carry over" {
  expect Draft { ..amendment_at(1000).for_a_month(), agreed_fee: "750" }.license("")?.fee == 750
}

test "the copied quote says that it's an amendment, and what's left to settle" {
  draft = amendment_at(1000).for_a_month()
  rights = draft.answers.request() else panic("it's unfinished")
  text = quote.as_text(rights, draft.price(fee_for(rights)), draft.original)
  expect text.lines()[..11] == [
    "Amendment to the license held by Pier for “Murmuration”",
    "",
    "Web and social media (base rate): $750",
    "1 region (included): $0",
    "Up to 1 month (included): $0",
    "Non-exclusive (included): $0",
    "Adjustment (carried over): −$350",
    "Total: $400",
    "Already agreed: $1,000",
    "To refund: $600",
    "",
  ]
}
