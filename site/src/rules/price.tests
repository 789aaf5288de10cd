test "an agreed fee is whole dollars, with or without a sign and commas" (amount: AgreedFee) {
  for figure in ["{amount}", amount.with_commas()] {
    expect read_entry(figure) == :agreed(amount) and read_entry(" ${figure} ") == :agreed(amount)
  }
}

expect read_entry("0") == :agreed(0) and read_entry("$9,999,999") == :agreed(9_999_999)
expect read_entry("") == :blank and read_entry("  ") == :blank

test "nothing else is taken for a fee" {
  mistakes: List<Text> = [
    "12.50", "12.00", "-5", "+5", "$-5", "abc", "1e3", "10000000", "10,000,000", "9".repeat(30),
    "$", "$$5", "5$", "4 000", ",", ",400", "400,", "40,00", "0,500", "1234,567", "4,,000", "٤",
  ]
  for typed in mistakes { expect read_entry(typed) == :invalid }
}
