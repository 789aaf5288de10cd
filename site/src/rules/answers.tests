import ./examples { date, dates, exclusive }

test "each use leads to its own question, and both lead on to territory" {
  expect Answers {}.next_question() == :use
  expect Answers { use: :editorial, placement: :outdoor }.next_question() == :print_run
  expect Answers { use: :advertising, print_run: :large }.next_question() == :placement
  expect Answers { use: :editorial, print_run: :large }.next_question() == :territory
  expect Answers { use: :advertising, placement: :outdoor }.next_question() == :territory
}

test "a request is made of the answers on the current branch" {
  var answers = Answers {
    use: :editorial,
    print_run: :large,
    placement: :outdoor,
    regions: [:asia],
  }

  answers.set_period(dates("2027-06-01", "2027-06-30"))
  expect answers.request() is none
  answers.is_exclusive = true
  expect answers.request()
    == exclusive("2027-06-01", "2027-06-30", territory: [:asia], usage: :editorial(:large))
}

fn dated(first: Str, last: Str) -> Answers {
  Answers { first_day: date(first), last_day: date(last) }
}

test "dates have to be whole and in order" {
  expect Answers { first_day: date("2027-06-01") }.date_problem() == :missing
  expect dated("0202-06-01", "2027-06-01").date_problem() == :short_year
  expect dated("2027-06-02", "2027-06-01").date_problem() == :backwards
  expect dated("2027-06-01", "2027-06-01").date_problem() is none
}
