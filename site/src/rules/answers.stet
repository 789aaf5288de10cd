// The questionnaire: which questions are asked, and the request that their answers make.
import json { Json }
import time { Date }
import ./fee { fee_for }
import ./period { Period, between, start_of_year_1000 }
import ./rights { Placement, PrintRun, Region, Rights, Territory, Usage, Use }

pub table Question | label: Str    | prompt: Str {
  use              | "Use"         | "How will the picture be used?"
  print_run        | "Print run"   | "How large is the print run?"
  placement        | "Placement"   | "Where will the ad appear?"
  territory        | "Territory"   | "Where in the world?"
  dates            | "Dates"       | "For which dates?"
  exclusivity      | "Exclusivity" | "Do they want it to themselves?"
}

// An abandoned branch keeps its answer, which is there again if she goes back to it.
pub data Answers {
  use: Use? = none,
  print_run: PrintRun? = none,
  placement: Placement? = none,
  regions: List<Region> = [],
  first_day: Date? = none,
  last_day: Date? = none,
  is_exclusive: Bool? = none,
}

pub Answers is Json

pub type DateProblem = missing | short_year | backwards

// The questions on the current branch, in the order in which they're asked.
pub fn Answers.questions(self) -> List<Question> {
  match @use {
    none => [:use, :territory, :dates, :exclusivity]
    some(:editorial) => [:use, :print_run, :territory, :dates, :exclusivity]
    some(:advertising) => [:use, :placement, :territory, :dates, :exclusivity]
  }
}

pub fn Answers.has_answered(self, question: Question) -> Bool {
  match question {
    :use => @use is not none
    :print_run => @print_run is not none
    :placement => @placement is not none
    :territory => not @regions.is_empty()
    :dates => @period() is not none
    :exclusivity => @is_exclusive is not none
  }
}

pub fn Answers.next_question(self) -> Question? {
  // There's no dead end: either a question is left, or the request is complete.
  claim (result is none) == (@request() is not none)

  @questions().first_where(question => not @has_answered(question))
}

pub fn Answers.usage(self) -> Usage? {
  match try @use {
    :editorial => Usage.editorial(try @print_run)
    :advertising => Usage.advertising(try @placement)
  }
}

fn has_short_year(day: Date?) -> Bool {
  day is some(date) and date.day_number() < start_of_year_1000
}

pub fn Answers.date_problem(self) -> DateProblem? {
  claim (result == :short_year)
    == (@first_day is some(first) and first.year < 1000
      or @last_day is some(last) and last.year < 1000)

  if has_short_year(@first_day) or has_short_year(@last_day) { return :short_year }
  (some(first), some(last)) = (@first_day, @last_day) else return :missing
  if last < first { :backwards } else { none }
}

pub fn Answers.period(self) -> Period? {
  if @date_problem() is not none { return none }
  between(try @first_day, try @last_day)
}

pub fn Answers.request(self) -> Rights? {
  // What's checked and priced is what she answered.
  claim if result is some(rights) {
    match rights.usage {
      :editorial(print_run) => @use == :editorial and @print_run == print_run
      :advertising(placement) => @use == :advertising and @placement == placement
    }
  }

  claim if result is some(rights) {
    rights.territory == @regions
      and @is_exclusive == rights.is_exclusive
      and @first_day?.day_number() == rights.period.first
      and @last_day?.day_number() == rights.period.last
  }

  // Answers that are complete, with their dates in order, always make a request.
  spec has_usage = if @use == :editorial {
    @print_run is not none
  } else {
    @use == :advertising and @placement is not none
  }

  spec has_dates = (@first_day, @last_day) is (some(first), some(last))
    and start_of_year_1000 <= first.day_number() <= last.day_number()
  claim (result is not none)
    == (has_usage and has_dates and @regions.size > 0 and @is_exclusive is not none)

  Rights {
    usage: try @usage(),
    territory: try Territory.of(@regions),
    period: try @period(),
    is_exclusive: try @is_exclusive,
  }
}

// The request as the chart judges it. Until the last question is answered it's taken to be
// non-exclusive, since whatever clashes with that would clash with an exclusive too.
pub fn Answers.provisional_request(self) -> Rights? {
  Answers { ..self, is_exclusive: @is_exclusive else false }.request()
}

pub fn Answers.set_region(edit self, region: Region, is_chosen: Bool) {
  claim @regions.has(region) == is_chosen
  claim every other: Region {
    other == region or @regions.has(other) == (old @regions).has(other)
  }

  claim identical(self, Answers { ..old self, regions: @regions })

  @regions.retain(other => other != region)
  if is_chosen { @regions.push(region) }
}

pub fn Answers.set_period(edit self, period: Period) {
  claim identical(self, Answers { ..old self, first_day: @first_day, last_day: @last_day })
  claim @first_day?.day_number() == period.first and @last_day?.day_number() == period.last
  claim if period.first >= start_of_year_1000 { @period() == period }

  @first_day = Date.from_day_number(period.first)
  @last_day = Date.from_day_number(period.last)
}

// The answers that ask for just these rights.
pub fn answers_for(rights: Rights) -> Answers {
  claim if rights.period.first >= start_of_year_1000 { result.request() == rights }

  var answers = Answers {
    use: rights.use(),
    regions: rights.territory,
    is_exclusive: rights.is_exclusive,
  }

  answers.set_period(rights.period)
  match rights.usage {
    :editorial(print_run) => answers.print_run = print_run
    :advertising(placement) => answers.placement = placement
  }

  answers
}

// Whatever was answered on the other branch, the request and its fee are the same.
pub proof fn abandoned_answers_never_count(
  answers: Answers,
  print_run: PrintRun?,
  placement: Placement?,
) {
  spec changed = if answers.use == :editorial {
    Answers { ..answers, placement }
  } else {
    Answers { ..answers, print_run }
  }

  claim changed.request() == answers.request()
  claim changed.request().map(fee_for) == answers.request().map(fee_for)
}
