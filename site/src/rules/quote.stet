// What the client is told: the lines of the fee, and the terms in plain words.
import ./fee { Fee, Surcharge, Term, region_count, term_of }
import ./rights { Rights, Usage }
import ./samples { picture_title }
import ./wording { dollars, long_date }

pub data Line { label: Text, rate: Text, amount: Int }

pub fn lines(rights: Rights, fee: Fee) -> List<Line> {
  claim result.sum(line => line.amount)
    == fee.base + fee.territory.amount + fee.term.amount + fee.exclusivity.amount
  claim result.map(line => line.amount)
    == [fee.base, fee.territory.amount, fee.term.amount, fee.exclusivity.amount]

  [
    Line { label: wording.usage_label(rights.usage), rate: "base rate", amount: fee.base },
    surcharge_line(region_count(rights.territory).with_noun("region", "regions"), fee.territory),
    surcharge_line(term_label(term_of(rights.period.days())), fee.term),
    surcharge_line(wording.exclusivity_label(rights.is_exclusive), fee.exclusivity),
  ]
}

fn surcharge_line(label: Str, surcharge: Surcharge) -> Line {
  rate = if surcharge.percent == 0 { "included" } else { "+{surcharge.percent}%" }
  Line { label, rate, amount: surcharge.amount }
}

fn term_label(term: Term) -> Text {
  match term {
    :month => "Up to 1 month"
    :quarter => "Up to 3 months"
    :half_year => "Up to 6 months"
    :years(years) => "Up to {years.with_noun("year", "years")}"
  }
}

pub fn terms(rights: Rights, total: Int) -> List<Text> {
  (first, last) = (long_date(rights.period.first), long_date(rights.period.last))
  [
    "You may use “{picture_title}” {purpose(rights.usage)}.",
    "The license covers {wording.territory_in_prose(rights.territory)}.",
    "It runs for {wording.day_count(rights.period)}, from {first} through {last}.",
    exclusivity_term(rights),
    "The fee is {dollars(total)}, and the photographer keeps the copyright.",
  ]
}

fn purpose(usage: Usage) -> Text {
  match usage {
    :editorial(print_run) => "editorially, in a print run of {print_run.label.lower_ascii()}"
    :advertising(:online) => "to advertise on the web and social media"
    :advertising(:press) => "to advertise in newspapers and magazines"
    :advertising(:packaging) => "to advertise on packaging and displays"
    :advertising(:outdoor) => "to advertise on billboards and transit"
  }
}

fn exclusivity_term(rights: Rights) -> Text {
  if not rights.is_exclusive {
    return "It isn't exclusive, so others may use the picture too."
  }

  "It's exclusive, so nobody else gets {rights.use().name} use in that territory on those days."
}

// The whole quote, to paste into an email.
pub fn as_text(rights: Rights, fee: Fee) -> Text {
  items = lines(rights, fee).map(line => "{line.label} ({line.rate}): {dollars(line.amount)}")
  """
    License quote for “{picture_title}”

    {items.join("\n")}
    Total: {dollars(fee.total)}

    {terms(rights, fee.total).join("\n")}
    """
}
