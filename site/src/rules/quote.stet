// What the client is told: the lines of the fee, and the terms in plain words.
import ./fee { Surcharge, Term, region_count, term_of }
import ./ledger { License }
import ./price { Price }
import ./rights { Rights, Usage }
import ./samples { picture_title }
import ./wording { dollars, long_date }

pub data Line { label: Text, rate: Text, amount: Int, is_signed: Bool = false }

pub fn Line.figure(self) -> Text {
  if @is_signed { wording.signed_dollars(@amount) } else { dollars(@amount) }
}

pub fn lines(rights: Rights, price: Price) -> List<Line> {
  spec rates = price.rates
  spec usual = [rates.base, rates.territory.amount, rates.term.amount, rates.exclusivity.amount]
  spec adjustment = price.total - rates.total
  claim result.sum(line => line.amount) == usual.sum() + adjustment
  claim if adjustment == 0 {
    result.map(line => line.amount) == usual
  } else {
    result.map(line => line.amount) == usual + [adjustment]
  }

  fee = price.rates
  var items: List<Line> = [
    Line { label: wording.usage_label(rights.usage), rate: "base rate", amount: fee.base },
    surcharge_line(region_count(rights.territory).with_noun("region", "regions"), fee.territory),
    surcharge_line(term_label(term_of(rights.period.days())), fee.term),
    surcharge_line(wording.exclusivity_label(rights.is_exclusive), fee.exclusivity),
  ]
  if price.adjustment() != 0 { items.push(adjustment_line(price)) }
  items
}

fn adjustment_line(price: Price) -> Line {
  rate = if price.is_agreed { "as agreed" } else { "carried over" }
  Line { label: "Adjustment", rate, amount: price.adjustment(), is_signed: true }
}

fn surcharge_line(label: Str, surcharge: Surcharge) -> Line {
  rate = if surcharge.percent == 0 { "included" } else { "+{surcharge.percent}%" }
  Line { label, rate, amount: surcharge.amount }
}

fn term_label(term: Term) -> Text {
  match term {
    :month => "Up to 1 month"
    :quarter => "Up to 3 months"
    :half_year => "Up to 6 months"
    :years(years) => "Up to {years.with_noun("year", "years")}"
  }
}

pub data BalanceLine { key label: Text, amount: Int? }

// What comes under an amendment's fee.
pub fn balance(price: Price) -> List<BalanceLine> {
  on_record = price.on_record else return []
  [BalanceLine { label: "Already agreed", amount: on_record }, amount_due(price.total - on_record)]
}

fn amount_due(change: Int) -> BalanceLine {
  if change > 0 { return BalanceLine { label: "To pay", amount: change } }
  if change < 0 { return BalanceLine { label: "To refund", amount: -change } }
  BalanceLine { label: "Nothing more to pay", amount: none }
}

fn BalanceLine.as_text(self) -> Text {
  if @amount is some(amount) { "{@label}: {dollars(amount)}" } else { @label }
}

pub fn terms(rights: Rights, total: Int) -> List<Text> {
  (first, last) = (long_date(rights.period.first), long_date(rights.period.last))
  [
    "You may use “{picture_title}” {purpose(rights.usage)}.",
    "The license covers {wording.territory_in_prose(rights.territory)}.",
    "It runs for {wording.day_count(rights.period)}, from {first} through {last}.",
    exclusivity_term(rights),
    "The fee is {dollars(total)}, and the photographer keeps the copyright.",
  ]
}

fn purpose(usage: Usage) -> Text {
  match usage {
    :editorial(print_run) => "editorially, in a print run of {print_run.label.lower_ascii()}"
    :advertising(:online) => "to advertise on the web and social media"
    :advertising(:press) => "to advertise in newspapers and magazines"
    :advertising(:packaging) => "to advertise on packaging and displays"
    :advertising(:outdoor) => "to advertise on billboards and transit"
  }
}

fn exclusivity_term(rights: Rights) -> Text {
  if not rights.is_exclusive {
    return "It isn't exclusive, so others may use the picture too."
  }

  "It's exclusive, so nobody else gets {rights.use().name} use in that territory on those days."
}

// The whole quote, to paste into an email.
pub fn as_text(rights: Rights, price: Price, original: License?) -> Text {
  items = lines(rights, price).map(line => "{line.label} ({line.rate}): {line.figure()}")
  sums = ["Total: {dollars(price.total)}"] + balance(price).map(line => line.as_text())
  title = original.map(it => "Amendment to the license held by {it.client}") else "License quote"
  """
    {title} for “{picture_title}”

    {items.join("\n")}
    {sums.join("\n")}

    {terms(rights, price.total).join("\n")}
    """
}
