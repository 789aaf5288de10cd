import random
import ./examples { dates, exclusive, ledger_of, license, non_exclusive }

test "a renewal is added with the same client, terms and fee" {
  var ledger = ledger_of([exclusive("2027-06-01", "2027-06-30")])
  june = copy ledger.licenses[0]
  july = License { id: "new", client: "0", rights: exclusive("2027-07-01", "2027-07-31"), fee: 100 }
  expect add_renewal(edit ledger, "0", "new") == july
  expect ledger.licenses == [june, july]
}

// Gives the reason, or none if the license was renewed.
fn refusal(ledger: Ledger, id: Str) -> NotRenewed? {
  var next = copy ledger
  _ = add_renewal(edit next, id, "new") catch reason {
    expect next == ledger
    return reason
  }

  none
}

test "a license that has gone, or would run off the calendar, isn't renewed" {
  expect refusal(Ledger(), "0") == :missing
  expect refusal(ledger_of([exclusive("9999-12-01", "9999-12-20")]), "0") == :too_late
}

test "a renewal that would clash names each license in its way" {
  ledger = ledger_of([
    exclusive("2027-06-01", "2027-06-30"),
    non_exclusive("2027-07-31", "2027-08-05"),
    exclusive("2027-07-01", "2027-07-31", territory: [:asia]),
    exclusive("2027-07-01", "2027-07-01"),
  ])
  expect refusal(ledger, "0")
    == :taken(dates("2027-07-01", "2027-07-31"), [ledger.licenses[1], ledger.licenses[3]])
}

test "it's already renewed at any fee, whatever the capitals or the order of the regions" {
  june = license("Café", exclusive("2027-06-01", "2027-06-30", territory: [:europe, :asia]))
  july = license("CAFÉ", exclusive("2027-07-01", "2027-07-31", territory: [:asia, :europe]))
  var ledger = Ledger()
  for next in [june, License { ..july, fee: 7 }] { ledger.grant(next) }
  expect refusal(ledger, "Café") == :already_renewed(july.rights.period)
}

// Renews client 0's June in Europe, beside other licenses.
fn refusal_beside(others: [License]) -> NotRenewed? {
  var ledger = ledger_of([non_exclusive("2027-06-01", "2027-06-30")])
  for other in others { ledger.grant(other) }
  refusal(ledger, "0")
}

fn own(rights: Rights) -> License { License { ..license("0", rights), id: "other" } }

test "another client, use, placement, region or day is another sale" {
  july = non_exclusive("2027-07-01", "2027-07-31")
  others = [
    license("Harbor", july),
    own(Rights { ..july, usage: :editorial(:small) }),
    own(Rights { ..july, usage: :advertising(:outdoor) }),
    own(Rights { ..july, territory: [:asia] }),
    own(non_exclusive("2027-08-01", "2027-08-31")),
  ]
  expect refusal_beside([each(others)]) is none
}

test "a renewal that the client holds in part is refused, and names each such license" {
  july = non_exclusive("2027-07-01", "2027-07-31")
  held = [
    own(Rights { ..july, territory: [:europe, :asia] }),
    own(non_exclusive("2027-07-02", "2027-07-31")),
    own(non_exclusive("2027-07-01", "2027-08-01")),
    own(non_exclusive("2027-07-31", "2027-08-31")),
    own(non_exclusive("2027-06-15", "2027-07-01")),
  ]
  for one in held {
    expect refusal_beside([one]) == :already_held(july.period, [one])
  }

  expect refusal_beside(held + [license("Harbor", july)]) == :already_held(july.period, held)
}

test "an earlier renewal or a clash is given ahead of what the client holds in part" {
  july = non_exclusive("2027-07-01", "2027-07-31")
  part = own(non_exclusive("2027-07-01", "2027-07-10"))
  expect refusal_beside([part, own(july)]) == :already_renewed(july.period)
  rival = license("Harbor", exclusive("2027-07-20", "2027-07-31"))
  expect refusal_beside([part, rival]) == :taken(july.period, [rival])
  same_but_exclusive = own(Rights { ..july, is_exclusive: true })
  expect refusal_beside([same_but_exclusive]) == :taken(july.period, [same_but_exclusive])
}

// A name is made of words, and each letter and each gap can be spelled in four ways.
type Letter = e | acute_e | two_accents | sharp_s | sigma
type Word = List<Letter> where 1 <= it.size <= 3
type Name = List<Word> where 1 <= it.size <= 3

table spellings(letter: Letter) -> List<Text> {
  :e           => ["e", "E", "e", "E"]
  :acute_e     => ["\u{e9}", "\u{c9}", "e\u{301}", "E\u{301}"]
  :two_accents => ["\u{1ec7}", "\u{ca}\u{323}", "e\u{323}\u{302}", "E\u{302}\u{323}"]
  :sharp_s     => ["ß", "ẞ", "ss", "SS"]
  :sigma       => ["σ", "ς", "Σ", "Σ"]
}

const gaps: List<Text> = [" ", "  ", "\u{a0}", "\u{202f} \u{3000}"]

fn spell(name: Name, edit dice: random.Rng) -> Text {
  var text = ""
  for i, word in name {
    if i > 0 { text.add(gaps[dice.below(4)]) }
    for letter in word { text.add(spellings(letter)[dice.below(4)]) }
  }

  text
}

// Renews one client's June while the other holds all of July, and then while they hold a day of it.
fn expect_one_client(one: Str, other: Str, is_one_client: Bool) {
  for last in ["2027-07-31", "2027-07-01"] {
    var ledger = Ledger()
    ledger.grant(license(one, non_exclusive("2027-06-01", "2027-06-30")))
    ledger.grant(license(other, non_exclusive("2027-07-01", last)))
    expect (refusal(ledger, one) is not none) == is_one_client
  }
}

test "names are one client's just if they have the same words" (one: Name, other: Name, seed: u8) {
  var dice = random.new(seed)
  typed = spell(one, edit dice)
  expect_one_client(typed, spell(one, edit dice), true)
  expect_one_client(typed, spell(other, edit dice), one == other)
}

test "a missing accent or space makes another client, and so does a Turkish capital" {
  (one, other) = each(("Café", "Cafe"), ("Pier Coffee", "PierCoffee"), ("Işık", "IŞIK"))
  expect_one_client(one, other, false)
}
