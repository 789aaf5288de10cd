// The whole page, in two tabs, against a plain model that's written from the brief and README.md.
// This checks what the proofs can't: that the views feed the rules and show their answers. So it
// imports nothing from rules/.
import random
import test_tabs { BrowserTab, css, open_blank_tab, open_tab, wait }
import ./views/steps { amend, answers_shown, grant_to, remove_license, rows }

with test_tabs

table Purpose | use: Str      | detail: Str              | base: Int | exclusive_percent: Int {
  newsletter  | "Editorial"   | "Up to 10,000 copies"    | 180       | 50
  banner      | "Advertising" | "Web and social media"   | 750       | 100
  billboard   | "Advertising" | "Billboards and transit" | 2600      | 100
}

const places: List<Text> = ["US & Canada", "Asia-Pacific"]

type Reach = both | west | east

// Days are those of March 2027, and today is the 1st. They're few, so that requests often meet.
type Start = Int where 1 <= it <= 5
type Length = Int where 1 <= it <= 3

data Wish { purpose: Purpose, reach: Reach, length: Length, is_shared: Bool }
data Request { wish: Wish, first: Int }
data Held { client: Text, request: Request }

type Reaction = take_later | take_sooner | reload | remove_a_clash
data Round { is_in_second_tab: Bool, wish: Wish, first: Start, reaction: Reaction }

fn Wish.regions(self) -> List<Text> {
  match @reach {
    :both => places
    :west => [places[0]]
    :east => [places[1]]
  }
}

fn Wish.exclusivity(self) -> Text {
  if @is_shared { "Non-exclusive" } else { "Exclusive" }
}

fn Wish.fee(self) -> Int {
  subtotal = if @reach == :both { @purpose.base * 6 / 5 } else { @purpose.base }
  if @is_shared { subtotal } else { subtotal + subtotal * @purpose.exclusive_percent / 100 }
}

fn Request.last(self) -> Int { @first + @wish.length - 1 }

// Each use, region and day that it covers.
fn Request.cells(self) -> List<Text> {
  @wish.regions().flat_map(region => {
    List.filled_by(@wish.length, i => "{@wish.purpose.use} {region} {@first + i}")
  })
}

fn Request.rivals(self, granted: [Held]) -> List<Text> {
  granted
    .filter(held => not (held.request.wish.is_shared and @wish.is_shared))
    .filter(held => held.request.cells().any(cell => @cells().has(cell)))
    .map(held => held.client)
}

fn Request.free_start(self, granted: [Held], from: Int, until: Int) -> Int? {
  for first in from..until {
    if Request { ..self, first }.rivals(granted).is_empty() { return first }
  }

  none
}

fn Request.later(self, granted: [Held]) -> Int? { @free_start(granted, @first, 32) }

fn Request.sooner(self, granted: [Held]) -> Int? { @free_start(granted, 1, @first) }

fn Request.free_last_day(self, granted: [Held]) -> Int? {
  for length in reverse 1..@wish.length {
    shorter = Request { ..self, wish: Wish { ..@wish, length } }
    if shorter.rivals(granted).is_empty() { return shorter.last() }
  }

  none
}

// If the tab has a request already, this changes each answer, which may abandon a branch.
fn answer(tab: BrowserTab, request: Request) {
  wish = request.wish
  reopen(tab, "use")
  tab.click(wish.purpose.use)
  reopen(tab, if wish.purpose == :newsletter { "print run" } else { "placement" })
  tab.click(wish.purpose.detail)
  reopen(tab, "territory")
  for place in places {
    if tab.is_checked(place) != wish.regions().has(place) { tab.click(place) }
  }

  tab.click("Continue")
  reopen(tab, "dates")
  tab.type("First day", "2027-03-{request.first.zero_pad(2)}")
  tab.type("Last day", "2027-03-{request.last().zero_pad(2)}")
  tab.click("Continue")
  reopen(tab, "exclusivity")
  tab.click(wish.exclusivity())
}

fn reopen(tab: BrowserTab, question: Str) {
  if tab.is_visible("Change {question}") { tab.click("Change {question}") }
}

fn in_words(day: Int?) -> List<Text> { [day].filter_map(it => it).map(it => "March {it}, 2027") }

fn expect_shown(tab: BrowserTab, asked: Request?, granted: [Held]) {
  expect tab.texts(css(".client")).sorted() == granted.map(held => held.client)
  request = asked else {
    expect answers_shown(tab).is_empty()
    return
  }

  wish = request.wish
  expect answers_shown(tab) == [
    "{wish.purpose.use}",
    "{wish.purpose.detail}",
    wish.regions().join(", "),
    "Mar {request.first} – Mar {request.last()}, 2027",
    wish.exclusivity(),
  ]

  rivals = request.rivals(granted)
  expect tab.texts(css(".clash-reason strong")) == rivals
  expect tab.texts(css(".clashing strong")).sorted() == rivals
  if rivals.is_empty() {
    expect tab.texts(css(".total")) == ["Fee ${wish.fee().with_commas()}"]
  } else {
    expect tab.count(css(".total")) == 0
    expect tab.texts(css(".free-start")) == in_words(request.later(granted))
    expect tab.texts(css(".sooner strong")) == in_words(request.sooner(granted))
  }
}

// What she does about a refusal.
fn react(tab: BrowserTab, reaction: Reaction, edit request: Request, edit granted: List<Held>) {
  rival = copy request.rivals(granted).first() else return
  match reaction {
    :take_later => {
      request.first = request.later(granted) else panic("March is full")
      tab.click("Quote from that day")
    }
    :take_sooner => {
      request.first = request.sooner(granted) else return
      tab.click("Quote from the sooner day")
    }
    :reload => tab.reload()
    :remove_a_clash => {
      granted.retain(held => held.client != rival)
      remove_license(tab, rival)
    }
  }
}

fn play(rounds: [Round]) {
  open_blank_tab().store(:local, "ledger", `{"licenses":[]}`)
  tabs = [open_tab("/"), open_tab("/")]
  var asked: List<Request?> = [none, none], granted = List<Held>()
  for number, round in rounds {
    at = if round.is_in_second_tab { 1 } else { 0 }
    var request = Request { wish: round.wish, first: round.first }
    answer(tabs[at], request)
    expect_shown(tabs[at], request, granted)
    react(tabs[at], round.reaction, edit request, edit granted)
    expect_shown(tabs[at], request, granted)

    asked[at] = request
    if request.rivals(granted).is_empty() and round.reaction != :reload {
      grant_to(tabs[at], "Client {number}")
      granted.push(Held { client: "Client {number}", request })
      asked[at] = none
    }

    for i, tab in tabs { expect_shown(tab, asked[i], granted) }
  }
}

fn any_wish(edit dice: random.Rng) -> Wish {
  Wish {
    purpose: Purpose.all[dice.below(Purpose.all.size)],
    reach: Reach.all[dice.below(Reach.all.size)],
    length: 2 + dice.below(2),
    is_shared: dice.below(2) == 0,
  }
}

// A round takes about a second, so a few long sessions stand in for hundreds of generated ones.
test "two tabs agree with a plain model" {
  set_time_limit(120s)
  var dice = random.new(each(1, 2, 3, 4))
  play(List.filled_by(10, _ => Round {
    is_in_second_tab: dice.below(2) == 0,
    wish: any_wish(edit dice),
    first: 1 + dice.below(5),
    reaction: Reaction.all[dice.below(Reaction.all.size)],
  }))
}

test "they agree on each reaction to a refusal that comes after a change of branch" {
  set_time_limit(120s)
  wish = Wish { purpose: :billboard, reach: :both, length: 2, is_shared: false }
  round = Round { is_in_second_tab: true, wish, first: 4, reaction: :reload }
  play([
    round,
    Round { ..round, is_in_second_tab: false, reaction: :take_later },
    Round { ..round, wish: Wish { ..wish, purpose: :newsletter } },
    Round { ..round, first: 5, reaction: each(Reaction.all) },
  ])
}

// Amendments, from the words of README.md. Each client has one license, and `fees` are those
// agreed.
data Books { granted: List<Held> = [], fees: List<Int> = [] }

type Ending = cancel | save | undo
data Haggle { license: Int, request: Request, agreed: Int?, ending: Ending }

fn money(amount: Int) -> Text { "${amount.with_commas()}" }

fn Books.row(self, i: Int) -> Text {
  (client, request) = (@granted[i].client, @granted[i].request)
  "{client} {request.wish.purpose.use} {request.wish.regions().join(", ")}"
    + " Mar {request.first}, 2027 Mar {request.last()}, 2027"
    + " {request.wish.exclusivity()} {money(@fees[i])}"
}

fn expect_listed(tab: BrowserTab, books: Books) {
  expect rows(tab).sorted() == List.filled_by(books.granted.size, i => books.row(i)).sorted()
}

fn expect_priced(tab: BrowserTab, fee: Int, on_record: Int) {
  figures = tab.texts(css(".fee-line:not(.balance) dd"))
  expect fee == figures.sum(figure => {
    figure.replace("$", "").replace(",", "").replace("−", "-").to_int() else panic("not a sum")
  })

  var due = "Nothing more to pay"
  if fee > on_record { due = "To pay {money(fee - on_record)}" }
  if fee < on_record { due = "To refund {money(on_record - fee)}" }
  expect tab.texts(css(".total, .balance"))
    == ["Fee {money(fee)}", "Already agreed {money(on_record)}", due]
}

fn haggle(tab: BrowserTab, round: Haggle, edit books: Books) {
  (held, request) = (copy books.granted[round.license], round.request)
  others = books.granted.filter(other => other != held)
  amend(tab, held.client)
  answer(tab, request)

  rivals = request.rivals(others)
  expect tab.texts(css(".clash-reason strong")) == rivals
  expect tab.texts(css(".clashing strong")).sorted() == rivals
  if not rivals.is_empty() {
    expect tab.texts(css(".free-start")) == in_words(request.later(others))
    expect tab.texts(css(".sooner strong")) == in_words(request.sooner(others))
    expect tab.texts(css(".free-end")) == in_words(request.free_last_day(others))
    return
  }

  on_record = books.fees[round.license]
  fee = round.agreed else max(0, request.wish.fee() + on_record - held.request.wish.fee())
  if round.agreed is some(agreed) { tab.type("Agreed fee", "{agreed}") }
  expect_priced(tab, fee, on_record)

  tab.click(if round.ending == :cancel { "Cancel the amendment" } else { "Save the amendment" })
  if round.ending == :undo { tab.click("Undo") }
  if round.ending == :save {
    wait(15s)  // Its Undo goes, so that a later one is the only one.
    books.granted[round.license].request = request
    books.fees[round.license] = fee
  }
}

test "amendments in two tabs agree with a plain model" {
  set_time_limit(120s)
  open_blank_tab().store(:local, "ledger", `{"licenses":[]}`)
  tabs = [open_tab("/"), open_tab("/")]
  var dice = random.new(each(1, 2, 3)), books = Books {}
  wish = Wish { purpose: :billboard, reach: :both, length: 2, is_shared: false }
  for first in [2, 5, 8] {
    held = Held { client: "Client {first}", request: Request { wish, first } }
    answer(tabs[0], held.request)
    grant_to(tabs[0], held.client)
    books.granted.push(held)
    books.fees.push(wish.fee())
  }

  for _ in 0..14 {
    round = Haggle {
      license: dice.below(3),
      request: Request { wish: any_wish(edit dice), first: 1 + dice.below(8) },
      agreed: if dice.below(3) == 0 { dice.below(3) * 500 } else { none },
      ending: if dice.below(2) == 0 { :save } else { Ending.all[dice.below(Ending.all.size)] },
    }

    haggle(tabs[dice.below(2)], round, edit books)
    for tab in tabs { expect_listed(tab, books) }
  }
}

// Renewals, from the words of README.md. No license here is a month long, so each renews by days.
type Answer = renewed | undone | already_renewed | clashes | already_held

fn renew(tab: BrowserTab, license: Int, is_undone: Bool, edit books: Books) -> Answer {
  held = copy books.granted[license]
  again = Held { ..held, request: Request { ..held.request, first: held.request.last() + 1 } }
  position = rows(tab).find(books.row(license)) else panic("it isn't listed")
  tab.click(css("tbody tr:nth-child({position + 1}) .client"))
  tab.click("Renew")
  [message] = tab.texts(css(".toast")) else panic("there should be one message")

  if books.granted.has(again) {
    expect message.contains("is already renewed")
    return :already_renewed
  }

  rivals = again.request.rivals(books.granted)
  if not rivals.is_empty() {
    (_, some(named)) = message.cut_text("clashes with") else panic("no clash is named")
    expect rivals.all(rival => named.contains(rival))
    return :clashes
  }

  owned = books.granted.filter(other => {
    other.client == held.client
      and other.request.wish.purpose == held.request.wish.purpose
      and other.request.cells().any(cell => again.request.cells().has(cell))
  })

  if not owned.is_empty() {
    (_, some(named)) = message.cut_text("already hold") else panic("nothing held is named")
    expect named.split_text("2027").list().size == owned.size + 1
    expect owned.all(it => named.contains("Mar {it.request.first} – Mar {it.request.last()}, 2027"))
    return :already_held
  }

  if is_undone {
    tab.click("Undo")
    return :undone
  }

  books.granted.push(again)
  books.fees.push(books.fees[license])
  :renewed
}

test "renewals in two tabs agree with a plain model" {
  set_time_limit(120s)
  open_blank_tab().store(:local, "ledger", `{"licenses":[]}`)
  tabs = [open_tab("/"), open_tab("/")]
  var dice = random.new(each(1, 2)), books = Books {}, answers = Set<Answer>()
  for (client, first) in [(1, 1), (4, 4), (9, 9), (4, 5)] {
    wish = Wish { purpose: :billboard, reach: :both, length: 2, is_shared: client == 4 }
    held = Held { client: "Client {client}", request: Request { wish, first } }
    answer(tabs[0], held.request)
    tabs[0].type("Agreed fee", "{first * 100}")
    grant_to(tabs[0], held.client)
    books.granted.push(held)
    books.fees.push(first * 100)
  }

  for _ in 0..20 {
    wait(15s)  // Earlier messages go.
    license = dice.below(books.granted.size)
    _ = answers.add(renew(tabs[dice.below(2)], license, dice.below(3) == 0, edit books))
    for tab in tabs { expect_listed(tab, books) }
  }

  expect answers.size == Answer.all.size
}
