// All that she has entered toward a license, and the license that it makes.
import json { Json }
import unicode
import ./answers { Answers, answers_for }
import ./fee { Fee, fee_for }
import ./ledger { License }
import ./period { Askable }
import ./price { Entry, Price, price_for, read_entry }
import ./quote
import ./rights { Region, Rights }

// The client's name and the agreed fee are as she typed them. In an amendment, `original` is the
// license as it stood when she began, and `amended` always names the one that takes its place.
pub data Draft {
  answers: Answers = Answers {},
  client: Text = "",
  agreed_fee: Text = "",
  original: License? = none,
}

pub Draft is Json

pub fn amendment_to(license: License) -> Draft {
  Draft { answers: answers_for(license.rights), client: license.client, original: license }
}

// A fee that was agreed for one request never goes with another.
pub fn Draft.with_answers(self, answers: Answers) -> Draft {
  claim result == Draft { ..self, answers, agreed_fee: result.agreed_fee }
  claim result.agreed_fee == "" or answers.request() == @answers.request()
  claim if answers == @answers { result == self }

  if answers == @answers { self } else { Draft { ..self, answers, agreed_fee: "" } }
}

// The dates that she has already change nothing, and any others empty the agreed fee.
pub fn Draft.with_period(self, period: Askable) -> Draft {
  claim result.answers.period() == period
  claim if @answers.period() == period { result == self }
  claim if @answers.period() is some(before) and before != period { result.agreed_fee == "" }

  var answers = copy @answers
  answers.set_period(period)
  @with_answers(answers)
}

pub fn Draft.original_id(self) -> Str? { @original?.id }

pub fn Draft.entry(self) -> Entry { read_entry(@agreed_fee) }

pub fn Draft.price(self, rates: Fee) -> Price { price_for(rates, @entry(), @original) }

// This is none while the request is unfinished, the name is blank or the agreed fee is invalid. An
// amended license keeps its id.
pub fn Draft.license(self, new_id: Str) -> License? {
  claim (result is none)
    == (@answers.request() is none or unicode.trim(@client).is_empty() or @entry() == :invalid)
  claim if result is some(license) { license.rights == @answers.request() and license.fee >= 0 }
  claim if result is some(license) and @entry() is :agreed(agreed) { license.fee == agreed }
  claim if result is some(license) and @original is some(original) { license.id == original.id }

  rights = try @answers.request()
  client = unicode.trim(@client)
  if client.is_empty() or @entry() == :invalid { return none }
  License { id: @original?.id else new_id, client, rights, fee: @price(fee_for(rights)).total }
}

pub proof fn lines_add_up_to_the_saved_fee(draft: Draft, new_id: Str) {
  claim if draft.license(new_id) is some(license) {
    quote.lines(license.rights, draft.price(fee_for(license.rights))).sum(line => line.amount)
      == license.fee
  }
}

// A client who asks for nothing new keeps the fee that was agreed, in whichever order the regions
// were ticked. Only storage that was edited by hand could hold a negative fee.
pub proof fn same_terms_keep_the_fee(draft: Draft, original: License, amended: License, id: Str) {
  require draft.original == original and draft.license(id) == amended
  require draft.entry() == :blank and original.fee >= 0
  require amended.rights == Rights { ..original.rights, territory: amended.rights.territory }
  require every region: Region {
    amended.rights.territory.has(region) == original.rights.territory.has(region)
  }

  claim amended.fee == original.fee
}
