// All that she has entered toward a license, and the license that it makes.
import json { Json }
import unicode
import ./answers { Answers, answers_for }
import ./fee { Fee, fee_for }
import ./ledger { License }
import ./price { Entry, Price, price_for, read_entry }

// The client's name and the agreed fee are as she typed them. In an amendment, `original` is the
// license as it stood when she began.
pub data Draft {
  answers: Answers = Answers {},
  client: Text = "",
  agreed_fee: Text = "",
  original: License? = none,
}

pub Draft is Json

pub fn amendment_to(license: License) -> Draft {
  Draft { answers: answers_for(license.rights), client: license.client, original: license }
}

// A fee that was agreed for one request never goes with another.
pub fn Draft.with_answers(self, answers: Answers) -> Draft {
  claim result == Draft { ..self, answers, agreed_fee: result.agreed_fee }
  claim result.agreed_fee == "" or answers.request() == @answers.request()
  claim if answers == @answers { result == self }

  if answers == @answers { self } else { Draft { ..self, answers, agreed_fee: "" } }
}

pub fn Draft.amended_id(self) -> Str? { @original?.id }

pub fn Draft.entry(self) -> Entry { read_entry(@agreed_fee) }

pub fn Draft.price(self, rates: Fee) -> Price { price_for(rates, @entry(), @original) }

// This is none while the request is unfinished, the name is blank or the agreed fee is invalid. An
// amended license keeps its id.
pub fn Draft.license(self, new_id: Str) -> License? {
  rights = try @answers.request()
  client = unicode.trim(@client)
  if client.is_empty() or @entry() == :invalid { return none }
  License { id: @original?.id else new_id, client, rights, fee: @price(fee_for(rights)).total }
}
