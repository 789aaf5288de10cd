// What the client pays, which is what the rates say unless another fee was agreed.
import unicode
import ./fee { Fee, fee_for }
import ./ledger { License }

pub type AgreedFee = Int where 0 <= it <= 9_999_999

// What she has typed as the agreed fee.
pub type Entry = blank | agreed(AgreedFee) | invalid

pub fn read_entry(typed: Str) -> Entry {
  text = unicode.trim(typed)
  if text.is_empty() { return :blank }

  figure = text.strip_prefix("$") else text
  amount = figure.replace(",", "").parse_digits(10) else return :invalid

  // A comma anywhere else may be meant as a decimal point, as in "40,00".
  if figure.has(',') and figure != amount.with_commas() { return :invalid }
  agreed = AgreedFee.of(amount) else return :invalid
  :agreed(agreed)
}

// `total` is the fee for the terms and the record. Only an amendment has a fee `on_record`.
pub data Price { rates: Fee, total: Int, is_agreed: Bool, on_record: Int? }

pub fn price_for(rates: Fee, entry: Entry, original: License?) -> Price {
  claim result.rates == rates and result.on_record == original?.fee
  claim if entry is :agreed(agreed) {
    result.total == agreed
  } else if original is some(license) {
    // The fee moves by as much as the rates' price does, and stops at $0.
    result.total == max(0, license.fee + (rates.total - fee_for(license.rights).total))
  } else {
    result.total == rates.total
  }

  total = match (entry, original.map(it => it.fee - fee_for(it.rights).total)) {
    (:agreed(agreed), _) => Int(agreed)
    (_, some(carried_over)) => max(0, rates.total + carried_over)
    (_, none) => rates.total
  }

  Price { rates, total, is_agreed: entry is :agreed(_), on_record: original?.fee }
}

pub fn Price.adjustment(self) -> Int { @total - @rates.total }
