// What the client pays, which is what the rates say unless another fee was agreed.
import unicode
import ./fee { Fee }

pub type AgreedFee = Int where 0 <= it <= 9_999_999

// What she has typed as the agreed fee.
pub type Entry = blank | agreed(AgreedFee) | invalid

pub fn read_entry(typed: Str) -> Entry {
  text = unicode.trim(typed)
  if text.is_empty() { return :blank }

  figure = text.strip_prefix("$") else text
  amount = figure.replace(",", "").parse_digits(10) else return :invalid

  // A comma anywhere else may be meant as a decimal point, as in "40,00".
  if figure.has(',') and figure != amount.with_commas() { return :invalid }
  agreed = AgreedFee.of(amount) else return :invalid
  :agreed(agreed)
}

// `total` is the fee for the terms and the record.
pub data Price { rates: Fee, total: Int }

pub fn price_for(rates: Fee, entry: Entry) -> Price {
  total = if entry is :agreed(agreed) { agreed } else { rates.total }
  Price { rates, total }
}

pub fn Price.adjustment(self) -> Int { @total - @rates.total }
