// How a plan's and a log's numbers are printed.
import ./fraction { Fraction }
import ./limit { Amount, as_fraction }

// Returns all of the number's digits but the zeros at its end, as a plan or a log could have it.
pub fn in_full<D: Decimal>(number: D) -> Text { number.text().without_trailing_zeros() }

// A number's text, and the value that a reader would take from that text.
pub type Numeral { pub readonly text: Text, pub readonly value: Fraction }

pub fn Numeral.exact(amount: Amount) -> Numeral {
  Numeral { text: in_full(amount).with_commas(), value: as_fraction(amount) }
}

pub fn Numeral.rounded(number: Fraction) -> Numeral {
  Numeral { text: number.rounded_text(), value: number.rounded() }
}
