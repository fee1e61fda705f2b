import ./bands { Chance, Proportion }
import ./limit { LimitInReadings }

test "a chance is printed in full, with no trailing zeros" (chance: Chance) {
  text = in_full(chance)
  expect Proportion.read(text) == chance
  expect text is "0" | "1" or (text.starts_with("0.") and not text.ends_with("0"))
}

fn check_reads_as_its_value(numeral: Numeral) {
  written = as_fraction(Amount.read(numeral.text.replace(",", "")) else panic("it's a number"))
  expect not written.is_less_than(numeral.value) and not numeral.value.is_less_than(written)
}

test "a numeral's value is just what its text says" (
  amount: LimitInReadings,
  numerator: u32,
  denominator: u32,
) {
  check_reads_as_its_value(Numeral.exact(amount))
  if denominator > 0 {
    check_reads_as_its_value(Numeral.rounded(Fraction(numerator, denominator)))
  }
}
