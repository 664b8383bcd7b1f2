// A number of over a million digits is a slip, and working one out could take for ever.
import big { Nat }
import ./fraction { Fraction }
import ./polynomial { Polynomial }

pub const most_digits = 1_000_000

// The first number that's too large, ten to the power `most_digits`, has this many bits.
const bits_at_limit = 3_321_929

pub data NumberTooLarge {}

// Returns the value, or fails if a number in it is too large.
pub fn checked(take value: Fraction) -> Fraction {
  for part in [value.numerator, value.denominator] {
    if part.terms.any(term => is_too_large(term.coefficient.magnitude)) { fail NumberTooLarge {} }
  }

  value
}

fn is_too_large(number: Nat) -> Bool {
  number.bit_length() >= bits_at_limit and number.compare(Nat.from_u64(10).pow(most_digits)) >= 0
}

// The margin leaves a close call to be worked out exactly.
const margin_bits = 64

// Raises a value to a power, but fails without doing so if that's well over the limit.
pub fn power(base: Fraction, exponent: Int) -> Fraction {
  if bits_in_power(base, exponent) > F64(bits_at_limit + margin_bits) { fail NumberTooLarge {} }
  base.power(exponent)
}

// Returns a bound on the size of the numbers in a power.
pub fn bits_in_power(base: Fraction, exponent: Int) -> F64 {
  max(bits_in_total(base.numerator), bits_in_total(base.denominator)) * F64(exponent)
}

// Returns the logarithm of the sum of the coefficients' sizes, which a power multiplies.
fn bits_in_total(value: Polynomial) -> F64 {
  var total = Nat.zero()
  for term in value.terms { total = total.add(term.coefficient.magnitude) }
  dropped = max(total.bit_length() - 64, 0)
  top = total.shr(dropped).to_integer().to_float() else panic("it has at most 64 bits")
  top.log2() + F64(dropped)
}
