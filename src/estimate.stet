// The sign and the digits of a value that has only plain numbers and square roots of positive ones.
// Bounds on it are tightened until they settle the question. They never would for a value that's
// just on the line, so that's tested exactly.
import big { Integer, Nat }
import ./fraction { DividesByZero, Fraction }
import ./notation { Alphabet }
import ./polynomial { Letter, Polynomial }
import ./rounding { Digits }

// Enough for fifty digits, unless something cancels.
const first_bits = 256

// A number's sign, and bounds on its size in units of 2^-bits.
data Bounds { sign: Int, low: Nat, high: Nat }

// Returns -1, 0 or 1.
pub fn sign(value: Fraction, alphabet: Alphabet) -> Int {
  sign_of_sum(value.numerator, alphabet) * sign_of_sum(value.denominator, alphabet)
}

fn sign_of_sum(value: Polynomial, alphabet: Alphabet) -> Int {
  var bits = first_bits
  loop {
    if bounds(value, alphabet, bits) is some(found) { return found.sign }
    if bits == first_bits and is_zero(value, alphabet) { return 0 }
    bits *= 2
  }
}

fn is_zero(value: Polynomial, alphabet: Alphabet) -> Bool {
  alphabet.reduced(Fraction.of(value)).is_zero() catch DividesByZero {} {
    panic("every radicand has a value")
  }
}

// Returns the value as it's printed, correctly rounded.
pub fn figure(value: Fraction, alphabet: Alphabet, digits: Digits) -> Text {
  match sign(value, alphabet) {
    0 => "0"
    1 => positive_figure(value, alphabet, digits)
    else => "-{positive_figure(value.negated(), alphabet, digits)}"
  }
}

fn positive_figure(value: Fraction, alphabet: Alphabet, digits: Digits) -> Text {
  var bits = first_bits
  loop {
    if bounds(value.numerator, alphabet, bits) is some(top)
        and bounds(value.denominator, alphabet, bits) is some(bottom) {
      low = rounding.rounded(top.low, bottom.high, digits)
      high = rounding.rounded(top.high, bottom.low, digits)
      if low.written() == high.written() { return low.written() }

      (above, below) = low.half_above()
      excess = value.numerator.times(polynomial.constant(below.to_integer()))
        .minus(value.denominator.times(polynomial.constant(above.to_integer())))

      if sign_of_sum(excess, alphabet) == 0 {
        return rounding.rounded(above, below, digits).written()
      }
    }

    bits *= 2
  }
}

// Returns none if this many bits don't tell the value from zero, so `low` is never zero.
fn bounds(value: Polynomial, alphabet: Alphabet, bits: Int) -> Bounds? {
  var roots = Map<Letter, Bounds>()
  for root in alphabet.letters_behind(value.letters()).keys().sorted() {
    radicand = alphabet.radicand(root) else panic("every name has been given its value")
    top = try bounds_given(radicand.numerator, roots, bits)
    bottom = try bounds_given(radicand.denominator, roots, bits)
    low = root_below(top.low, bottom.high, bits)
    high = root_below(top.high, bottom.low, bits).add(Nat.from_u64(1))
    roots[root] = Bounds { sign: 1, low, high }
  }

  bounds_given(value, roots, bits)
}

// Returns the square root of top/bottom in units of 2^-bits, rounded down.
fn root_below(top: Nat, bottom: Nat, bits: Int) -> Nat {
  square = top.shl(2 * bits).div_rem(bottom)?.quotient else panic("the bottom isn't zero")
  square.sqrt()
}

fn bounds_given(value: Polynomial, roots: Map<Letter, Bounds>, bits: Int) -> Bounds? {
  var low = Integer.from_int(0), high = Integer.from_int(0)
  for term in value.terms {
    var least = term.coefficient.magnitude.shl(bits), most = least
    for power in term.powers {
      root = roots[power.letter]
      least = least.mul(root.low.pow(power.exponent)).shr(bits * power.exponent)
      most = most.mul(root.high.pow(power.exponent)).shr(bits * power.exponent).add(Nat.from_u64(1))
    }

    if term.coefficient.negative {
      low = low.sub(most.to_integer())
      high = high.sub(least.to_integer())
    } else {
      low = low.add(least.to_integer())
      high = high.add(most.to_integer())
    }
  }

  if low.sign() > 0 {
    return Bounds { sign: 1, low: low.magnitude, high: high.magnitude }
  }

  if high.sign() < 0 {
    return Bounds { sign: -1, low: high.magnitude, high: low.magnitude }
  }

  none
}
