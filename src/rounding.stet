// Rounds a positive fraction to some significant digits, and writes it as a figure.
import big { Nat }

pub type Digits = Int where 1 <= it <= 50

pub const usual_digits = 6

// A number of units, each of which is ten to the power `scale`.
pub data Rounded { units: Nat, scale: Int }

// Returns top/bottom to this many digits. Rounding up may carry into one more, as 999.5 does.
pub fn rounded(top: Nat, bottom: Nat, digits: Digits) -> Rounded {
  require not top.is_zero(), not bottom.is_zero()

  // The exact value has that many digits before the point, when it's measured in these units.
  claim has_digits(scaled(top, -result.scale), scaled(bottom, result.scale), digits)
  claim is_nearest(result.units.value(), scaled(top, -result.scale), scaled(bottom, result.scale))

  // A bit is worth 0.30103 of a digit, so this guess is close.
  var scale = (top.bit_length() - bottom.bit_length()) * 30_103 / 100_000 - digits + 1
  loop {
    (above, below) = (shifted(top, -scale), shifted(bottom, scale))
    if above.compare(shifted(below, digits - 1)) < 0 {
      scale -= 1
    } else if above.compare(shifted(below, digits)) >= 0 {
      scale += 1
    } else {
      return Rounded { units: nearest(above, below), scale }
    }
  }
}

spec fn scaled(number: Nat, places: Int) -> Int { number.value() * big.power(10, places) }

spec fn has_digits(top: Int, bottom: Int, digits: Int) -> Bool {
  bottom * big.power(10, digits - 1) <= top < bottom * big.power(10, digits)
}

// Says that top/bottom is at most a half below `whole`, and less than a half above it.
spec fn is_nearest(whole: Int, top: Int, bottom: Int) -> Bool {
  (2 * whole - 1) * bottom <= 2 * top < (2 * whole + 1) * bottom
}

// Multiplies by a power of ten, if `places` is positive.
fn shifted(number: Nat, places: Int) -> Nat {
  claim result.value() == scaled(number, places)

  if places <= 0 { copy number } else { number.mul(Nat.from_u64(10).pow(places)) }
}

fn nearest(top: Nat, bottom: Nat) -> Nat {
  claim is_nearest(result.value(), top.value(), bottom.value())

  top.add(top).add(bottom).div_rem(bottom.add(bottom))?.quotient else panic("the bottom isn't zero")
}

// Returns the top and bottom of the number that's half a unit more than this.
pub fn Rounded.half_above(self) -> (Nat, Nat) {
  halves = @units.add(@units).add(Nat.from_u64(1))
  (shifted(halves, @scale), shifted(Nat.from_u64(2), -@scale))
}

// A number from 0.001 to under a million is written plainly, and any other is like 2.5e-7.
pub fn Rounded.written(self) -> Text {
  all = @units.decimal()
  (digits, exponent) = (all.trim_end_chars("0"), @scale + all.size - 1)
  match exponent {
    -3..=-1 => "0.{"0".repeat(-exponent - 1)}{digits}"
    0..=5 => with_point(digits.pad_end(exponent + 1, '0'), exponent + 1)
    else => "{with_point(digits, 1)}e{exponent}"
  }
}

fn with_point(digits: Str, at: Int) -> Text {
  if at == digits.size { copy digits } else { "{digits[..at]}.{digits[at..]}" }
}
