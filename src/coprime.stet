// A quick way to see that two polynomials have no factor in common, which is the usual case, or
// that one isn't zero.
import big { Integer }
import ./fraction { Fraction }
import ./polynomial { Letter, Polynomial, Term }

const prime = 2_147_483_647

// The test keeps a coefficient for every exponent, so it's no use for a huge one.
const highest_degree = 10_000

// Returns true only if no common factor mentions `letter`. One that did would still be a common
// factor modulo a prime, with numbers in place of the other letters, so long as the leading term
// survives. The numbers then stay small, as they don't in Euclid's algorithm on the real thing.
pub fn cannot_share(a: Polynomial, b: Polynomial, letter: Letter) -> Bool {
  if max(a.degree(letter), b.degree(letter)) > highest_degree { return false }

  var larger = image(a, letter), smaller = image(b, letter)
  if larger.size <= a.degree(letter) { return false }

  while not smaller.is_empty() {
    reduce(edit larger, smaller)
    swap(edit larger, edit smaller)
  }

  larger.size == 1
}

// Returns true only if the value isn't always zero, where some letters stand for fractions in
// earlier ones. One that was would be zero modulo a prime, with any numbers for the other letters.
pub fn cannot_be_zero(value: Polynomial, standing_for: Map<Letter, Fraction>) -> Bool {
  var fixed = Map<Letter, Int>()
  for letter, each in standing_for {
    bottom = total(each.denominator, fixed)
    if bottom == 0 { return false }
    fixed[letter] = total(each.numerator, fixed) * inverse(bottom) % prime
  }

  total(value, fixed) != 0
}

fn total(value: Polynomial, fixed: Map<Letter, Int>) -> Int {
  value.terms.sum(term => term_image(term, fixed)) % prime
}

// Works out a term, with an arbitrary number for each letter that isn't `fixed`.
fn term_image(term: Term, fixed: Map<Letter, Int>) -> Int {
  var product = residue(term.coefficient)
  for power in term.powers {
    number = fixed.get(power.letter) else raised(48_271, 1000 + power.letter * power.letter)
    product = product * raised(number, power.exponent) % prime
  }

  product
}

// Returns the coefficients of `kept` from the lowest power up, with no zeros at the end.
fn image(value: Polynomial, kept: Letter) -> List<Int> {
  var coefficients = List.filled(value.degree(kept) + 1, 0)
  fixed = Map.of_pairs([(kept, 1)])
  for term in value.terms {
    edit sum = coefficients[term.degree(kept)]
    sum = (sum + term_image(term, fixed)) % prime
  }

  drop_zeros(edit coefficients)
  coefficients
}

// Replaces `dividend` by the remainder of a long division.
fn reduce(edit dividend: List<Int>, divisor: [Int]) {
  require not divisor.is_empty()

  scale = inverse(divisor[divisor.size - 1])
  while dividend.size >= divisor.size {
    (multiple, shift) = (dividend[dividend.size - 1] * scale % prime, dividend.size - divisor.size)
    for at, coefficient in divisor {
      dividend[shift + at] = (dividend[shift + at] - multiple * coefficient).floor_mod(prime)
    }

    drop_zeros(edit dividend)
  }
}

fn drop_zeros(edit coefficients: List<Int>) {
  while coefficients.last() == 0 { _ = coefficients.pop() }
}

fn residue(number: Integer) -> Int {
  number.div_rem_floor(Integer.from_int(prime))?.remainder.to_int()
    else panic("it's below the prime")
}

fn inverse(number: Int) -> Int { raised(number, prime - 2) }  // Fermat's little theorem

fn raised(base: Int, exponent: Int) -> Int {
  var result = 1, square = base, rest = exponent
  while rest > 0 {
    if rest % 2 == 1 { result = result * square % prime }
    square = square * square % prime
    rest /= 2
  }

  result
}

test "a shared factor isn't missed when the prime divides its leading term" {
  x = polynomial.power_of(0)
  shared = x.times(polynomial.whole(prime)).plus(polynomial.whole(1))
  (a, b) = (x.plus(polynomial.whole(2)), x.plus(polynomial.whole(3)))
  expect cannot_share(a, b, 0)
  expect not cannot_share(a.times(shared), b.times(shared), 0)
}
