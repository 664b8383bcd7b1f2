part of notation

// A sum of known quantities that's written to a high power gets a letter of its own, so that it
// needn't be multiplied out. A value then has more than one form, and this makes up for that.

// A number with more bits than this makes a formula hard to use.
const short_bits = 64.0

// Gives a letter to each sum in `written` that's to be kept.
pub fn Alphabet.keep_sums(edit self, written: Expression, known: Set<Text>) {
  for sum in high_powers.known_sums(written, known) { @keep(sum) }
}

// If the `formulas` put a sum in known quantities, or make one of a letter, then it's read that way
// wherever it stands to a high power.
pub fn Alphabet.keep_given(
  edit self,
  base: Expression,
  known: Set<Text>,
  formulas: Map<Text, Expression>,
) {
  same = base.given(formulas)
  if same == base or not same.letters().all(name => known.has(name)) { return }
  if base is not :letter(_) and not high_powers.is_sum(base) { return }

  sums = high_powers.known_sums(same, known, power: high_powers.lowest)
  for sum in sums { @keep(sum) }
  if not sums.is_empty() { @aliases[base] = same }
}

fn Alphabet.keep(edit self, written: Expression) {
  // A mistake is met again when the whole line is worked out, and that can name the line.
  value = @value_of(written) catch _ { return }
  if not is_one_term(value) and @kept_letter(written) is none { @keep_base(value, written) }
}

// Returns what to raise to this power in place of `base`, which is a letter if it's to be kept.
// That has no spelling, so it can be calculated with but not printed.
pub fn Alphabet.kept_for(edit self, take base: Fraction, exponent: Int) -> Fraction {
  has_root = @has_square_root(base.numerator) or @has_square_root(base.denominator)
  if not high_powers.is_high(exponent) or is_one_term(base) or has_root { return base }
  Fraction.of(polynomial.power_of(@keep_unspelled(base)))
}

fn Alphabet.kept_letter(self, written: Expression) -> Letter? {
  @spellings.first_where(spelling => spelling.0 == written)?.1
}

fn is_one_term(value: Fraction) -> Bool {
  value.numerator.terms.size <= 1 and value.denominator.terms.size == 1
}

// Returns the kept sums that a value has, from the earliest. A sum only has earlier ones in it.
pub fn Alphabet.sums_in(self, value: Fraction) -> List<Letter> {
  if @sums.is_empty() { return [] }
  value.letters().filter(letter => @sums.has(letter)).sorted()
}

fn Alphabet.multiplied_out(self, value: Fraction, sum: Letter) -> Fraction {
  Substitution { letter: sum, value: @sums[sum] }.applied_to(value)
}

const most_terms_opened = 200

// Returns the value with its last kept sum multiplied out, if it has one and that's short. That can
// show more factors and signs. A value with a square root would be too slow to factor.
pub fn Alphabet.opened(self, value: Fraction) -> Fraction? {
  sum = try @sums_in(value).last()
  if @has_long_product(value) { return none }
  if @has_square_root(value.numerator) or @has_square_root(value.denominator) { return none }

  (top, bottom) = (@sums[sum].numerator, @sums[sum].denominator)
  growth = (F64(value.degree(sum)) + 1.0).powi(top.terms.size + bottom.terms.size - 2)
  terms = value.numerator.terms.size + value.denominator.terms.size - 1
  if growth * F64(terms) > F64(most_terms_opened) { return none }

  @multiplied_out(value, sum) catch DividesByZero {} { return none }
}

// Returns the value as it's best shown, with its sums matched. (1 + r) - 1 reads better as r.
pub fn Alphabet.with_sums_tidied(self, take value: Fraction) -> Fraction {
  value = @with_sums_matched(value)
  if @has_long_product(value) and @as_long_product(value) is some(product) { return product }

  for sum in @sums_in(value).reversed() {
    if value.numerator.degree(sum) != 1 and value.denominator.degree(sum) != 1 { continue }

    top = @without_first_power(value.numerator, sum)
    value = top.over(@without_first_power(value.denominator, sum))
  }

  value
}

fn Alphabet.without_first_power(self, value: Polynomial, sum: Letter) -> Fraction {
  whole = Fraction.of(copy value)
  if value.degree(sum) == 1 { @multiplied_out(whole, sum) } else { whole }
}

// Leaves out what's really zero, and lets equal sums cancel. This never brings in a sum that the
// value hasn't got, since that sum's divisors may not be listed.
fn Alphabet.with_sums_matched(self, take value: Fraction) -> Fraction {
  present = @sums_in(value)
  if present.is_empty() { return value }

  surds = Set.of(value.letters().filter(letter => @is_root_of_fraction(letter)))
  value = value.without_parts(@letters_behind(present).union(surds), part => @is_zero_part(part))
  value = @with_multiples_merged(value, short_bits)
  for sum in @sums_in(value).reversed() { value = @with_sum_taken_out(value, sum) }
  value
}

fn Alphabet.is_zero_part(self, part: Polynomial) -> Bool {
  others = Set.of(part.letters().filter(letter => @radicand(letter) is none))
  @with_like_surds_added(part).numerator.parts_in(others).all((_, each) => @sums_cancel(each))
}

// Says exactly whether a polynomial comes to zero. Multiplying out is slow, so it's the last
// resort.
fn Alphabet.sums_cancel(self, value: Polynomial) -> Bool {
  if value.is_zero() { return true }
  if coprime.cannot_be_zero(value, @sums) { return false }

  rest = Fraction.of(factors.quotient(value, factors.common_term(value.terms)))
  lowest = @sums_in(rest).min_by(sum => rest.numerator.degree(sum)) else return false
  merged = @with_multiples_merged(rest, most_bits: F64.infinity())
  @sums_cancel((if merged == rest { @multiplied_out(rest, lowest) } else { merged }).numerator)
}

// Writes a sum such as 2*a + 2*b in terms of a + b, if the value has both. That's left undone if it
// would make a number of more than `most_bits`.
fn Alphabet.with_multiples_merged(self, value: Fraction, most_bits: F64) -> Fraction {
  var merged = copy value
  for sum in @sums_in(value).reversed() {
    var same = @sums[sum]
    for other in @sums_in(merged) {
      if other != sum { same = @with_sum_taken_out(same, other) }
    }

    if is_one_term(same)
        and not same.mentions(sum)
        and number_limit.bits_in_power(same, merged.degree(sum)) <= most_bits {
      merged = Substitution { letter: sum, value: same }.applied_to(merged)
    }
  }

  merged
}

// Finds the parts that have the sum as a factor, multiplied out, and puts in its letter.
fn Alphabet.with_sum_taken_out(self, take value: Fraction, sum: Letter) -> Fraction {
  top = @sums[sum].numerator
  if top.terms.size <= 1 or not top.letters().all(letter => value.mentions(letter)) { return value }

  inside = @letters_behind([sum])
  var sides = [Fraction.of(polynomial.whole(0)), Fraction.of(polynomial.whole(0))]
  for at, side in [value.numerator, value.denominator] {
    for product, part in side.parts_in(inside) {
      sides[at] = sides[at].plus(@taken_out_of(part, sum).times(Fraction.of(copy product)))
    }
  }

  sides[0].over(sides[1])
}

fn Alphabet.taken_out_of(self, value: Polynomial, sum: Letter) -> Fraction {
  base = @sums[sum].without_numbers().numerator.upright()
  in_place_of_base = Fraction.of(polynomial.power_of(sum).times(base)).over(@sums[sum])
  change = in_place_of_base.minus(Fraction.of(base))
  var rest = Fraction.of(value), done = -1

  // This goes up through the powers of the sum, since each move adds to the next.
  while rest.numerator.terms.map(term => term.degree(sum)).filter(each => each > done).min()
      is some(exponent) {
    done = exponent
    part = rest.numerator.coefficient(sum, exponent)
    if factors.common_factor(part, base) != base { continue }

    // (r^360 - 1)/(r - 1) would be far longer.
    multiple = factors.quotient(part, base)
    if multiple.terms.size > part.terms.size { continue }

    moved = fraction.ratio(multiple.times(polynomial.power_of(sum, exponent)), rest.denominator)
    rest = rest.plus(moved.times(change))
  }

  rest
}

// Returns true if `value` is zero wherever `line` is, which has `letter` to the first power.
pub fn Alphabet.is_zero_along(self, line: Polynomial, letter: Letter, value: Polynomial) -> Bool {
  var changed = copy self
  {
    substitution = fraction.solved_for(letter, line)
    for sum in @letters_behind(value.letters()).filter(each => @sums.has(each)) {
      changed.sums[sum] = substitution.applied_to(@sums[sum])
    }

    // Merging puts in the value of a sum that has come down to one term, which may be 0.
    after = substitution.applied_to(Fraction.of(value))
    changed.is_zero_part(changed.with_multiples_merged(after, short_bits).numerator)
  } catch DividesByZero {} {
    false
  }
}
