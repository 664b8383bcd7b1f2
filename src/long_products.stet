part of notation

// Twenty factors such as 1 + r would multiply out to a million terms. So a sum of known quantities
// that may be a factor gets a letter, as a kept sum does, which is only used in a long product.

// A product with fewer different sums than this is never long.
pub const fewest_factor_sums = 5

// How many times shorter a value has to get, if it's to be taken for a long product.
const least_saving = 64

// Anything larger isn't likely to be one factor of many, and could be slow to look at.
const most_terms_in_factor = 16
const most_sums_in_factor = 3

// Gives a letter to each sum of known quantities in `written` that's part of a product.
pub fn Alphabet.keep_factors(
  edit self,
  written: Expression,
  known: Set<Text>,
  is_factor: Bool = false,
) {
  match written {
    :number(_) | :letter(_) => {}
    :sum(terms) => {
      for term in terms { @keep_factors(term, known) }
      if not is_factor or count_of_sums(written) > most_sums_in_factor { return }
      if not written.letters().all(name => known.has(name)) { return }

      // A mistake is met again when the whole line is worked out, and that can name the line.
      value = @value_of(written) catch _ { return }
      @keep_factors_of(value, written)
    }
    :product(parts) => for part in parts { @keep_factors(part, known, is_factor: true) }
    :negative(inner) | :reciprocal(inner) | :square_root(inner) | :power(inner, _) =>
      @keep_factors(inner, known, is_factor)
  }
}

fn count_of_sums(written: Expression) -> Int {
  match written {
    :number(_) | :letter(_) => 0
    :sum(terms) => 1 + terms.sum(term => count_of_sums(term))
    :product(parts) => parts.sum(part => count_of_sums(part))
    :negative(inner) | :reciprocal(inner) | :square_root(inner) | :power(inner, _) =>
      count_of_sums(inner)
  }
}

// Gives a letter to each sum that's a factor of the value's top. It's printed as it was `written`,
// unless that has more to it, or a divisor that may not be listed where it's used.
pub fn Alphabet.keep_factors_of(edit self, value: Fraction, written: read Expression? = none) {
  if not @may_be_factor(value.numerator) { return }

  whole = value.without_numbers()
  for factor in factors.factored(value.numerator).factors.filter(each => each.base.terms.size > 1) {
    // This has 1 - p rather than p - 1.
    last = factor.base.terms[factor.base.terms.size - 1]
    base = if last.powers.is_empty() and last.coefficient.negative {
      factor.base.negated()
    } else {
      copy factor.base
    }

    if written is some(sum)
        and whole.numerator.upright() == factor.base
        and not has_letter_divisor(sum) {
      @keep_factor(value, sum)
    } else {
      @keep_factor(Fraction.of(base), @expanded(base))
    }
  }
}

// Gives a letter to the top of a factor that's only to be calculated with, so it has no spelling.
pub fn Alphabet.keep_unspelled_factor(edit self, value: Fraction) {
  if not @may_be_factor(value.numerator) { return }

  letter = @keep_unspelled(Fraction.of(value.numerator))
  @factor_sums.add(letter)
}

fn Alphabet.may_be_factor(self, value: Polynomial) -> Bool {
  1 < value.terms.size <= most_terms_in_factor
    and not @has_square_root(value)
    and not value.terms.any(term => @is_long(term))
}

fn has_letter_divisor(written: Expression) -> Bool {
  written.divisors().any(divisor => not divisor.letters().is_empty())
}

// Makes a substitution, and keeps any long product that it builds up.
pub fn Alphabet.put_into(self, target: Fraction, substitution: Substitution) -> Fraction {
  value = substitution.applied_to(target)
  @as_long_product(value) else value
}

// Makes each substitution in turn.
pub fn Alphabet.substituted(self, take value: Fraction, substitutions: [Substitution]) -> Fraction {
  for substitution in substitutions {
    if substitution.applies_to(value) { value = @put_into(value, substitution) }
  }

  value
}

// Returns the value with letters for all of its factors, if that shows it to have a long product.
// A product only becomes long where factors are brought together, and not in a step such as
// squaring a coefficient, whose result has to be matched with values that are multiplied out.
pub fn Alphabet.as_long_product(self, value: Fraction) -> Fraction? {
  if @factor_sums.size < fewest_factor_sums { return none }

  terms = value.numerator.terms + value.denominator.terms
  was_long = @has_long_product(value)
  is_large =
    terms.size > most_terms_opened and terms.any(term => term.powers.size >= fewest_factor_sums)
  if not was_long and not is_large { return none }

  var product = copy value
  for sum in @factor_sums { product = @with_sum_taken_out(product, sum) }

  // Taking factors out of just a few of the terms would hide a square, or a factor of the whole.
  size = product.numerator.terms.size + product.denominator.terms.size
  if @has_long_product(product) and (was_long or size * least_saving <= terms.size) {
    product
  } else {
    none
  }
}

pub fn Alphabet.has_long_product(self, value: Fraction) -> Bool {
  value.numerator.terms.any(term => @is_long(term))
    or value.denominator.terms.any(term => @is_long(term))
}

// Returns true if multiplying a term out could give too many.
fn Alphabet.is_long(self, term: Term) -> Bool {
  powers = term.powers.filter(power => @factor_sums.has(power.letter))
  bits =
    powers.sum(power => F64(@sums[power.letter].numerator.terms.size).log2() * F64(power.exponent))
  powers.size >= fewest_factor_sums and bits > F64(most_terms_opened).log2()
}
