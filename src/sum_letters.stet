part of notation

// Every kept sum gets its letter here. Sums that share one cancel at once, so a sum takes an
// earlier one's letter wherever it can. When it can depends on how the letter is to be used.

// For a sum to a high power. Equal sums only share a letter if either can be printed for the other,
// with no new divisor.
fn Alphabet.keep_base(edit self, value: Fraction, written: Expression) {
  same = @spellings.first_where(((other, letter)) => {
    @sums.get(letter) == value and other.divisors() == written.divisors()
  })?.1

  // Each way of writing it is noted, since that's how a line's sums are found.
  letter = same else @new_letter(value)
  @spellings.push((copy written, letter))
}

// For a factor of a long product. Any multiple will do, if it's printed with no letter in a
// divisor.
fn Alphabet.keep_factor(edit self, value: Fraction, written: Expression) {
  base = value.without_numbers().numerator.upright()
  same = @sums.keys().first_where(sum => {
    @sums[sum].without_numbers().numerator.upright() == base
      and not has_letter_divisor(@written_letter(sum))
  })

  letter = same else @new_letter(value)
  if same is none { @spellings.push((copy written, letter)) }
  @factor_sums.add(letter)
}

// For a sum that's calculated with but never printed, so any equal one will do.
fn Alphabet.keep_unspelled(edit self, value: Fraction) -> Letter {
  same = @sums.keys().first_where(sum => @sums[sum] == value)
  same else @new_letter(value)
}

fn Alphabet.new_letter(edit self, value: Fraction) -> Letter {
  letter = polynomial.first_kept_sum + @sums.size
  @sums[letter] = value
  letter
}
