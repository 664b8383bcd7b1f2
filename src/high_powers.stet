// What counts as a sum to a high power. This goes only by how a formula is written.
import ./expression { Expression }

// The lowest power that's high.
pub const lowest = 5

pub fn is_high(power: Int) -> Bool { power >= lowest }

// Returns the power that a base stands to, as far as that matters, given the power around it.
pub fn power_within(outer: Int, exponent: Int) -> Int { min(outer * min(exponent, lowest), lowest) }

// A product such as (365 + r)/365 or (n + r)/n counts as one sum, since the powers of its parts are
// too large to use.
pub fn is_sum(written: Expression) -> Bool {
  match written {
    :sum(_) => true
    :product(parts) => parts.filter(part => not is_scale(part)) is [:sum(_)]
    else => false
  }
}

fn is_scale(part: Expression) -> Bool {
  part.letters().is_empty() or part is :reciprocal(:letter(_))
}

// Returns each part that stands to a high power, from the innermost.
pub fn bases(written: Expression) -> List<Expression> { high_parts(written, 1, _ => false) }

// Returns the sums of known quantities that stand to a high power, from the innermost. `power` is
// the power that the whole of `written` stands to.
pub fn known_sums(written: Expression, known: Set<Text>, power: Int = 1) -> List<Expression> {
  high_parts(written, power, part => is_known_sum(part, known))
    .filter(part => is_known_sum(part, known))
}

fn is_known_sum(written: Expression, known: Set<Text>) -> Bool {
  is_sum(written) and written.letters().all(name => known.has(name))
}

// A power doesn't reach the terms of a sum, nor the factors of a product that `is_kept_whole`.
fn high_parts(
  written: Expression,
  power: Int,
  is_kept_whole: fn(Expression) -> Bool,
) -> List<Expression> {
  within: List<Expression> = match written {
    :number(_) | :letter(_) => []
    :sum(terms) => terms.flat_map(term => high_parts(term, 1, is_kept_whole))
    :product(parts) => {
      of_parts = if is_high(power) and is_kept_whole(written) { 1 } else { power }
      parts.flat_map(part => high_parts(part, of_parts, is_kept_whole))
    }
    :negative(inner) | :reciprocal(inner) | :square_root(inner) =>
      high_parts(inner, power, is_kept_whole)
    :power(base, exponent) => high_parts(base, power_within(power, exponent), is_kept_whole)
  }

  if is_high(power) { within + [written] } else { within }
}
