part of polynomial

// The value of a polynomial that's held as a coefficient for each product of powers.
spec fn total_at(sums: Map<List<Power>, Integer>, point: Values) -> Int {
  sums.entry_list().sum(sum => entry_at(sum, point))
}

type Sum = MapEntry<List<Power>, Integer>

spec fn entry_at(sum: Sum, point: Values) -> Int { sum.value.value() * product_at(sum.key, point) }

proof fn product_of_joined(a: [Power], b: [Power], point: Values) {
  claim product_at(a + b, point) == product_at(a, point) * product_at(b, point)

  if b.size > 0 { product_of_joined(a, b[..b.size - 1], point) }
}

proof fn product_around(powers: [Power], at: Int, point: Values) {
  require 0 <= at < powers.size
  claim product_at(powers, point)
    == product_at(powers[..at], point) * point.of(powers[at].letter).power(powers[at].exponent)
      * product_at(powers[at + 1..], point)
}

// A power multiplies a product, whether it's inserted or added to another of the same letter.
proof fn one_more_power(before: [Power], after: [Power], at: Int, power: Power, point: Values) {
  require 0 <= at <= before.size and at < after.size and after[..at] == before[..at]
  require after[at].letter == power.letter
  require if after.size == before.size {
    before[at].letter == power.letter
      and after[at].exponent == before[at].exponent + power.exponent
      and after[at + 1..] == before[at + 1..]
  } else {
    after[at].exponent == power.exponent and after[at + 1..] == before[at..]
  }

  claim product_at(after, point)
    == product_at(before, point) * point.of(power.letter).power(power.exponent)

  product_around(after, at, point)
  if after.size == before.size {
    product_around(before, at, point)
    power_of_sum(point.of(power.letter), before[at].exponent, power.exponent)
  } else {
    product_of_joined(before[..at], before[at..], point)
  }
}

// A term adds to a total, whether it's new or added to the like term at `at`.
proof fn one_more_term(before: [Sum], after: [Sum], at: Int, term: Term, point: Values) {
  require 0 <= at <= before.size and after.size == max(before.size, at + 1)
  require every other in 0..before.size { other == at or after[other] == before[other] }
  require after[at].key == term.powers and (at == before.size or before[at].key == term.powers)
  require after[at].value.value()
    == term.coefficient.value() + if at < before.size { before[at].value.value() } else { 0 }
  claim after.sum(sum => entry_at(sum, point))
    == before.sum(sum => entry_at(sum, point)) + term.at(point)

  if at == before.size {
    prove after == before + [after[at]]
  } else {
    prove after == before.with_item_at(at, after[at])
  }
}
