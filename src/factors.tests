import ./samples { Sample }

test "the common factor divides both, and includes one that was planted" (
  a: Sample,
  b: Sample,
  planted: Sample,
) {
  (p, q) = (a.polynomial().times(planted.polynomial()), b.polynomial().times(planted.polynomial()))
  common = common_factor(p, q)
  expect common == common_factor(q, p)
  if p.is_zero() and q.is_zero() { return }

  expect common.divided_by(planted.polynomial()) is not none
  expect common_factor(quotient(p, common), quotient(q, common)).is_one()
}

test "factors multiply back, and a planted square is found" (a: Sample, b: Sample) {
  value = a.polynomial().times(b.polynomial().power(2))
  parts = factored(value)
  var product = polynomial.constant(parts.number), root = polynomial.constant(parts.number)
  for factor in parts.factors {
    product = product.times(factor.base.power(factor.exponent))
    root = root.times(factor.base.power(factor.exponent / 2))
  }

  expect product == value
  if not value.is_zero() { expect root.divided_by(b.polynomial()) is not none }
}

test "Euclid's algorithm agrees with the quicker ways" (a: Sample, b: Sample, planted: Sample) {
  (p, q) = (a.polynomial().times(planted.polynomial()), b.polynomial().times(planted.polynomial()))
  if p.is_zero() or q.is_zero() { return }

  expect common_factor(content(p, 0), content(q, 0)).times(euclid(p, q, 0)) == common_factor(p, q)
}
