import ./parse
import ./samples { Point, Sample, value }
import ./sheet

fn fraction_of(text: Str) -> Fraction {
  Alphabet { names: ["a", "b", "c", "r"] }.value_of(parse.whole_expression(text))
}

// Returns the signs as text such as "0+". The letter r is the square root of `radicand`.
fn signs_given(assumptions: [Str], text: Str, radicand: Str = "2") -> Text {
  var facts = Facts(Alphabet { names: ["a", "b", "c"], radicands: [fraction_of(radicand)] })
  for assumption in assumptions.flat_map(line => sheet.parse_assumptions(line)) {
    difference = "{assumption.left.written()} - ({assumption.right.written()})"
    facts.add(fraction_of(difference), assumption.relation)
  }

  found = facts.signs_of(fraction_of(text))
  marks = [(found.negative, "-"), (found.zero, "0"), (found.positive, "+")]
  marks.filter(mark => mark.0).map(mark => mark.1).join("")
}

test "signs follow from assumptions" {
  expect signs_given([], "a^2 + 1") == "+"
  expect signs_given([], "-(a - b)^2") == "-0"
  expect signs_given(["a > 0"], "a*b") == "-0+"
  expect signs_given(["a > 2", "b < 0"], "a/b") == "-"
  expect signs_given(["a > b > c"], "c - a") == "-"
  expect signs_given(["a > 1"], "a - 2") == "-0+"
  expect signs_given(["c > 0", "a/b > 0"], "a*b*c") == "+"
}

test "a square root is compared with what's added to it" {
  expect signs_given([], "1 - r") == "-"
  expect signs_given([], "3 - 2*r") == "+"
  expect signs_given(["c > 0"], "-b - r", radicand: "b^2 + c") == "-"
  expect signs_given(["c > 0"], "-b + r", radicand: "b^2 + c") == "+"
  expect signs_given(["b > 0"], "-b + r", radicand: "b^2 + c") == "-0+"
}

test "facts that are true at a point never rule out the sign at that point" (
  truths: List<(Sample, Sample, Relation)>,
  parts: (Sample, Sample),
  under_root: Sample,
  point: Point,
  root: u8,
) {
  // The radicand is shifted so that its root at this point is a whole number.
  size = Int(root % 4)
  radicand = under_root.polynomial().plus(polynomial.whole(size * size - under_root.value(point)))
  place: List<samples.Small> = [point[0], point[1], point[2], size]
  var facts = Facts(Alphabet { names: ["a", "b", "c"], radicands: [Fraction.of(radicand)] })
  var asked: List<Polynomial> = [
    parts.0.polynomial().plus(parts.1.polynomial().times(polynomial.power_of(3))),
  ]
  for (top, bottom, relation) in truths.first_items(3) {
    if bottom.value(point) == 0 { continue }

    actual = signs.of(top.value(point) * bottom.value(point))
    holding = if actual.is_within(relation.signs) { relation } else { relation.flipped() }
    if not actual.is_within(holding.signs) { continue }

    facts.add(fraction.ratio(top.polynomial(), bottom.polynomial()), holding)
    asked.append([top.polynomial(), top.polynomial().plus(asked[0])])
  }

  for question in asked {
    expect signs.of(value(question, place)).is_within(facts.signs_of(Fraction.of(question)))
  }
}

test "a sum of many square roots is judged quickly" {
  names = List.filled_by(8, at => "a{at}")
  radicands = List.filled_by(8, at => Fraction.of(polynomial.power_of(at)))
  var total = polynomial.power_of(8).negated()
  for root in 9..16 { total = total.plus(polynomial.power_of(root)) }
  expect Facts(Alphabet { names, radicands }).signs_of(Fraction.of(total)) == signs.anything
}
