// Small generated polynomials in three letters, and a plain way to work out their values.
import big { Integer }
import ./polynomial { Polynomial }

pub type Small = Int where -3 <= it <= 3
pub type Exponent = Int where 0 <= it <= 2
pub type Point = [Small; 3]
pub data Sample { terms: List<(Small, [Exponent; 3])> } where terms.size <= 4

pub fn Sample.polynomial(self) -> Polynomial {
  var total = polynomial.whole(0)
  for (coefficient, exponents) in @terms {
    var term = polynomial.whole(coefficient)
    for letter, exponent in exponents { term = term.times(polynomial.power_of(letter, exponent)) }
    total = total.plus(term)
  }

  total
}

pub fn Sample.value(self, point: Point) -> Int {
  var total = 0
  for (coefficient, exponents) in @terms {
    var term: Int = coefficient
    for letter, exponent in exponents { term *= Int(point[letter]).pow(exponent) }
    total += term
  }

  total
}

pub fn value(of: Polynomial, point: [Small]) -> Int {
  var total = Integer.from_int(0)
  for term in of.terms {
    var product = term.coefficient
    for power in term.powers {
      product = product.mul(Integer.from_int(point[power.letter]).pow(power.exponent))
    }

    total = total.add(product)
  }

  total.to_int() else panic("samples are small")
}
