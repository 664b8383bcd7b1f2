// The rules of signs. A root is only ever ruled out by these, so they're proved to leave out no
// sign that a result could have.

// The signs that a quantity might have. If all three are false, it can't exist.
pub data Signs { negative: Bool = false, zero: Bool = false, positive: Bool = false }

pub const anything = Signs { negative: true, zero: true, positive: true }

// How a quantity compares with zero. A symbol comes before any other that it starts with.
pub table Relation | symbol: Str | signs: Signs {
  at_least         | ">="        | Signs { zero: true, positive: true }
  at_most          | "<="        | Signs { negative: true, zero: true }
  unequal          | "!="        | Signs { negative: true, positive: true }
  above            | ">"         | Signs { positive: true }
  below            | "<"         | Signs { negative: true }
  equal            | "="         | Signs { zero: true }
}

// Returns the relation that holds once both sides are negated.
pub fn Relation.flipped(self) -> Relation {
  claim every x: Int { result.signs.allows(-x) == @signs.allows(x) }

  match self {
    :at_least => :at_most
    :at_most => :at_least
    :above => :below
    :below => :above
    :unequal | :equal => self
  }
}

pub spec fn Signs.allows(self, x: Int) -> Bool {
  if x < 0 { @negative } else if x == 0 { @zero } else { @positive }
}

pub fn of(number: Int) -> Signs {
  claim result.allows(number)

  Signs { negative: number < 0, zero: number == 0, positive: number > 0 }
}

pub fn Signs.is_impossible(self) -> Bool {
  claim if result {
    every x: Int { not @allows(x) }
  }

  not (@negative or @zero or @positive)
}

// Returns the signs that are left when both this and `other` are true of one quantity.
pub fn Signs.narrowed(self, other: Signs) -> Signs {
  claim every x: Int { result.allows(x) == (@allows(x) and other.allows(x)) }

  Signs {
    negative: @negative and other.negative,
    zero: @zero and other.zero,
    positive: @positive and other.positive,
  }
}

pub fn Signs.is_within(self, other: Signs) -> Bool {
  claim if result {
    every x: Int {
      if @allows(x) { other.allows(x) }
    }
  }

  @narrowed(other) == self
}

pub fn Signs.plus(self, other: Signs) -> Signs {
  claim every x: Int, y: Int {
    if @allows(x) and other.allows(y) { result.allows(x + y) }
  }

  can_cancel = (@negative and other.positive) or (@positive and other.negative)
  Signs {
    negative: @negative or other.negative,
    zero: (@zero and other.zero) or can_cancel,
    positive: @positive or other.positive,
  }
}

pub fn Signs.times(self, other: Signs) -> Signs {
  claim every x: Int, y: Int {
    if @allows(x) and other.allows(y) { result.allows(x * y) }
  }

  Signs {
    negative: (@negative and other.positive) or (@positive and other.negative),
    zero: @zero or other.zero,
    positive: (@negative and other.negative) or (@positive and other.positive),
  }
}

pub fn Signs.squared(self) -> Signs {
  claim every x: Int {
    if @allows(x) { result.allows(x * x) }
  }

  Signs { zero: @zero, positive: @negative or @positive }
}

pub fn Signs.power(self, exponent: Int) -> Signs {
  require exponent >= 1
  claim every x: Int {
    if @allows(x) { result.allows(x.power(exponent)) }
  } by {
    sign_of_power(x, exponent)
  }

  if exponent % 2 == 0 { @squared() } else { self }
}

pub proof fn times_a_power(a: Signs, b: Signs, x: Int, y: Int, exponent: Int) {
  require 1 <= exponent <= Int.max_value()
  claim if a.allows(x) and b.allows(y) { a.times(b.power(exponent)).allows(x * y.power(exponent)) }

  sign_of_power(y, exponent)
}

proof fn sign_of_power(x: Int, exponent: Int) {
  require exponent >= 1
  claim (x.power(exponent) == 0) == (x == 0)
  claim (x.power(exponent) < 0) == (x < 0 and exponent % 2 == 1)

  if exponent > 1 { sign_of_power(x, exponent - 1) }
}

// Returns the signs of x + y, where `squares` has the signs of x^2 - y^2. The larger of the two
// decides, which is how the sign of a root such as -b + sqrt(b^2 + c) is found.
pub fn Signs.plus_by_size(self, other: Signs, squares: Signs) -> Signs {
  claim every x: Int, y: Int {
    if @allows(x) and other.allows(y) and squares.allows(x * x - y * y) { result.allows(x + y) }
  }

  @plus(other).narrowed(Signs {
    negative: (@negative and squares.positive)
      or (other.negative and squares.negative)
      or (@negative and other.negative),
    zero: squares.zero,
    positive: (@positive and squares.positive)
      or (other.positive and squares.negative)
      or (@positive and other.positive),
  })
}

// Allowing every sign would meet the claims above, so this checks that the rules are also tight.
test "a sum or a product has only signs that it can really have" (a: Relation, b: Relation) {
  samples = [-2, -1, 0, 1, 2]
  var sums = Set<Signs>(), products = Set<Signs>()
  for x in samples.filter(x => of(x).is_within(a.signs)) {
    for y in samples.filter(y => of(y).is_within(b.signs)) {
      sums.add(of(x + y))
      products.add(of(x * y))
    }
  }

  for sign in [of(-1), of(0), of(1)] {
    expect sign.is_within(a.signs.plus(b.signs)) == sums.has(sign)
    expect sign.is_within(a.signs.times(b.signs)) == products.has(sign)
  }
}
