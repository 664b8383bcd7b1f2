import ./asking { problem_of }

test "a divisor becomes a condition even though it cancels" {
  problem = problem_of("x = (a^2 - 1)/(a - 1)/2", "a")
  premise = problem.premises[0]
  expect problem.alphabet.expanded(premise.value).written() == "2*x - a - 1"
  expect premise.divisors.map(divisor => problem.alphabet.formula(divisor.stated).written())
    == ["a - 1"]
}

test "assumptions are found through each other" {
  problem = problem_of("x = a + b + c\nassume b > 0\nassume c > 0\nassume x > b", "a")
  expect problem.assumptions_about([0]) == [problem.assumptions[0], problem.assumptions[2]]
}

test "a question that makes no sense is refused" {
  expect problem_of("x = 1/(a - a)", "a") fails Invalid { message: "line 1 divides by zero" }
  expect problem_of("x = (a^9999999999)^9999999999", "a") fails Invalid {
    message: "line 1 has a power that's too large",
  }

  expect problem_of("x = a\nassume X > 0", "a") fails Invalid {
    message: "X > 0 is assumed, but no equation has X in it",
  }

  expect problem_of("x = a\nassume a > 2\nassume a < 1", "a") fails Invalid {
    message: "the assumptions can't all be true, once a < 1 is",
  }

  expect problem_of("x = a", "a").wanted("y") fails Invalid { message: "no equation has y in it" }
  expect problem_of("x = a", "a").wanted("a") fails Invalid {
    message: "a can't be both known and wanted",
  }
}

test "a slip in a power is refused, and not worked out" {
  slip = each("1e999999999", "2^999999999999")
  expect problem_of("x = a\nx = {slip}*a", "a") fails Invalid {
    message: "line 2 has a number that's too large",
  }
}
