import ./asking { problem_of }

fn known(items: Str) -> Known { read_known(asking.items(items)) }

fn complaint(items: Str, assumption: Str = "x != 1") -> Text {
  {
    given = known(items)
    given.check_assumptions(problem_of("x = a + b + m\nassume {assumption}", given.names.join(" ")))
    "none"
  } catch failure {
    match failure {
      Invalid(invalid) => invalid.message
      else => panic("the sheet has no mistake")
    }
  }
}

test "a value is exact, and may be given again" {
  expect known("a=0.05/12 b a a=1/240").values == known("a=(2^4*15)^-1").values
  expect known("a=-4.7e3 b").names == ["a", "b"]
  expect complaint("spare=1 spare=1.000001") == "spare is given two different values"
}

test "any other use of = is a mistake that's named" {
  item = each("a=", "=1", "a==1", "a=1=1", "a=b", "a=2b", "a=1/0", "a=2^0.5", "2a=1", "a>=1", "z=.")
  expect complaint(item).contains(item)
}

test "a value isn't cut short at a space or a comma" {
  expect complaint("a = 1").starts_with("--know has = after a, but")
  expect complaint("a=1 + 2").starts_with("--know has + after a=1, but")
  expect complaint("a=1 000").starts_with("--know has 000 after a=1, but")
  expect complaint("a + 2") == "none"
}

test "a value of over a million digits is a mistake" {
  item = each("a=1e999999999", "spare=2^-999999999999")
  expect complaint(item) == "the value {item} has a number that's too large"
  expect complaint("a=2", "a^999999999 > 0")
    == "the assumption a^999999999 > 0 comes to a number that's too large"
}

test "values that break an assumption by themselves are a mistake" {
  expect complaint("a=1 b=1", "a > b") == "the assumption a > b is broken by what's given for a, b"
  expect complaint("a=0", each("a > 0", "0 < a < x", "m*a != 0", "x > 1/a", "x^2 < a")) != "none"
  expect complaint("a=0", each("a >= 0", "m*a >= 0", "x > a", "a > -1e-300")) == "none"
}
