fn figure(top: u64, bottom: u64, digits: Digits = usual_digits) -> Text {
  rounded(Nat.from_u64(top), Nat.from_u64(bottom), digits).written()
}

test "a half rounds up, and anything less rounds down" {
  expect figure(1, 4, 1) == "0.3"
  expect figure(25, 1, 1) == "30"
  expect figure(249_999_999_999, 1_000_000_000_000, 1) == "0.2"
  expect figure(2, 3, 50) == "0.{"6".repeat(49)}7"
}

test "zeros are dropped after the point, and kept before it" {
  expect figure(5, 2) == "2.5"
  expect figure(120_000, 1) == "120000"
  expect figure(123_456, 1, 2) == "120000"
  expect figure(10_000_001, 1_000_000) == "10"
}

test "the rounded size decides whether it's written plainly" {
  expect figure(999_999, 1) == "999999"
  expect figure(9_999_995, 10) == "1e6"
  expect figure(1_234_567, 1, 7) == "1.234567e6"
  expect figure(9_999_995, 10_000_000_000) == "0.001"
  expect figure(9_999_994, 10_000_000_000) == "9.99999e-4"
  expect figure(25, 100_000_000) == "2.5e-7"
}

type Part = u64 where 1 <= it <= 1_000_000_000_000

test "a figure reads back as nearly the fraction" (top: Part, bottom: Part) {
  back = figure(top, bottom, 12).to_float() else panic("a figure is a number")
  expect (back * F64(bottom) / F64(top) - 1.0).abs() < 5.1e-12
}
