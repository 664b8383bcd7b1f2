// What an answer says when there's no formula.
import ./asking { answered, shaft }
import ./answer { Answer }

test "a letter that the known quantities don't settle is refused" {
  expect answered(shaft, "tau L G pi", "T") == Answer {
    is_complete: false,
    text: """
      No formula for T: no way was found to get it from the known quantities.
        Line 2 also needs J, d.
        Line 3 also needs J, th.

      """,
  }
}

test "a refusal says so if a line is no use because its divisor is zero" {
  expect answered("R = Ra + Rb\nG = 1/R\nx*G*(Ra + Rb) = x", "G Ra Rb", "x").text.ends_with("""
      Line 3 would divide by something that the sheet makes zero.

    """)
}

test "a refusal leaves out a letter that cancels because it's divided by" {
  expect answered("v^2/v = k*v", "k", "v").text.ends_with("  It cancels out of line 1.\n")
  expect answered("x*y = z*y^2/y", "", "x").text.ends_with("  Line 1 also needs z.\n")
}
