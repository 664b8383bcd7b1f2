fn complaint(text: Str) -> Text {
  _ = parse_sheet(text) catch e { return "{e.line}:{e.column}: {e.message}" }
  "none"
}

test "a sheet has equations, assumptions and comments" {
  sheet = parse_sheet("\u{feff}# Ohm\r\nV = I*R  # volts\r\n\r\nassume 0 < R <= 10\r\nassumed = V")
  expect sheet.equations.map(equation => "{equation.line}: {equation.sides.written()}")
    == ["2: V = I*R", "5: assumed = V"]

  expect sheet.assumptions.map(assumption => assumption.written()) == ["0 < R", "R <= 10"]
  expect sheet.letters() == ["V", "I", "R", "assumed"]
}

test "a mistake is reported with its line and column" {
  expect complaint("a = b\nm > 0") == "2:3: expected = (an assumption starts with the word assume)"
  expect complaint("assume a = 1") == "1:10: expected >, >=, <, <= or !="
  expect complaint("assume a") == "1:9: expected >, >=, <, <= or !="
  expect complaint("a = b = c").starts_with("1:7: ")
}
