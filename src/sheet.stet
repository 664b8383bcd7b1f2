// A sheet has an equation or an assumption on each line, and comments after a #.
import scan { ParseError, Scanner }
import ./expression { Expression }
import ./parse
import ./signs { Relation }

pub data Comparison { left: Expression, relation: Relation, right: Expression }
pub data Equation { line: Int, sides: Comparison }
pub data Sheet { equations: List<Equation> = [], assumptions: List<Comparison> = [] }

pub fn Comparison.written(self) -> Text {
  "{@left.written()} {@relation.symbol} {@right.written()}"
}

pub fn Comparison.letters(self) -> List<Text> { @left.letters() + @right.letters() }

pub fn Comparison.divisors(self) -> List<Expression> { @left.divisors() + @right.divisors() }

// Returns the equations' letters, each once, in the order in which they first appear.
pub fn Sheet.letters(self) -> List<Text> {
  Set.of(@equations.flat_map(equation => equation.sides.letters())).keys()
}

pub fn Sheet.comparisons(self) -> List<Comparison> {
  @equations.map(equation => equation.sides) + @assumptions
}

pub fn parse_sheet(text: Str) -> Sheet {
  var sheet = Sheet {}
  for index, line in text.trim_prefix("\u{feff}").lines() {
    (content, _) = line.cut('#')
    sheet.add_line(index + 1, content) catch e { fail ParseError { ..e, line: index + 1 } }
  }

  sheet
}

// Parses an assumption such as `m > 0`. A chain such as `0 < x <= L` is one for each link.
pub fn parse_assumptions(text: Str) -> List<Comparison> {
  var input = scan.new(text)
  read_assumptions(edit input)
}

fn Sheet.add_line(edit self, line: Int, content: Str) {
  if content.is_blank() { return }

  var input = scan.new(content)
  if input.eat_token("assume ") or input.eat_token("assume\t") {
    @assumptions.append(read_assumptions(edit input))
  } else {
    @equations.push(Equation { line, sides: read_equation(edit input) })
  }
}

fn read_equation(edit input: Scanner) -> Comparison {
  left = parse.read_expression(edit input)
  if not input.eat_token("=") {
    fail input.error("expected = (an assumption starts with the word assume)")
  }

  right = parse.read_expression(edit input)
  input.expect_end()
  Comparison { left, relation: :equal, right }
}

fn read_assumptions(edit input: Scanner) -> List<Comparison> {
  var links = List<Comparison>(), left = parse.read_expression(edit input)
  while links.is_empty() or input.skip_to_token() is not none {
    relation = read_inequality(edit input)
    right = parse.read_expression(edit input)
    links.push(Comparison { left, relation, right })
    left = right
  }

  links
}

fn read_inequality(edit input: Scanner) -> Relation {
  for relation in Relation.all {
    if relation != :equal and input.eat_token(relation.symbol) { return relation }
  }

  fail input.error("expected >, >=, <, <= or !=")
}
