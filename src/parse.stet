// Reads the arithmetic in one line of a sheet.
import big { Nat }
import scan { Scanner }
import unicode
import ./expression { Expression, Number }
import ./number_limit

const digits = ascii_set("0123456789")

fn starts_name(character: Char) -> Bool { unicode.is_letter(character) }

fn continues_name(character: Char) -> Bool {
  starts_name(character) or character.is_digit() or character == '_'
}

pub fn is_name(text: Str) -> Bool {
  characters = text.char_list()
  characters.first() is some(first) and starts_name(first) and characters.all(continues_name)
}

// Reads an expression, and stops at the first thing that can't continue it.
pub fn read_expression(edit input: Scanner) -> Expression {
  read_sum(edit input) catch TooDeep {} { fail input.error("too many nested parentheses") }
}

// Reads text that has one expression and nothing else.
pub fn whole_expression(text: Str) -> Expression {
  var input = scan.new(text)
  parsed = read_expression(edit input)
  input.expect_end()
  parsed
}

fn read_sum(edit input: Scanner) -> Expression {
  max_depth 1000  // Much deeper than this would overflow the stack.

  var terms = List<Expression>()
  loop {
    if not terms.is_empty() and input.skip_to_token() is not some('+' | '-') { break }
    is_negative = read_signs(edit input)
    terms.push(negated_if(is_negative, read_product(edit input)))
  }

  expression.sum_of(terms)
}

// Reads any plus and minus signs, and returns whether they amount to a minus.
fn read_signs(edit input: Scanner) -> Bool {
  var is_negative = false
  loop {
    if input.eat_token("-") {
      is_negative = not is_negative
    } else if not input.eat_token("+") {
      return is_negative
    }
  }
}

fn negated_if(is_negative: Bool, take value: Expression) -> Expression {
  if is_negative { :negative(value) } else { value }
}

fn read_product(edit input: Scanner) -> Expression {
  var factors: List<Expression> = [read_factor(edit input)]
  loop {
    if input.eat_token("*") {
      factors.push(read_factor(edit input))
    } else if input.eat_token("/") {
      factors.push(:reciprocal(read_factor(edit input)))
    } else {
      break
    }
  }

  // People disagree about what `1/2 m` means, so a missing operator is never guessed at.
  if input.peek() is some(next) and continues_name(next) {
    fail input.error("expected an operator (write * to multiply)")
  }

  if input.peek() is some('(') {
    fail input.error("expected an operator (write * to multiply; there are no functions)")
  }

  expression.product_of(factors)
}

fn read_factor(edit input: Scanner) -> Expression {
  is_negative = read_signs(edit input)
  base = read_atom(edit input)
  if not input.eat_token("^") { return negated_if(is_negative, base) }

  exponent = read_exponent(edit input)
  if input.skip_to_token() is some('^') { fail input.error("a power of a power needs parentheses") }

  power: Expression = :power(base, exponent.abs())
  negated_if(is_negative, if exponent < 0 { :reciprocal(power) } else { power })
}

fn read_exponent(edit input: Scanner) -> Int {
  has_parentheses = input.eat_token("(")
  is_negative = read_signs(edit input)
  start = input.offset()
  written = input.eat_while(digits)
  is_cut_short = input.peek_byte() is some('.') or (has_parentheses and not input.eat_token(")"))
  if written.is_empty() or is_cut_short {
    fail input.error_at(start, "a power has to be a whole number")
  }

  size = written.to_int() else fail input.error_at(start, "this power is too large")
  if is_negative { -size } else { size }
}

fn read_atom(edit input: Scanner) -> Expression {
  if input.eat_token("(") {
    inner = read_sum(edit input)
    input.expect_token(")")
    return inner
  }

  match input.peek() {
    some(next) if starts_name(next) => :letter(input.eat_chars_while(continues_name))
    some('0'..='9' | '.') => :number(read_number(edit input))
    else => fail input.error("expected a number, a letter or (")
  }
}

// Reads a number such as 12, 9.81 or 6.674e-11.
fn read_number(edit input: Scanner) -> Number {
  start = input.offset()
  var all_digits = copy input.eat_while(digits)
  whole_size = all_digits.size
  if input.eat(".") { all_digits.add(input.eat_while(digits)) }
  if all_digits.size - all_digits.skip(0, "0") > number_limit.most_digits {
    fail input.error_at(start, "this number is too large")
  }

  value = Nat.parse_decimal(all_digits, all_digits.size)
    else fail input.error_at(start, "expected a digit")

  scale = read_scale(edit input) - (all_digits.size - whole_size)
  Number { written: input.text_since(start), digits: value, scale }
}

// Reads an ending such as e-11, or returns 0 if there's none.
fn read_scale(edit input: Scanner) -> Int {
  var ahead = input
  if not (ahead.eat("e") or ahead.eat("E")) { return 0 }

  is_negative = ahead.eat("-")
  if not is_negative { _ = ahead.eat("+") }
  written = copy ahead.eat_while(digits)
  if written.is_empty() { return 0 }

  size = written.to_int() else fail input.error("this power of ten is too large")
  if size > Size.max_items() { fail input.error("this power of ten is too large") }

  input = ahead
  if is_negative { -size } else { size }
}
