// rearrange [SHEET] --know NAMES --want NAMES [--assume COMPARISON] [--digits N] [--short]
import cli
import io
import system
import ./answer { Question }
import ./rounding { Digits }

// Isolates a letter across a sheet of formulas, and lists the steps and the conditions. The sheet
// has an equation such as V = I*R, or a line such as `assume R > 0`, on each line. It's read from
// standard input if none is named.
data Options {
  sheet: cli.FileOrDash?,
  know: List<Text>,  // the quantities that you know, as in V,R or V=12,R=4.7e3
  want: List<Text>,  // the quantities to find formulas for
  assume: List<Text>,  // something to take as true, as in "t > 0"
  digits: Digits = rounding.usual_digits,  // how many significant digits a figure has
  short: Bool,  // leave out the steps, and the notes after conditions
} where not names_in(want).is_empty(), "--want has to name a quantity"

Options is cli.Cli {
  sheet as "SHEET",
  know as "-k --know NAMES",
  want as "-w --want NAMES",
  assume as "-a --assume COMPARISON",
  digits as "--digits N",
  short as "-s --short"
}

table Exit    | code: u8 {
  solved      | 0
  no_formula  | 1
  bad_input   | 2
  output_lost | 3
}

// Splits lists of names at commas and spaces.
fn names_in(lists: [Text]) -> List<Text> {
  lists.join(" ").replace(",", " ").words().map(name => copy name)
}

fn complain(exit: Exit, message: Str) -> u8 {
  io.report(exit.code, "rearrange: {system.unquoted_line(message)}")
}

fn main() -> u8 {
  options = cli.read<Options>("rearrange") catch e { return cli.report(e) }
  bytes = io.reader_or_stdin(options.sheet?.path()).read_all() catch e {
    return complain(:bad_input, "{e}")
  }

  text = bytes.utf8() else return complain(:bad_input, "the sheet isn't UTF-8 text")
  question = Question {
    known: options.know,
    wanted: Set.of(names_in(options.want)).keys(),
    assumptions: options.assume,
    digits: options.digits,
    length: if options.short { :short } else { :full },
  }

  found = answer.answer(text, question) catch e { return complain(:bad_input, e.message) }
  io.with_stdout(printer => printer(found.text)) catch e {
    return complain(:output_lost, "the output is incomplete: {e.text()}")
  }

  if found.is_complete { Exit.solved.code } else { Exit.no_formula.code }
}
