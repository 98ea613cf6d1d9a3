// The command: reads an expression from the arguments, and prints its odds.
import cli
import io
import scan
import system
import ./calculator
import ./expression { Question }
import ./limit { StateLimit, TooLarge }
import ./parser

const exit_too_large: u8 = 1
const exit_bad_expression: u8 = 2
const exit_lost_output: u8 = 3
const exit_closed_pipe: u8 = 141

// Prints the exact probability of each total of a dice expression, such as 2d6+3, and the average.
//
// Rules follow a pool. However they're written, they apply in this order:
// ro  2d6ro1,2        reroll those faces once
// rr  d20rr1..4       reroll those faces until another comes up
// e   3d6e2           explode: on the top face, roll again and add, at most that many times
// kh  4d6kh3          keep that many of the highest dice
// kl  2d20kl1         keep that many of the lowest dice
// cs  8d10cs8..10     count successes: each roll of those faces scores 1
// cd  8d10cs8,9cd10   each roll of those faces scores 2
// cf  8d10cs8..10cf1  each roll of those faces scores -1
//
// The number after e is how many times, and never a face. Only the top face can explode.
// So 8d10cs8+e9 explodes on 10, up to nine times, and "explode on 9 or 10" can't be written.
//
// After a face, in any rule that takes faces:
// +   8d10cs8+        that face and every higher one
// A + before a number or a die adds: 8d10cs8+2 counts only 8s, and 8d10cs8+ + 2 counts 8 and up.
//
// Between two expressions:
// vs  d20+5 vs 15     print the chances that the first is higher, equal or lower
//
// Options:
data Options {
  words: Words,
  max_states: StateLimit = 5_000_000,  // refuse an expression that needs more states
}

type Words = List<cli.AnyText> where it.size > 0

Options is cli.Cli { words as "EXPRESSION", max_states as "--max-states N" }

// Joins the arguments into one line, so that a mistake can be marked on the line below.
fn Options.expression(self) -> Text {
  var parts = @words.map(word => word.text())

  // The first "--" ends the options, and isn't among the words. If it was inside the expression, it
  // has to go back there, or the typo "2d6 -- -1" would be read as "2d6 -1".
  arguments = Env.args()
  if arguments.find_where(argument => argument == "--") is some(at) {
    parts_before = parts.size - arguments[at + 1..].size
    if parts_before > 0 { parts.insert(parts_before, "--") }
  }

  parts.join(" ").words().list().join(" ")
}

// Only ASCII can come before the first mistake, so its offset is also its column.
fn describe_mistake(expression: Str, mistake: scan.ParseError) -> Text {
  // This escapes every control character, where `io.print_error` would let color codes through.
  shown = system.unquoted_line("  {expression}")
  "{mistake.message}\n{shown}\n  {" ".repeat(mistake.offset)}^"
}

fn report_error(exit_code: u8, message: Str) -> u8 {
  io.print_error("dice: {message}")
  exit_code
}

fn report_lost_output(failure: io.Error) -> u8 {
  if failure.reason is :closed { return exit_closed_pipe }
  report_error(exit_lost_output, "the output is incomplete: {failure}")
}

fn print_help(lines: [LogLine]) {
  io.with_stdout(print => for line in lines { print("{line}\n") })
}

fn print_answer(question: Question, limit: StateLimit) {
  if question.against is some(against) {
    comparison = calculator.compare(question.terms, against, limit)
    io.with_stdout(print => comparison.write(print))
  } else {
    odds = calculator.calculate(question.terms, limit)
    io.with_stdout(print => odds.write(print))
  }
}

fn main() -> u8 {
  // If cli printed the help and couldn't write it, the exit code would be 101.
  options = cli.read<Options>("dice", prints_help: false) catch e {
    if e.reason is not :help { return cli.report(e) }
    print_help(e.help) catch failure { return report_lost_output(failure) }
    return 0
  }

  expression = options.expression()
  question = parser.parse(expression) catch e {
    return report_error(exit_bad_expression, describe_mistake(expression, e))
  }

  print_answer(question, options.max_states) catch e {
    return match e {
      TooLarge(refusal) => report_error(exit_too_large, refusal.explanation())
      io.Error(failure) => report_lost_output(failure)
    }
  }

  0
}
