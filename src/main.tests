// These tests run the real main on a simulated machine. This file covers what main.stet itself
// does: the arguments, the help, control characters and a closed pipe. Each other topic has a file
// in command/, which uses the two helpers below.
//
// A mistake is text that can't be read, and exits with 2. A refusal is an expression that's too
// large, and exits with 1.
import server/scenarios { CommandResult, run_command, start_command }

pub fn with_tool(scene: fn()) { scenarios.run(main, autostart: false, scene) }

// What the command gives for a mistake that comes just after `before`.
pub fn mistake(message: Str, before: Str, rest: Str) -> CommandResult {
  shown = before.trim_start()
  stderr = "dice: {message}\n  {shown}{rest}\n  {" ".repeat(shown.size)}^\n"
  CommandResult { exit_code: 2, stderr }
}

test "two dashes may come before the expression, but are a mistake inside it" with scenarios {
  marked = mistake("expected dice such as 2d6, or a number", "5 -", "- d6")
  with_tool(() => {
    expect run_command("5 -- d6") == marked
    expect run_command("-- 5 -- d6") == marked
    expect run_command("-- 5 - d6") == run_command("5-d6")
    expect run_command("--max-states 99 -- -d6") == run_command("0-d6")
    expect run_command(each("2d6 --", "2d6 -- -1", "--", "-- -- d6")).exit_code == 2
  })
}

test "the help lists every rule, + and vs, each with an example that works" with scenarios {
  with_tool(() => {
    help = run_command("--help").stdout
    for name in ["ro", "rr", "e", "kh", "kl", "cs", "cd", "cf", "+", "vs"] {
      line = help.lines().first_where(each => each.starts_with("{name} ")) else ""
      (example, _) = line.trim_prefix(name).trim().cut_text("  ")
      expect example.contains(name) and run_command(example).exit_code == 0
    }
  })
}

test "the number after e is how many times and never a face, and the help says so" with scenarios {
  stdout = """
    total  probability
        0  1/2
        1  3/8
        2  3/32
        3  3/128
        4  1/128
    average: 85/128

    """

  with_tool(() => {
    expect run_command("d4cs3+e3") == CommandResult { stdout }

    help = run_command(each("--help", "-h")).stdout
    expect help.contains("The number after e is how many times, and never a face.")
    expect help.contains("Only the top face can explode.")
  })
}

test "a color code is shown harmlessly, even after the first mistake" with scenarios {
  expected = "expected a rule (ro, rr, e, kh, kl, cs, cd or cf), +, - or vs"
  with_tool(() => {
    expect run_command("'2d6\u{1b}[8m+1'") == mistake(expected, "2d6", `\x1b[8m+1`)
    expect run_command("'d0+\u{1b}[1;31m2d6\u{1b}[0m'")
      == mistake("the number of sides can't be 0", "d", `0+\x1b[1;31m2d6\x1b[0m`)
  })
}

test "nothing that's typed comes back as a control character" with scenarios {
  colors: List<Text> = ["\u{1b}[m", "\u{1b}[8m", "\u{1b}[38;5;196m", "\u{9b}8m"]
  others: List<Text> = ["\u{1b}", "\u{1b}[2J", "\u{1b}]0;title\u{7}", "\u{8}\r\t\u{7f}", "\u{202e}"]
  places: List<Text> = [
    "_", "_2d6", "2d_6", "d0 + _ _", "d6 vs d6_", "-- _", "-_", "--_", "-h_", "--help=_",
    "d6 --max-states _", "d6 --max-states=_",
  ]

  with_tool(() => {
    for code in colors + others {
      for place in places {
        outcome = run_command(place.replace("_", "'{code}'"))
        expect outcome.exit_code == 2 and outcome.stdout == ""
        expect outcome.stderr.bytes.all(byte => byte is ' '..='~' | '\n')
      }
    }
  })
}

test "a reader that goes away ends the tool with 141" with scenarios {
  with_tool(() => {
    process = start_command("2d6")
    process.close_output()
    expect process.wait_for_exit(1m) == 141
  })
}
