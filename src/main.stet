import cli
import io
import system
import ./network
import ./plan { Plan }
import ./report { Detail }

// Checks a network of forwarding threads for circular buffer waits. FILE, or - for standard input,
// has lines of the form `link NODE NODE [CAPACITY]` and `route NODE NODE...`.
data Options {
  all: Bool,  // don't shorten long lists
  command: Command,
}

type Command =
  | check(file: cli.FileOrDash)  // show dependencies, cycles, escape lanes and detours

Options is cli.Cli { command as "COMMAND" }

table Verdict | exit_code: u8 {
  safe        | 0
  dangerous   | 1
}

const bad_input_code: u8 = 2
const lost_output_code: u8 = 3

fn check(plan: Plan, detail: Detail) -> Verdict {
  io.write_stdout(report.analysis(plan, detail) + report.remedy(plan, detail))
  if plan.is_dangerous.has(true) { :dangerous } else { :safe }
}

fn complain(exit_code: u8, message: Str) -> u8 {
  io.report(exit_code, "gridlock: {system.unquoted_line(message)}")
}

fn main() -> u8 {
  options = cli.read<Options>("gridlock") catch e { return cli.report(e) }
  :check(file) = options.command
  input = io.reader_or_stdin(file.path()).read_all() catch e {
    return complain(bad_input_code, "{e}")
  }

  given = network.parse(input) catch e { return complain(bad_input_code, e.message) }

  detail: Detail = if options.all { :full } else { :brief }
  verdict = check(Plan(given), detail) catch e {
    return complain(lost_output_code, "the report is incomplete: {e}")
  }

  verdict.exit_code
}
