import cli
import io
import system
import ./blueprint
import ./cycles
import ./forwarder { Buffers, Forwarder, Load }
import ./ledger { Ledger }
import ./lookout { Lookout, Watch }
import ./network
import ./plan { Plan }
import ./report { Detail }
import ./traffic { Outcome, ThreadCount }

// Messages only enter, move and leave by `try_move`, so its claims cover all of them.
claim never uses Buffers.push except [Forwarder.try_move]
claim never uses Buffers.pop except [Forwarder.try_move]
claim never uses Ledger.record_acceptance except [Forwarder.try_move]
claim never uses Ledger.record_arrival except [Forwarder.try_move]

// Only a thread that has seen a gridlock can tell the others to stop sending.
claim never uses Watch.raise_alarm except [Lookout.reports_gridlock]

const default_message_total = 100_000

// Checks a network of forwarding threads for circular buffer waits. FILE, or - for standard input,
// has lines of the form `link NODE NODE [CAPACITY]` and `route NODE NODE...`. To choose the escape
// trees yourself, add a line `tree PARENT CHILD` for each of their edges. To keep escape lanes off
// a link, add a line `nolane NODE NODE`.
data Options {
  all: Bool,  // don't shorten long lists
  command: Command,
}

type Command =
  | check(file: cli.FileOrDash)  // show dependencies, cycles, escape lanes and detours
  | run(file: cli.FileOrDash, Run)  // check, and then drive real threads with test traffic
  | plan(file: cli.FileOrDash)  // print the trees, node numbers, lanes and routes that may escape

data Run {
  messages: MessageCount?,  // how many each route sends (default: 100,000 shared among the routes)
  threads: ThreadCount = traffic.max_threads,  // the most threads to start, at one for each node
  no_escape: Bool,  // don't use escape lanes, to see whether the network freezes
}

type MessageCount = Int where it >= 1

Options is cli.Cli { command as "COMMAND" }
Run is cli.Cli

table Verdict  | exit_code: u8 {
  safe         | 0
  planned      | 0
  dangerous    | 1
  audit_failed | 4
}

const bad_input_code: u8 = 2
const lost_output_code: u8 = 3

fn check(plan: Plan, detail: Detail) -> Verdict {
  claim if succeeds {
    result == if cycles.has_cycle(plan.network) { :dangerous } else { :safe }
  }

  io.write_stdout(report.analysis(plan, detail) + report.remedy(plan, detail))
  if plan.has_cycle() { :dangerous } else { :safe }
}

fn run(plan: Plan, options: Run, detail: Detail) -> Verdict {
  // A run only exits with 0 if its ledger shows each message at its destination exactly once.
  claim if succeeds and result is :safe {
    any Ledger.audit(ledger) returned _ { ledger.has_no_strays() and ledger.has_no_losses() }
  }

  claim if succeeds and result is :safe { Outcome.ending returned :drained | :lucky }
  claim if succeeds and result is :dangerous { options.no_escape }

  // A network that can freeze is never left with an all-clear as the last word.
  claim if succeeds and result is :safe and options.no_escape and cycles.has_cycle(plan.network) {
    io.printed() is some(out) and out.ends_with("another run without lanes may freeze.\n")
  }

  // The run is judged by the number of messages that the user asked for.
  claim before Outcome.ending(_, judged_plan, judged_load) {
    judged_plan.network == plan.network
      and (options.messages is none or options.messages == judged_load.messages_per_route)
  }

  remedy: Text = if options.no_escape { report.no_remedy } else { report.remedy(plan, detail) }
  io.write_stdout(report.analysis(plan, detail) + remedy)

  load = Load {
    messages_per_route: options.messages
      else default_message_total.ceil_div(plan.network.routes.size),
    may_escape: not options.no_escape,
  }

  start = Clock.monotonic()
  outcome = traffic.run(plan, load, options.threads)
  elapsed = Clock.monotonic() - start

  ending = outcome.ending(plan, load)
  io.write_stdout(
    report.traffic_totals(plan, load, outcome, elapsed)
      + report.buffer_use(plan, outcome, detail)
      + report.conclusion(plan, outcome, ending, detail)
  )

  match ending {
    :drained | :lucky => :safe
    :frozen => :dangerous
    :faulty => :audit_failed
  }
}

fn perform(plan: Plan, options: Options) -> Verdict {
  detail: Detail = if options.all { :full } else { :brief }
  match options.command {
    :check(_) => check(plan, detail)
    :run(_, run_options) => run(plan, run_options, detail)
    :plan(_) => {
      io.write_stdout(blueprint.text(plan))
      :planned
    }
  }
}

fn complain(exit_code: u8, message: Str) -> u8 {
  io.report(exit_code, "gridlock: {system.unquoted_line(message)}")
}

fn main() -> u8 {
  options = cli.read<Options>("gridlock") catch e { return cli.report(e) }
  file = match options.command {
    :check(named) | :run(named, _) | :plan(named) => named
  }

  input = io.reader_or_stdin(file.path()).read_all() catch e {
    return complain(bad_input_code, "{e}")
  }

  plan = Plan(network.parse(input)) catch e { return complain(bad_input_code, e.message) }

  verdict = perform(plan, options) catch e {
    return complain(lost_output_code, "the report is incomplete: {e}")
  }

  verdict.exit_code
}
