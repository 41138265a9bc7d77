// The command: it reads or makes up a scenario, plays it, and prints the report.
import cli
import io
import system
import ./generator
import ./parser
import ./report
import ./scenario { CustomerWait }
import ./simulation

// Simulates pharmacy stock transactions that commit in one round, through crashes and late packets.
type Command =
  | run(file: cli.FileOrDash, RunOptions)  // play a scenario file, or - for standard input
  | random(RandomOptions)                  // make up a scenario, and play it

data RunOptions {
  trace: Bool,  // print every packet too
}

data RandomOptions {
  seed: u64 = 1,                     // the same seed gives the same run
  orders: generator.OrderCount = 8,  // how many orders are placed
  lots: generator.LotCount = 3,      // how many lots there are
  retry: CustomerWait?,              // customers who hear nothing for TIME ms retry
  trace: Bool,                       // print every packet too
  scenario: Bool,                    // print the scenario, and don't play it
}

Command is cli.Cli
RandomOptions is cli.Cli { retry as "--retry TIME" }
RunOptions is cli.Cli

// Each holds the message for the user.
type Failure = bad_input(Text) | lost_output(Text)

fn read_scenario(file: cli.FileOrDash) -> Text {
  bytes = io.reader_or_stdin(file.path()).read_all() catch e { fail Failure.bad_input("{e}") }
  bytes.into_text() else fail Failure.bad_input("the scenario isn't UTF-8")
}

fn play(text: Str, is_trace: Bool) -> Text {
  scenario = parser.parse(text) catch bad {
    fail Failure.bad_input("line {bad.number}: {bad.problem}")
  }

  report.describe(scenario, simulation.run(scenario), is_trace)
}

fn obey(command: Command) {
  output = match command {
    :run(file, options) => play(read_scenario(file), options.trace)
    :random(options) => {
      text = generator.generate(options.seed, options.orders, options.lots, options.retry)
      if options.scenario { text } else { play(text, options.trace) }
    }
  }

  io.with_stdout(add => add(output)) catch e {
    fail Failure.lost_output("the output is incomplete: {e.text()}")
  }
}

fn main() -> u8 {
  command = cli.read<Command>("lotcommit") catch e { return cli.report(e) }
  obey(command) catch failure {
    (exit_code, message) = match failure {
      :bad_input(message) => (u8(2), message)
      :lost_output(message) => (u8(3), message)
    }

    return io.report(exit_code, "lotcommit: {system.unquoted_line(message)}")
  }

  0
}
