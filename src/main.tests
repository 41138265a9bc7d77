// These tests run the real main on a simulated machine.
import server/scenarios { CommandResult, run_command, start_command }
import ./ranges { expect_true_range }

// Beside each scenario, NAME.txt, is what it prints: NAME.out, or with --trace, NAME.trace.
const samples = embed "../scenarios/"

const one_order = "lot aspirin 1\nnode web\nat 0 order rx1 via web aspirin 1\n"

fn sample(name: Str) -> Text {
  (_, bytes) = samples.first_where(file => file.0 == name) else panic("scenarios/ has no {name}")
  bytes.utf8_lossy()
}

// The names of the samples that have a file with this extension.
fn samples_with(extension: Str) -> List<Text> {
  samples.filter_map(file => file.0.strip_suffix(extension).map(name => "{name}"))
}

fn with_tool(scene: fn()) {
  scenarios.run(main, autostart: false, files: [("shop", "lot aspirin 1\n")], scene)
}

test "each sample scenario has a report saved beside it" {
  expect Set.of(samples_with(".txt")) == Set.of(samples_with(".out") + samples_with(".trace"))
}

test "each sample scenario prints what's saved beside it" with scenarios {
  (extension, command) = each((".out", "run sample"), (".trace", "run sample --trace"))
  name = each(samples_with(extension))
  with_tool(() => {
    scenarios.write_file("sample", sample("{name}.txt"))
    expect run_command(command) == CommandResult { stdout: sample(name + extension) }
  })
}

fn trimmed_lines(text: Str) -> List<Text> { text.lines().map(line => "{line.trim()}") }

test "a trace shows each packet" with scenarios {
  with_tool(() => {
    lines = trimmed_lines(run_command("run - --trace", input: one_order).stdout)
    expect lines.filter(line => line.ends_with("arrives")) == [
      "10 ms  rx1 record from web to aspirin arrives",
      "10 ms  rx1 w1 from web to aspirin arrives",
      "20 ms  rx1 answer-record from aspirin to web arrives",
      "20 ms  rx1 answer-w1 from aspirin to web arrives",
      "30 ms  rx1 verdict from web to aspirin arrives",
    ]
  })
}

test "a repeated packet is announced, and then arrives twice" with scenarios {
  with_tool(() => {
    input = one_order + "repeat rx1 w1 to aspirin after 7"
    lines = trimmed_lines(run_command("run - --trace", input: input).stdout)
    expect lines.filter(line => line.contains("rx1 w1 from")) == [
      "0 ms  rx1 w1 from web to aspirin will arrive again 7 ms later",
      "10 ms  rx1 w1 from web to aspirin arrives",
      "17 ms  rx1 w1 from web to aspirin arrives",
    ]
  })
}

test "a comment ends at a lone carriage return" with scenarios {
  with_tool(() => {
    input = "# A small shop\rlot aspirin 10 # a box\r\nnode web # the counter\r"
      + "at 0 order rx1 via web aspirin 2\nat 50 order rx2 via web aspirin 3\r"
    expect run_command("run -", input: input) == CommandResult { stdout: sample("small-shop.out") }
  })
}

test "a random scenario can be saved, and plays the same again" with scenarios {
  with_tool(() => {
    saved = run_command("random --seed 5 --orders 3 --lots 7 --scenario").stdout
    played = run_command("random --seed 5 --orders 3 --lots 7")
    expect played.exit_code == 0 and played == run_command("run -", input: saved)
    expect played != run_command("random --seed 6 --orders 3 --lots 7")
  })
}

test "--retry adds one line to a random scenario" with scenarios {
  with_tool(() => {
    command = "random --seed 7 --orders 2 --lots 2"
    saved = run_command("{command} --retry 50 --scenario").stdout
    expect saved == """
      seed 7
      latency 5 to 20
      lose 4%
      delay 8% by 1000
      repeat 4% after 1000

      lot aspirin 8
      lot insulin 5
      node web
      node app
      retry after 50 via web app

      at 125 order rx1 via app insulin 1 aspirin 3 aspirin 3 insulin 5
      at 188 order rx2 via web aspirin 1 insulin 4
      at 197 crash web for 230

      """
    expect run_command("{command} --scenario").stdout
      == saved.replace("retry after 50 via web app\n", "")
    expect run_command("{command} --retry 50") == run_command("run -", input: saved)
  })
}

test "--retry takes a wait from 1 to 60000" with scenarios {
  (wait, exit_code) = each((0, 2), (1, 0), (60_000, 0), (60_001, 2))
  with_tool(() => {
    expect run_command("random --orders 1 --retry {wait}").exit_code == exit_code
  })
}

test "a count that's out of range is refused with the range that's accepted" with scenarios {
  (option, range) = each(("--lots 4294967296", "1 to 4294967295"), ("--orders -1", "0 to 25000000"))
  with_tool(() => {
    refusal = run_command("random {option}")
    expect refusal.exit_code == 2 and refusal.stdout == "" and refusal.stderr.contains(range)
  })
}

// Only reads the option, since the largest runs are too large to play.
fn option_error(option: Str, value: Str) -> Text? {
  _ = cli.parse<RandomOptions>("lotcommit", [option, value]) catch e { return "{e}" }
  none
}

test "a message about an option offers just the numbers that it accepts" {
  option = each("--seed", "--orders", "--lots", "--retry")
  value = each("x", "-1", "0", "60001", "25000001", "4294967296", "18446744073709551616")
  if option_error(option, value) is some(message) and message.bytes.any(byte => byte.is_digit()) {
    expect_true_range(message, number => option_error(option, "{number}") is none)
  }
}

test "a fault that never happens is pointed out" with scenarios {
  with_tool(() => {
    input = one_order + "lose rx1 w1 to web"
    expect run_command("run -", input: input).stdout
      .contains("\nnote: a fault for rx1 w1 to web found no packet to happen to\n")
  })
}

test "two faults for the same packet that never happen are both pointed out" with scenarios {
  with_tool(() => {
    input = one_order + "lose rx1 w1 to aspirin\n".repeat(3)
    printed = run_command("run -", input: input).stdout
    expect printed.count("rx1 w1 from web to aspirin is lost") == 1
    expect printed.count("note: a fault for rx1 w1 to aspirin found no packet") == 2
  })
}

test "bad input prints one message, and exits with 2" with scenarios {
  with_tool(() => {
    expect run_command("run x")
      == CommandResult { exit_code: 2, stderr: "lotcommit: \"x\": no such file or folder\n" }
    expect run_command("run -", input: "\nlot aspirin")
      == CommandResult { exit_code: 2, stderr: "lotcommit: line 2: expected `lot NAME STOCK`\n" }
    scenarios.write_file("binary", [u8(255)])
    expect run_command("run binary")
      == CommandResult { exit_code: 2, stderr: "lotcommit: the scenario isn't UTF-8\n" }
    expect run_command("random --lots 0").exit_code == 2
    expect run_command("walk").exit_code == 2
  })
}

test "a retry that's timed before its order, or that has no wait, is refused" with scenarios {
  with_tool(() => {
    shop = "lot aspirin 10\nlot insulin 5\nnode web\nnode app\n"
    input = shop + "at 100 order rx1 via web aspirin 2\nat 99 retry rx1 via app\n"
    expect run_command("run -", input: input) == CommandResult {
      exit_code: 2,
      stderr: "lotcommit: line 6: a retry can't come before its order, and rx1 is placed at 100\n",
    }

    hasty = shop + "retry after 0 via web app\nat 0 order rx1 via web aspirin 2\n"
    expect run_command("run -", input: hasty) == CommandResult {
      exit_code: 2,
      stderr: "lotcommit: line 5: the wait before a retry is a whole number from 1 to 60000, not `0`\n",
    }
  })
}

test "a reader that goes away ends the tool with 141" with scenarios {
  with_tool(() => {
    process = start_command("run shop")
    process.close_output()
    expect process.wait_for_exit(1m) == 141
  })
}
