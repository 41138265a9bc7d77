import ./ranges { expect_true_range }
import ./scenario { Network }

const shop = "lot aspirin 10\nlot insulin 0\nnode web\nat 0 order rx1 via web aspirin 1\n"

test "a scenario with every statement" {
  scenario = parse("""
    # A comment, and then a blank line.

    lot aspirin 10  # Another comment.
    lot paracétamol 4294967295
    node web
    latency 5 to 20
    seed 7
    retry after 60000 via web aspirin
    lose 99%
    delay 100% by 70
    repeat 3% after 80
    at 9 order rx1 via web paracétamol 2 aspirin 3 paracétamol 1
    at 5 crash web for 100
    at 30 recover rx1 via aspirin
    at 9 retry rx1 via paracétamol
    lose rx1 verdict to aspirin
    delay rx1 w2 to aspirin by 50
    repeat rx1 answer-w3 to web after 60
    """)
  transaction = Transaction { number: 0, keeper: 1 }
  sent: List<Write> = [
    Write { lot: 1, sequence: 1, quantity: 2 },
    Write { lot: 0, sequence: 2, quantity: 3 },
    Write { lot: 1, sequence: 3, quantity: 1 },
  ]

  expect scenario.nodes.map(node => node.stock) == [10, 4294967295, none]
  expect scenario.orders
    == [Order { name: "rx1", time: 9, transaction, coordinator: 2, writes: sent }]
  expect scenario.cues == [
    Cue { time: 9, act: :order(0) },
    Cue { time: 5, act: :crash(2, 100) },
    Cue { time: 30, act: :recover(0, transaction) },
    Cue { time: 9, act: :retry(0, 1) },
  ]
  expect scenario.faults == [
    Fault { target: Target { transaction, name: :verdict, to: 0 }, mishap: :loss },
    Fault { target: Target { transaction, name: :write(2), to: 0 }, mishap: :delay(50) },
    Fault { target: Target { transaction, name: :answer_write(3), to: 2 }, mishap: :repeat(60) },
  ]
  expect scenario.retry_plan == RetryPlan { first_wait: 60_000, nodes: [2, 0] }
  expect scenario.network == Network {
    seed: 7,
    latency: Latency { least: 5, most: 20 },
    loss_percent: 99,
    delays: Risk { percent: 100, longest: 70 },
    repeats: Risk { percent: 3, longest: 80 },
  }
}

test "of two lines about the same part of the network, the later counts" {
  earlier = "seed 2\nlatency 1 to 2\nlose 3%\ndelay 4% by 5\nrepeat 6% after 7\n"
  later = "seed 3\nlatency 8\nlose 9%\ndelay 10% by 11\nrepeat 12% after 13\n"
  expect parse(earlier + later).network == parse(later).network
}

table Ending      | text: Str {
  line_feed       | "\n"
  carriage_return | "\r"
  both            | "\r\n"
}

type Filling = blank | comment | statement | statement_and_comment

test "each ending ends exactly one line, however they're mixed" (lines: List<(Filling, Ending)>) {
  var text = "", names = List<Text>()
  for at, (filling, ending) in lines {
    if filling is :statement | :statement_and_comment {
      names.push("n{at}")
      text.add("node n{at}")
    }

    if filling is :comment | :statement_and_comment { text.add("# node hidden") }

    // With nothing between them, a carriage return and a line feed would be one ending.
    if text.ends_with("\r") and ending is :line_feed { text.add(" ") }
    text.add(ending.text)
  }

  expect parse(text).nodes.map(node => node.name) == names
  expect parse(text + "node") fails BadLine {
    number: lines.size + 1,
    problem: "expected `node NAME`",
  }
}

// What's wrong with the last of these lines, when they're added to the shop.
fn problem_with(lines: Str) -> Text? {
  text = shop + lines
  _ = parse(text) catch bad {
    expect bad.number == text.lines().size
    return bad.problem
  }

  none
}

test problem_with {
  "latency 0"                           => none
  "lot gauze"                           => "expected `lot NAME STOCK`"
  "lot gauze -1"                        => "a stock is a whole number from 0 to 4294967295, not `-1`"
  "lot gauze 4294967296"                => "a stock is a whole number from 0 to 4294967295, not `4294967296`"
  "lot web 1"                           => "there's already a node named `web`"
  "node a\u{1b}b"                       => "a name can't have control characters"
  "at 1 order \u{1b} via web aspirin 1" => "a name can't have control characters"
  "at 1 order rx1 via web aspirin 1"    => "there's already an order named `rx1`"
  "at 1 order rx2 via web web 1"        => "`web` isn't a lot"
  "at 1 order rx2 via web aspirin 0"    => "a quantity is a whole number from 1 to 4294967295, not `0`"
  "at 1 crash app for 5"                => "no earlier line has a lot or node named `app`"
  "at 1 recover rx2 via web"            => "no earlier line has an order named `rx2`"
  "at 1 retry rx2 via web"              => "no earlier line has an order named `rx2`"
  "at 1 retry rx1 via app"              => "no earlier line has a lot or node named `app`"
  "retry after 1 via aspirin"           => none
  "retry after 0 via web"               => "the wait before a retry is a whole number from 1 to 60000, not `0`"
  "retry after 60001 via web"           => "the wait before a retry is a whole number from 1 to 60000, not `60001`"
  "retry after 5 via"                   => "expected `retry after TIME via NODE...`"
  "retry after 5 via web app"           => "no earlier line has a lot or node named `app`"
  "retry after 5 via web aspirin web"   => "`web` is listed twice"
  "at x retry rx1 via web"              => "the time of a retry of rx1 is a whole number from 0 to 4294967295, not `x`"
  "latency x"                           => "a time in milliseconds is a whole number from 0 to 4294967295, not `x`"
  "latency x to 3"                      => "the shortest latency is a whole number from 0 to 3, not `x`"
  "latency -1 to 7"                     => "the shortest latency is a whole number from 0 to 7, not `-1`"
  "latency x to y"                      => "a time in milliseconds is a whole number from 0 to 4294967295, not `y`"
  "latency 9 to 3"                      => "the longest latency is a whole number from 9 to 4294967295, not `3`"
  "lose rx1 w2 to aspirin"              => "rx1 has no packet `w2`, only record, check-record, answer-record, verdict, w1, check-w1, answer-w1"
  "lose 100%"                           => "this percentage is a whole number from 0 to 99, not `100`"
  "delay 101% by 5"                     => "this percentage is a whole number from 0 to 100, not `101`"
  "repeat 5 after 5"                    => "expected a chance such as 5%, not `5`"
  "seed x"                              => "a seed is a whole number from 0 to 18446744073709551615, not `x`"
}

const later_order = "at 100 order rx2 via web aspirin 1\n"

test "a retry with several mistakes is told of one, by a fixed precedence" {
  bad_time = "the time of a retry of rx2 is a whole number from 100 to 4294967295, not `soon`"
  (line, beginning) = each(
    ("at soon retry rx2 via web", bad_time),
    ("at soon retry rx2 via app", bad_time),
    ("at soon retry rx2", bad_time),
    ("at soon retry rx3", "no earlier line has an order named `rx3`"),
    ("at soon retry", "a time in milliseconds is"),
    ("at 99 retry rx2", "expected `at TIME order"),
    ("at 99 retry rx3", "expected `at TIME order"),
    ("at 99 retry rx3 via app", "no earlier line has an order named `rx3`"),
    ("at 99 retry rx2 via app", "a retry can't come before its order, and rx2 is placed at 100"),
  )
  expect problem_with(later_order + line) is some(message) and message.starts_with(beginning)
}

test "a message about a number offers just the ones that are accepted in its place" {
  line = each(
    "lot gauze N",
    "at N order rx3 via web aspirin 1",
    "at 1 order rx3 via web aspirin N",
    "at N retry rx2 via web",
    "at N recover rx2 via web",
    "at N crash web for 1",
    "at 1 crash web for N",
    "retry after N via web",
    "delay rx1 w1 to aspirin by N",
    "repeat rx1 w1 to aspirin after N",
    "lose N%",
    "delay N% by 1",
    "delay 1% by N",
    "repeat N% after 1",
    "repeat 1% after N",
    "latency N",
    "latency N to 7",
    "latency 7 to N",
    "seed N",
  )
  text = later_order + line
  message = problem_with(text.replace("N", each("x", "-1", "18446744073709551616")))
    else panic("that's in no range")
  expect_true_range(message, number => problem_with(text.replace("N", "{number}")) is none)
}

test "an order needs whole pairs, and at least one" {
  line = "at 1 order rx2 via web" + each("", " aspirin", " aspirin 1 insulin")
  expect problem_with(line) is some(message)
    and message.starts_with("expected `at TIME order NAME via NODE LOT QUANTITY...`")
}

expect problem_with("sell 3") is some(message)
  and message.starts_with("`sell` isn't a statement, which begins with one of: lot,")
