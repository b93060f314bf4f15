// The report as the tool prints it: examples first, and then comparisons with its plain model.
import server/scenarios { run_command }
import ./events { Host }
import ./main { printed, with_tool }
import ./report_model { expected_report }
import ./test_moves { Extra, SmallMove, small_machine }

test "the report shows stalls and pages sent" with scenarios {
  with_tool(() => {
    expect run_command("small") == printed("""
      Trace        finished at tick 24, 4 of 4 steps run
      Move         finished at tick 109, 100 of 100 pages arrived
      Stalls       2 (20 ticks in all, longest 10)
      Pages sent   100 (2 demanded, 93 predicted, 5 background)
      Late copies  0 ignored
      Pauses       0
      Crashes      none
      Recovery     not needed
      """)
  })
}

test "the report shows where a crash stopped the machine" with scenarios {
  with_tool(() => {
    expect run_command("small --crash-source 12") == printed("""
      Trace        unfinished, 1 of 4 steps run
      Move         unfinished, 12 of 100 pages arrived
      Stalls       1 (10 ticks in all, longest 10), and 1 that never ended
      Pages sent   12 (1 demanded, 6 predicted, 5 background)
      Late copies  0 ignored
      Pauses       0
      Crashes      source at tick 12
      Recovery     impossible: 88 pages never arrived
      """)
  })
}

fn arguments_for(move: SmallMove) -> Text {
  var line = "--latency {move.latency} --jitter {move.jitter else 0} --seed {move.seed}"
  line.add(" --loss {move.loss} --duplication {move.duplication}")
  line.add(" --page-interval {move.page_interval} --lookahead {move.lookahead else 0}")
  if move.precopy > 0 { line.add(" --precopy {move.precopy}") }
  if move.has_cancel { line.add(" --cancel {move.cancel_at}") }
  for (start, length) in move.outages { line.add(" --outage {start} {length}") }
  if move.source_crash is some(at) { line.add(" --crash-source {at}") }
  if move.destination_crash is some(at) { line.add(" --crash-destination {at}") }
  line
}

fn check_report(move: SmallMove) {
  input = "pages {small_machine}\n" + move.steps().map(step => step.line()).join("\n")
  expect run_command(arguments_for(move), input: input) == printed(expected_report(move))
}

fn check_with_and_without_crashes(drawn: SmallMove, extras: [Extra]) {
  with_tool(() => {
    check_report(drawn.with_only(extras))
    check_report(drawn.with_only(extras + [:crashes]))
  })
}

// Stet gives each test a fixed amount of work, so one test would try far fewer moves than three do.
test "on any link, the report agrees with a plain model" (drawn: SmallMove) with scenarios {
  check_with_and_without_crashes(drawn, [])
}

test "with pre-copy too, the report agrees with the model" (drawn: SmallMove) with scenarios {
  check_with_and_without_crashes(drawn, [:precopy])
}

test "with a cancel too, the report agrees with the model" (drawn: SmallMove) with scenarios {
  check_with_and_without_crashes(drawn, [:precopy, :cancel])
}

const bumpy_move = SmallMove {
  small_steps: [:read(11, 0), :write(4, 1, 7), :compute(3)],
  latency: 2,
  jitter: 2,
  loss: 20,
  duplication: 30,
  page_interval: 1,
  lookahead: 2,
  seed: 1,
  outages: [(0, 2), (12, 4), (16, 2)],
}

// Generated crashes seldom fall on the very tick at which a stall or a pause begins or ends.
test "the report agrees with the model at each tick of a crash" with scenarios {
  move = SmallMove { ..bumpy_move, precopy: each<u8>(0, 4, 13) }
  with_tool(() => {
    for at in 0..50 {
      for host in Host.all { check_report(move.with_crash(host, u16(at))) }
    }
  })
}

test "the report agrees with the model at each tick of a cancel" with scenarios {
  move = SmallMove {
    ..bumpy_move,
    precopy: each<u8>(0, 4, 13),
    source_crash: each<u16?>(none, 14),
    destination_crash: each<u16?>(none, 14, 18),
  }

  with_tool(() => {
    for at in 0..25 { check_report(move.with_cancel(u8(at))) }
  })
}
