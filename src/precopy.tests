// Pre-copy, the switch and the handover. precopy_model.tests compares them with a plain model.
import server/scenarios { run_command }
import ./main { printed, with_tool }
import ./network { Conditions }
import ./simulation { Settings }
import ./test_moves { SmallMove, good_link, play, reads_without_a_move }

test "a stale page is sent again after the switch, and a compute carries on" with scenarios {
  options = "--precopy 5 --latency 2 --lookahead 0 --page-interval 2"
  input = "pages 8\nread 5 0\nwrite 0 0 7\ncompute 4\nread 1 0\nread 7 1\nread 0 0"
  with_tool(() => {
    expect run_command(options, input: input) == printed("""
      Trace        finished at tick 16, 6 of 6 steps run
      Move         finished at tick 20, 8 of 8 pages arrived
      Pre-copy     3 sent, 1 stale
      Switch       at tick 5, stopped for 2 ticks
      Stalls       1 (5 ticks in all, longest 5)
      Pages sent   9 (1 demanded, 0 predicted, 8 background)
      Late copies  0 ignored
      Pauses       0
      Crashes      none
      Recovery     not needed
      """)
  })
}

test "the switch comes early once every current copy is confirmed" with scenarios {
  options = "--precopy 100 --latency 2 --lookahead 0"
  input = "pages 3\nread 0 0\nwrite 0 0 7\nwrite 1 0 100\ncompute 30\nread 0 0"
  with_tool(() => {
    expect run_command(options, input: input) == printed("""
      Trace        finished at tick 36, 5 of 5 steps run
      Move         finished at tick 12, 3 of 3 pages arrived
      Pre-copy     5 sent, 2 stale
      Switch       at tick 8, stopped for 2 ticks
      Stalls       0
      Pages sent   5 (0 demanded, 0 predicted, 5 background)
      Late copies  0 ignored
      Pauses       0
      Crashes      none
      Recovery     not needed
      """)
  })
}

test "outages delay the switch, and lose the handover and its answer" with scenarios {
  options = "--precopy 4 --latency 2 --lookahead 0 --outage 3 3 --outage 7 3 --outage 13 2"
  input = "pages 3\ncompute 1\nwrite 0 0 7\ncompute 10\nwrite 0 0 8\nread 0 0"
  with_tool(() => {
    expect run_command(options, input: input) == printed("""
      Trace        finished at tick 20, 5 of 5 steps run
      Move         finished at tick 21, 3 of 3 pages arrived
      Pre-copy     3 sent, 1 stale
      Switch       at tick 6, stopped for 6 ticks
      Stalls       0
      Pages sent   10 (0 demanded, 0 predicted, 10 background)
      Late copies  1 ignored
      Pauses       3 (8 ticks in all, longest 3)
      Crashes      none
      Recovery     not needed
      """)
  })
}

test "a trace that ends at the switch has finished, and the log shows the handover" with scenarios {
  with_tool(() => {
    input = "pages 1\nread 0 0\nwrite 0 0 7"
    expect run_command("--precopy 2 --latency 1 --log", input: input) == printed("""
      0: machine runs read 0 0
      0: source sends page 0 (background)
      1: destination installs page 0
      1: machine runs write 0 0 7
      1: source sends page 0 (background)
      2: destination installs page 0
      2: machine finishes its trace
      2: source stops the machine for the switch
      2: source sends the handover
      3: destination gets the handover, and takes over the machine
      4: source releases its memory
      Trace        finished at tick 2, 2 of 2 steps run
      Move         finished at tick 4, 1 of 1 page arrived
      Pre-copy     2 sent, 1 stale
      Switch       at tick 2, stopped for 1 tick
      Stalls       0
      Pages sent   2 (0 demanded, 0 predicted, 2 background)
      Late copies  0 ignored
      Pauses       0
      Crashes      none
      Recovery     not needed
      """)

    log = run_command("--precopy 2 --latency 1 --page-interval 5 --log", input: input).stdout
    expect log.contains("\n3: destination drops a stale copy of page 0\n")
  })
}

test "a lost handover is repeated after the longest round trip" {
  conditions = Conditions { latency: 2, jitter: 1, loss: 99 }
  outcome = play("pages 1", Settings { conditions, precopy: 4 })
  expect outcome.ticks_of(:handover_sent)[..3] == [4, 10, 16] and outcome.end.source.has_released()
}

test "after the switch, stale pages go in order, until a demand and its hint arrive" {
  input = "pages 100\ncompute 2\nwrite 1 0 7\nwrite 0 0 7\nread 90 0"
  outcome = play(input, Settings { ..good_link, precopy: 4 })
  expect outcome.ticks_of(:sent(0, :background)) == [0, 4]
  expect outcome.ticks_of(:sent(1, :background)) == [1, 5]
  expect outcome.ticks_of(:sent(90, :demanded)) == [14]
  expect outcome.ticks_of(:sent(91, :predicted)) == [15]
}

test "with pre-copy, each step runs once, on one host at a time, and reads as it should" (
  drawn: SmallMove,
) {
  move = SmallMove { ..drawn.plain(), precopy: max(drawn.precopy, 1) }
  outcome = move.outcome()
  expect outcome.end.reads() == reads_without_a_move(move.steps())
  expect outcome.history.filter_map(((_, event)) => if event is :ran(step) { step } else { none })
    == move.steps()
  expect outcome.ticks_of(:trace_finished).size == 1
  [switched] = outcome.ticks_of(:switched) else panic("there has to be one switch")
  [resumed] = outcome.ticks_of(:handover_arrived) else panic("the machine has to arrive once")
  [released] = outcome.ticks_of(:released) else panic("the source has to release once")
  expect switched < resumed < released
  for (tick, event) in outcome.history {
    if event is :ran(_) { expect tick < switched or tick >= resumed }
    if event is :stalled(_) { expect tick >= resumed }
    if event is :installed(_) { expect tick < released }
  }
}

// Jitter lets a stale copy come after the handover or a newer copy, and a stale confirmation come
// after a newer copy was sent.
test "no stale copy is used, however the messages are reordered" {
  input =
    "pages 2\n" + List.filled_by(12, n => "write {n % 2} 0 {n}\nread {1 - n % 2} 0\n").join("")
  conditions = Conditions { latency: 1, jitter: 30, loss: 20, duplication: 60 }
  var drops = 0
  for seed in 0..300 {
    outcome = play(input, Settings { conditions, precopy: 1 + seed % 24, seed })
    expect outcome.end.reads() == [100, 0, 1, 2, 3, 4, 5, 6, 7, 8, 9, 10]
    drops += outcome.history.count(((_, event)) => event is :dropped(_))
  }

  expect drops > 0
}

test "if nothing is lost, pre-copy repeats nothing that's still current" (drawn: SmallMove) {
  move = SmallMove { ..drawn.plain(), precopy: max(drawn.precopy, 1), loss: 0, outages: [] }
  outcome = move.outcome()
  expect outcome.ticks_of(:handover_sent) == outcome.ticks_of(:switched)
  expect not outcome.history.any(((_, event)) => event is :timed_out(_))
}
