// What a cancel does, and when it's refused. What it means for a pause or a later crash is tested
// in outages.tests and crashes.tests.
import server/scenarios { run_command }
import ./main { printed, with_tool }
import ./recovery
import ./simulation { Settings }
import ./test_moves { SmallMove, broken, good_link, play, reads_without_a_move, small_machine }

test "a cancel goes ahead of the switch, and later writes make copies stale" with scenarios {
  options = "--precopy 4 --cancel 4 --latency 2 --lookahead 0"
  input = "pages 8\nread 5 0\nwrite 0 0 7\ncompute 4\nwrite 2 1 9\nread 7 1\nread 0 0"
  with_tool(() => {
    expect run_command(options, input: input) == printed("""
      Trace        finished at tick 9, 6 of 6 steps run
      Move         unfinished, 2 of 8 pages arrived
      Pre-copy     4 sent, 2 stale
      Switch       never
      Cancel       at tick 4
      Stalls       0
      Pages sent   4 (0 demanded, 0 predicted, 4 background)
      Late copies  0 ignored
      Pauses       0
      Crashes      none
      Recovery     not needed
      """)
  })
}

test "a cancel keeps the machine at the source, or else changes nothing" (drawn: SmallMove) {
  move = each(drawn.variants([:precopy, :crashes]))
  at = drawn.cancel_at
  uncancelled = move.outcome()
  outcome = move.with_cancel(at).outcome()
  is_too_late = uncancelled.ticks_of(:switched).any(tick => tick < at)
    or uncancelled.ticks_of(:crashed(:source)).any(tick => tick <= at)
  if move.precopy == 0 or is_too_late {
    expect outcome.history.filter(((_, event)) => event is not :cancel_refused)
      == uncancelled.history
    expect outcome.end.reads() == uncancelled.end.reads()
    expect recovery.judge(outcome.end) == recovery.judge(uncancelled.end)
    return
  }

  expect outcome.ticks_of(:cancelled) == [at]
  expect outcome.history.filter(((tick, _)) => tick < at)
    == uncancelled.history.filter(((tick, _)) => tick < at)
  for (tick, event) in outcome.history {
    if tick >= at {
      expect event is :cancelled
        | :ran(_)
        | :trace_finished
        | :installed(_)
        | :late_copy_ignored(_)
        | :lost_on_the_way
        | :crashed(_)
    }
  }

  expect outcome.end.source.original.pages.size == small_machine
  if not outcome.end.crashed.has(:source) {
    expect outcome.end.reads() == reads_without_a_move(move.steps())
  }
}

test "a cancel is refused without pre-copy" with scenarios {
  options = "--cancel 1 --latency 2 --lookahead 0"
  input = "pages 2\nread 1 0"
  with_tool(() => {
    expect run_command(options, input: input) == printed("""
      Trace        finished at tick 4, 1 of 1 step run
      Move         finished at tick 5, 2 of 2 pages arrived
      Cancel       refused at tick 1
      Stalls       1 (3 ticks in all, longest 3)
      Pages sent   2 (0 demanded, 0 predicted, 2 background)
      Late copies  0 ignored
      Pauses       0
      Crashes      none
      Recovery     not needed
      """)
  })
}

test "a cancel is refused in the tick of the source's crash, and the pause stays open"
    with scenarios {
  options = "--precopy 9 --latency 2 --outage 3 5 --crash-source 5 --cancel 5 --log"
  with_tool(() => {
    expect run_command(options, input: "pages 3\ncompute 20\n") == printed("""
      0: machine runs compute 20
      0: source sends page 0 (background)
      1: source sends page 1 (background)
      2: destination installs page 0
      2: source sends page 2 (background)
      3: connection breaks, and the move pauses
      5: source crashes
      5: cancel is refused
      Trace        unfinished, 1 of 1 step run
      Move         unfinished, 1 of 3 pages arrived
      Pre-copy     3 sent, 0 stale
      Switch       never
      Cancel       refused at tick 5
      Stalls       0
      Pages sent   3 (0 demanded, 0 predicted, 3 background)
      Late copies  0 ignored
      Pauses       1 that never ended
      Crashes      source at tick 5
      Recovery     impossible: the machine never reached the destination
      """)
  })
}

// The handover goes at tick 2. The outages lose it on its way, or lose its answer.
test "a cancel is refused while the handover is unanswered, so each step still runs once" {
  link = each(good_link, broken(3, 20), broken(8, 20))
  at = each(3..12)
  input = "pages 1\n" + "compute 1\n".repeat(30)
  outcome = play(input, Settings { ..link, precopy: 2, cancel_at: at })
  expect outcome.ticks_of(:cancel_refused) == [at]
  expect outcome.ticks_of(:ran(:compute(1))).size == 30 and outcome.end.source.has_released()
}

test "a cancel is refused once the handover has been answered" with scenarios {
  options = "--precopy 5 --cancel 14 --latency 2 --lookahead 0 --page-interval 2"
  input = "pages 8\nread 5 0\nwrite 0 0 7\ncompute 4\nread 1 0\nread 7 1\nread 0 0"
  with_tool(() => {
    expect run_command(options, input: input) == printed("""
      Trace        finished at tick 16, 6 of 6 steps run
      Move         finished at tick 20, 8 of 8 pages arrived
      Pre-copy     3 sent, 1 stale
      Switch       at tick 5, stopped for 2 ticks
      Cancel       refused at tick 14
      Stalls       1 (5 ticks in all, longest 5)
      Pages sent   9 (1 demanded, 0 predicted, 8 background)
      Late copies  0 ignored
      Pauses       0
      Crashes      none
      Recovery     not needed
      """)
  })
}

fn log_with(options: Str) -> Text {
  run_command("--log --reads --latency 1 {options}", input: "pages 1\ncompute 3").stdout
}

test "the log shows a cancel or its refusal, unless everything has finished" with scenarios {
  with_tool(() => {
    expect log_with("--precopy 9 --cancel 2 --outage 2 5") == """
      0: machine runs compute 3
      0: source sends page 0 (background)
      1: destination installs page 0
      2: source cancels the move, and keeps the machine
      3: machine finishes its trace

      """
    expect log_with("--precopy 9 --cancel 4") == """
      0: machine runs compute 3
      0: source sends page 0 (background)
      1: destination installs page 0
      2: source stops the machine for the switch
      2: source sends the handover
      3: destination gets the handover, and takes over the machine
      4: machine finishes its trace
      4: source releases its memory
      4: cancel is refused

      """
    expect log_with("--precopy 9 --cancel 5") == log_with("--precopy 9")
    expect log_with("--precopy 9 --cancel 50 --crash-source 0")
      == "0: source crashes\n50: cancel is refused\n"
  })
}
