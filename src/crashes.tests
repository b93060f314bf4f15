// What a crash stops, and when it doesn't happen. The verdict is tested in recovery.tests.
import server/scenarios { run_command }
import ./events { Host }
import ./main { printed, with_tool }
import ./memory
import ./simulation { Settings }
import ./test_moves { crashing, good_link, play }

test "after the source crashes, the machine runs on the pages that were sent" {
  outcome = play("pages 9\nread 2 0\nread 3 0\nread 0 0", crashing(:source, 3))
  expect outcome.end.destination.machine.reads == [200]
  expect outcome.end.destination.machine.state == :stalled(3)
}

test "after the destination crashes, the machine stops and the source keeps its memory" {
  outcome = play("pages 9\nread 0 1\nread 0 2", crashing(:destination, 6))
  expect outcome.end.destination.machine.reads == [1]
  expect outcome.end.source.original.pages == memory.initial(9)
}

test "the source keeps its memory if the destination confirms it and then crashes" with scenarios {
  input = "pages 1\ncompute 100\nread 0 0\n"
  with_tool(() => {
    expect run_command("--crash-destination 6", input: input) == printed("""
      Trace        unfinished, 1 of 2 steps run
      Move         unfinished, 1 of 1 page arrived
      Stalls       0
      Pages sent   1 (0 demanded, 0 predicted, 1 background)
      Late copies  0 ignored
      Pauses       0
      Crashes      destination at tick 6
      Recovery     possible: the source has every page, and none has changed
      """)
  })
}

test "the source keeps its memory if the handover's answer is due at the crash" with scenarios {
  options = "--precopy 10 --latency 2 --lookahead 0 --crash-destination 8"
  input = "pages 1\ncompute 4\nwrite 0 0 7\ncompute 20\nread 0 0\n"
  with_tool(() => {
    expect run_command(options, input: input) == printed("""
      Trace        unfinished, 3 of 4 steps run
      Move         unfinished, 1 of 1 page arrived
      Pre-copy     1 sent, 0 stale
      Switch       at tick 4, stopped for 2 ticks
      Stalls       0
      Pages sent   1 (0 demanded, 0 predicted, 1 background)
      Late copies  0 ignored
      Pauses       0
      Crashes      destination at tick 8
      Recovery     impossible: 1 page had changed at the destination
      """)
  })
}

test "a crash doesn't happen once the trace and the move have finished" {
  host = each(Host.all)
  expect play("pages 1\ncompute 20", crashing(host, 20)).end.crashed == [host]
  expect play("pages 1\ncompute 20", crashing(host, 21)).end.crashed == []
}

test "a crash doesn't happen once the trace has finished and the move has been cancelled" {
  host = each(Host.all)
  (length, cancel_at) = each((2, 6), (6, 2), (6, 6))
  settings = Settings { ..good_link, precopy: 50, cancel_at }
  expect play("pages 9\ncompute {length}", crashing(host, 6, settings)).end.crashed == [host]
  end = play("pages 9\ncompute {length}", crashing(host, 7, settings)).end
  expect end.crashed == [] and end.destination.machine.pages.missing_count == 9 - cancel_at
}

test "pages on their way arrive after a cancel, and a late crash doesn't happen" with scenarios {
  options = "--precopy 50 --cancel 5 --latency 2 --lookahead 0 --crash-source 6"
  input = "pages 8\nread 1 0\nwrite 7 0 1"
  with_tool(() => {
    expect run_command(options, input: input) == printed("""
      Trace        finished at tick 2, 2 of 2 steps run
      Move         unfinished, 5 of 8 pages arrived
      Pre-copy     5 sent, 0 stale
      Switch       never
      Cancel       at tick 5
      Stalls       0
      Pages sent   5 (0 demanded, 0 predicted, 5 background)
      Late copies  0 ignored
      Pauses       0
      Crashes      none
      Recovery     not needed
      """)
  })
}
