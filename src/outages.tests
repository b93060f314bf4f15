// What an outage loses, which outages are pauses, when a pause ends, and when another is logged.
import server/scenarios { run_command }
import ./events { Host }
import ./main { printed, with_tool }
import ./memory { Address }
import ./network { Conditions }
import ./simulation { Settings, count_on_the_way, drive }
import ./test_moves { Few, SmallMove, broken, crashing, play, small_machine }

test "nothing crosses a broken connection" (drawn: SmallMove) {
  move = each(drawn.variants([:precopy]))
  for (tick, event) in move.outcome().history {
    if event is :sent(_, _)
        | :demanded(_)
        | :installed(_)
        | :released
        | :switched
        | :handover_sent
        | :handover_arrived {
      expect not move.is_broken_at(tick)
    }
  }
}

test "the machine writes during a break, and the page that's sent again doesn't undo that" {
  outcome = play("pages 1\ncompute 8\nwrite 0 3 42\ncompute 100\nread 0 3", broken(7, 20))
  expect outcome.ticks_of(:ran(:write(Address { page: 0, word: 3 }, 42))) == [8]
  expect outcome.ticks_of(:late_copy_ignored(0)) == [32]
  expect outcome.end.destination.machine.reads == [42]
}

test "a break still loses what a crashed host had sent" {
  outcome = play("pages 3", crashing(:source, 3, broken(6, 1)))
  expect outcome.end.destination.machine.pages.missing_count == 2
}

test "outages that overlap make one pause" with scenarios {
  with_tool(() => {
    expect run_command("small --outage 20 30 --outage 0 25 --outage 100 10") == printed("""
      Trace        finished at tick 74, 4 of 4 steps run
      Move         finished at tick 179, 100 of 100 pages arrived
      Stalls       2 (70 ticks in all, longest 60)
      Pages sent   110 (2 demanded, 103 predicted, 5 background)
      Late copies  5 ignored
      Pauses       2 (60 ticks in all, longest 50)
      Crashes      none
      Recovery     not needed
      """)
  })
}

test "outages that touch make one pause, and crashes are listed by their ticks" with scenarios {
  options = "--latency 2 --outage 5 2 --outage 3 2 --crash-source 9 --crash-destination 8"
  with_tool(() => {
    expect run_command(options, input: "pages 4\ncompute 50\n") == printed("""
      Trace        unfinished, 1 of 1 step run
      Move         unfinished, 1 of 4 pages arrived
      Stalls       0
      Pages sent   4 (0 demanded, 0 predicted, 4 background)
      Late copies  0 ignored
      Pauses       1 (4 ticks in all, longest 4)
      Crashes      destination at tick 8, source at tick 9
      Recovery     impossible: both hosts crashed
      """)
  })
}

test "a break after the move pauses nothing" {
  expect play("pages 1\ncompute 100", broken(50, 5)).ticks_of(:paused) == []
}

test "an outage that begins in a cancel's tick isn't a pause" with scenarios {
  options = "--precopy 9 --latency 2 --cancel 2 --outage 2 5 --log"
  with_tool(() => {
    expect run_command(options, input: "pages 3\ncompute 4\n") == printed("""
      0: machine runs compute 4
      0: source sends page 0 (background)
      1: source sends page 1 (background)
      2: connection breaks, and loses what was on its way
      2: source cancels the move, and keeps the machine
      4: machine finishes its trace
      Trace        finished at tick 4, 1 of 1 step run
      Move         unfinished, 0 of 3 pages arrived
      Pre-copy     2 sent, 0 stale
      Switch       never
      Cancel       at tick 2
      Stalls       0
      Pages sent   2 (0 demanded, 0 predicted, 2 background)
      Late copies  0 ignored
      Pauses       0
      Crashes      none
      Recovery     not needed
      """)
  })
}

test "a move doesn't resume if a host crashed during the break" {
  outcome = play("pages 9\nread 8 0", crashing(each(Host.all), 4, broken(2, 10)))
  expect outcome.history.last() is some((4, :crashed(_)))
}

test "a cancel ends a pause, and the source outlives a crash of the destination" with scenarios {
  options = "--precopy 5 --cancel 9 --latency 2 --lookahead 0"
    + " --outage 3 10 --outage 16 2 --crash-destination 18"
  input = "pages 6\nwrite 0 0 7\ncompute 20\nread 5 0"
  with_tool(() => {
    expect run_command(options, input: input) == printed("""
      Trace        finished at tick 22, 3 of 3 steps run
      Move         unfinished, 1 of 6 pages arrived
      Pre-copy     3 sent, 0 stale
      Switch       never
      Cancel       at tick 9
      Stalls       0
      Pages sent   3 (0 demanded, 0 predicted, 3 background)
      Late copies  0 ignored
      Pauses       1 (6 ticks in all, longest 6)
      Crashes      destination at tick 18
      Recovery     possible: the source still has the machine, and carries on
      """)
  })
}

test "a cancel doesn't end a pause that the destination's crash left open" with scenarios {
  options = "--precopy 9 --latency 2 --outage 3 5 --crash-destination 4 --cancel 5"
  with_tool(() => {
    expect run_command(options, input: "pages 3\ncompute 20\n") == printed("""
      Trace        finished at tick 20, 1 of 1 step run
      Move         unfinished, 1 of 3 pages arrived
      Pre-copy     3 sent, 0 stale
      Switch       never
      Cancel       at tick 5
      Stalls       0
      Pages sent   3 (0 demanded, 0 predicted, 3 background)
      Late copies  0 ignored
      Pauses       1 that never ended
      Crashes      destination at tick 4
      Recovery     possible: the source still has the machine, and carries on
      """)
  })
}

test "the log shows an outage that loses a page after a crash" with scenarios {
  options = "--crash-source 1 --outage 2 1 --outage 4 1 --log"
  with_tool(() => {
    expect run_command(options, input: "pages 1\nread 0 0\n") == printed("""
      0: machine stalls on page 0
      0: destination demands page 0
      0: source sends page 0 (background)
      1: source crashes
      2: connection breaks, and loses what was on its way
      Trace        unfinished, 0 of 1 step run
      Move         unfinished, 0 of 1 page arrived
      Stalls       1 that never ended
      Pages sent   1 (0 demanded, 0 predicted, 1 background)
      Late copies  0 ignored
      Pauses       0
      Crashes      source at tick 1
      Recovery     impossible: 1 page never arrived
      """)
  })
}

// With this seed, the page's second copy is still on its way when the source releases its memory.
test "an outage after the release is logged if it loses a repeated copy" {
  conditions = Conditions { latency: 1, jitter: 30, duplication: 99 }
  settings = Settings { conditions, seed: 6, outages: [Outage { start: 20, length: 1 }] }
  outcome = play("pages 1\ncompute 100", settings)
  expect outcome.ticks_of(:released) is [released] and released < 20
  expect outcome.ticks_of(:lost_on_the_way) == [20] and outcome.ticks_of(:paused) == []
}

// Runs a move with one outage, and checks its lines in the log against what was on the link.
fn check_outage(move: SmallMove, outage: Outage) {
  settings = Settings { ..move.settings(), outages: [outage] }
  _ = drive(small_machine, move.steps(), settings, (before, after, log) => {
    is_due = after.now == outage.start
      and count_on_the_way(before) > 0
      and not after.crashed.has(:destination)
      and not log.has(:paused)
    expect log.count(event => event is :lost_on_the_way) == if is_due { 1 } else { 0 }
    if is_due {
      expect log.first_where(event => event is not :crashed(_)) == :lost_on_the_way
    }
  })
}

test "however a move ends, an outage is logged exactly if it loses a page or a handover" (
  drawn: SmallMove,
  at: u8,
  delay: Few,
  length: Few,
) {
  unbroken = SmallMove { ..each(drawn.variants([:precopy])), outages: [] }
  move = each(
    unbroken,
    unbroken.with_crash(:source, at),
    unbroken.with_crash(:destination, at),
    unbroken.with_cancel(at),
  )

  for (tick, event) in move.outcome().history {
    if event is not :crashed(_) | :cancelled | :released { continue }
    for start in [Int(tick), Int(tick) + delay] { check_outage(move, Outage { start, length }) }
  }
}
