// The verdict on recovery: comparisons with the events first, and then the tool's reports.
import server/scenarios { run_command }
import ./events { Event }
import ./main { printed, with_tool }
import ./network { Conditions }
import ./outages { Outage }
import ./simulation { Crash, Settings }
import ./test_moves { Outcome, SmallMove, outcome_of, reads_without_a_move, small_machine }
import ./ticks { Tick }
import ./traces

// Works the verdict out from the events alone, as NOTES.md words it.
fn expected_verdict(outcome: Outcome, page_count: Size, precopy: Int) -> Verdict {
  happened = outcome.history.map(((_, event)) => event)
  absent = page_count - outcome.arrived_count(precopy)
  (_, since_switch) = outcome.split_at_switch(precopy)
  written = Set.of(since_switch.filter_map(event => if event is :ran(:write(at, _)) {
    at.page
  } else {
    none
  }))

  match (happened.has(:crashed(:source)), happened.has(:crashed(:destination))) {
    (false, false) => :not_needed
    (true, true) => :impossible(:both_hosts)
    (true, false) if precopy > 0 and not happened.has(:handover_arrived) =>
      :impossible(:no_handover)
    (true, false) if absent > 0 => :impossible(:never_arrived(absent))
    (true, false) => :possible(:destination)
    (false, true) if precopy > 0 and not happened.has(:switched) => :possible(:running_source)
    (false, true) if happened.has(:released) => :impossible(:released)
    (false, true) if written.size > 0 => :impossible(:changed(written.size))
    (false, true) => :possible(:source)
  }
}

// A crash happens at its tick, unless the trace and the move are both over before that.
fn expected_crash(outcome: Outcome, at: Tick) -> List<Tick> {
  endings = [:trace_finished, :released, Event.cancelled].flat_map(event => outcome.ticks_of(event))
  if endings.count(tick => tick < at) == 2 { [] } else { [at] }
}

fn check_crashes(outcome: Outcome, page_count: Size, settings: Settings) {
  for crash in settings.crashes {
    expect outcome.ticks_of(:crashed(crash.host)) == expected_crash(outcome, crash.at)
  }

  for crashed in outcome.ticks_of(:crashed(:destination)) {
    expect outcome.ticks_of(:released).all(released => released < crashed)
  }

  expect judge(outcome.end) == expected_verdict(outcome, page_count, settings.precopy)
}

test "the verdict and its reason follow from what happened" (drawn: SmallMove) {
  move = each(drawn.variants([:precopy, :cancel], kept: [:crashes]))
  check_crashes(move.outcome(), small_machine, move.settings())
}

// Page 0 is written twice, and page 1 gets the value that it already has.
test "each pair of crash ticks in a short move gets its verdict" {
  given = traces.parse("pages 4\ncompute 4\nwrite 0 0 7\nwrite 0 1 7\nwrite 1 0 100\ncompute 20")
  conditions = Conditions { latency: 2, jitter: 1, loss: 20, duplication: 20 }
  precopy = each(0, 3)
  var verdicts = List<Verdict>()
  for source_at in 0..40 {
    for destination_at in 0..40 {
      // Tick 39 stands for a host that doesn't crash.
      crashes = [
        Crash { host: :source, at: source_at },
        Crash { host: :destination, at: destination_at },
      ].filter(crash => crash.at < 39)

      settings = Settings {
        conditions,
        outages: [Outage { start: 5, length: 3 }],
        crashes,
        precopy,
      }

      outcome = outcome_of(4, given.steps, settings)
      check_crashes(outcome, 4, settings)
      verdicts.push_unique(judge(outcome.end))
    }
  }

  // The move is long enough to reach every kind of verdict.
  expect verdicts.has(:not_needed) and verdicts.has(:impossible(:both_hosts))
  expect verdicts.has(:possible(:source)) and verdicts.has(:possible(:destination))
  expect verdicts.has(:impossible(:never_arrived(1))) and verdicts.has(:impossible(:released))
  expect verdicts.has(:impossible(:changed(1))) and verdicts.has(:impossible(:changed(2)))
  expect verdicts.has(:possible(:running_source)) == (precopy > 0)
  expect verdicts.has(:impossible(:no_handover)) == (precopy > 0)
}

test "recovery is possible exactly if the survivor has the whole machine" (
  drawn: SmallMove,
  host: Host,
  at: u8,
) {
  move = drawn.plain().with_crash(host, at)
  outcome = move.outcome()
  happened = outcome.history.map(((_, event)) => event)
  is_whole = match host {
    :source => happened.count(event => event is :installed(_)) == small_machine
    :destination => not happened.any(event => event is :released | :ran(:write(_, _)))
  }

  match judge(outcome.end) {
    :not_needed => expect not happened.has(:crashed(host))
    :possible(survivor) => expect is_whole and survivor.host != host
    :impossible(_) => expect not is_whole
  }

  reads = outcome.end.destination.machine.reads
  expect reads == reads_without_a_move(move.steps())[..reads.size]
}

// The pages go at ticks 0 and 1, the write is at tick 8, and the source releases at tick 11.
fn verdict_after(crashes: Str) -> Text {
  report = run_command(crashes, input: "pages 2\ncompute 8\nwrite 0 0 7\ncompute 9").stdout
  (report.cut_text("Recovery").1 else panic("no verdict in {report}")).trim()
}

test "the verdict changes at the tick that decides it" with scenarios {
  cases = [
    ("--crash-source 1", "impossible: 1 page never arrived"),
    ("--crash-source 2", "possible: the destination has every page, and carries on"),
    ("--crash-destination 0", "possible: the source has every page, and none has changed"),
    ("--crash-destination 6", "possible: the source has every page, and none has changed"),
    // The last confirmation is on its way by now, but counts for nothing once there's a crash.
    ("--crash-destination 7", "possible: the source has every page, and none has changed"),
    (
      "--crash-destination 8 --outage 10 1",
      "possible: the source has every page, and none has changed",
    ),
    ("--crash-destination 9 --outage 10 1", "impossible: 1 page had changed at the destination"),
    ("--crash-destination 11", "impossible: 1 page had changed at the destination"),
    ("--crash-destination 12", "impossible: the source has released its memory"),
    ("--crash-destination 0 --crash-source 5000", "impossible: both hosts crashed"),
    ("--crash-destination 5000", "not needed"),
  ]

  with_tool(() => {
    for (crashes, verdict) in cases { expect verdict_after(crashes) == verdict }
  })
}

test "the machine is lost if the destination crashes after the release" with scenarios {
  options = "--crash-destination 11"
  with_tool(() => {
    expect run_command(options, input: "pages 1\ncompute 100\nread 0 0\n") == printed("""
      Trace        unfinished, 1 of 2 steps run
      Move         finished at tick 10, 1 of 1 page arrived
      Stalls       0
      Pages sent   1 (0 demanded, 0 predicted, 1 background)
      Late copies  0 ignored
      Pauses       0
      Crashes      destination at tick 11
      Recovery     impossible: the source has released its memory
      """)
  })
}

test "the machine outlives a source that has sent every page" with scenarios {
  options = "--crash-source 2"
  with_tool(() => {
    expect run_command(options, input: "pages 2\ncompute 8\nwrite 0 0 7\nread 1 0\n") == printed("""
      Trace        finished at tick 10, 3 of 3 steps run
      Move         unfinished, 2 of 2 pages arrived
      Stalls       0
      Pages sent   2 (0 demanded, 0 predicted, 2 background)
      Late copies  0 ignored
      Pauses       0
      Crashes      source at tick 2
      Recovery     possible: the destination has every page, and carries on
      """)
  })
}

test "the source carries on if the destination crashes before the switch" with scenarios {
  options = "--precopy 6 --latency 2 --lookahead 0 --crash-destination 4"
  input = "pages 4\nread 0 0\nwrite 0 0 7\ncompute 10\nread 0 0"
  with_tool(() => {
    expect run_command(options, input: input) == printed("""
      Trace        finished at tick 13, 4 of 4 steps run
      Move         unfinished, 1 of 4 pages arrived
      Pre-copy     4 sent, 1 stale
      Switch       never
      Stalls       0
      Pages sent   4 (0 demanded, 0 predicted, 4 background)
      Late copies  0 ignored
      Pauses       0
      Crashes      destination at tick 4
      Recovery     possible: the source still has the machine, and carries on
      """)
  })
}

test "the machine is lost if the source crashes and no handover arrives" with scenarios {
  options = "--precopy 3 --latency 2 --lookahead 0 --outage 4 5 --crash-source 6"
  input = "pages 2\ncompute 10\nread 0 0"
  with_tool(() => {
    expect run_command(options, input: input) == printed("""
      Trace        unfinished, 1 of 2 steps run
      Move         unfinished, 2 of 2 pages arrived
      Pre-copy     2 sent, 0 stale
      Switch       at tick 3, never ran again
      Stalls       0
      Pages sent   2 (0 demanded, 0 predicted, 2 background)
      Late copies  0 ignored
      Pauses       1 that never ended
      Crashes      source at tick 6
      Recovery     impossible: the machine never reached the destination
      """)
  })
}

test "only writes at the destination count as changes" with scenarios {
  options = "--precopy 4 --latency 2 --lookahead 0 --page-interval 3 --crash-destination 10"
  input = "pages 3\nread 0 0\nwrite 0 0 7\ncompute 2\nread 1 0\nwrite 1 0 8\ncompute 20\nread 0 0"
  with_tool(() => {
    expect run_command(options, input: input) == printed("""
      Trace        unfinished, 6 of 7 steps run
      Move         unfinished, 2 of 3 pages arrived
      Pre-copy     2 sent, 1 stale
      Switch       at tick 4, stopped for 2 ticks
      Stalls       0
      Pages sent   4 (0 demanded, 0 predicted, 4 background)
      Late copies  0 ignored
      Pauses       0
      Crashes      destination at tick 10
      Recovery     impossible: 1 page had changed at the destination
      """)
  })
}

test "the machine is lost if the source crashes after a cancel" with scenarios {
  options = "--precopy 20 --cancel 3 --latency 2 --lookahead 0 --crash-source 7"
  input = "pages 2\ncompute 10\nread 0 0"
  with_tool(() => {
    expect run_command(options, input: input) == printed("""
      Trace        unfinished, 1 of 2 steps run
      Move         unfinished, 2 of 2 pages arrived
      Pre-copy     2 sent, 0 stale
      Switch       never
      Cancel       at tick 3
      Stalls       0
      Pages sent   2 (0 demanded, 0 predicted, 2 background)
      Late copies  0 ignored
      Pauses       0
      Crashes      source at tick 7
      Recovery     impossible: the machine never reached the destination
      """)
  })
}
