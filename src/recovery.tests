import ./events { Event }
import ./network { Conditions }
import ./outages { Outage }
import ./simulation { Crash, Settings }
import ./test_moves { Outcome, SmallMove, outcome_of, small_machine }
import ./ticks { Tick }
import ./traces

// Works the verdict out from the events alone, as NOTES.md words it.
fn expected_verdict(outcome: Outcome, page_count: Size, precopy: Int) -> Verdict {
  happened = outcome.history.map(((_, event)) => event)
  absent = page_count - outcome.arrived_count(precopy)
  (_, since_switch) = outcome.split_at_switch(precopy)
  written = Set.of(since_switch.filter_map(event => if event is :ran(:write(at, _)) {
    at.page
  } else {
    none
  }))

  match (happened.has(:crashed(:source)), happened.has(:crashed(:destination))) {
    (false, false) => :not_needed
    (true, true) => :impossible(:both_hosts)
    (true, false) if precopy > 0 and not happened.has(:handover_arrived) =>
      :impossible(:no_handover)
    (true, false) if absent > 0 => :impossible(:never_arrived(absent))
    (true, false) => :possible(:destination)
    (false, true) if precopy > 0 and not happened.has(:switched) => :possible(:running_source)
    (false, true) if happened.has(:released) => :impossible(:released)
    (false, true) if written.size > 0 => :impossible(:changed(written.size))
    (false, true) => :possible(:source)
  }
}

// A crash happens at its tick, unless the trace and the move are both over before that.
fn expected_crash(outcome: Outcome, at: Tick) -> List<Tick> {
  endings = [:trace_finished, :released, Event.cancelled].flat_map(event => outcome.ticks_of(event))
  if endings.count(tick => tick < at) == 2 { [] } else { [at] }
}

fn check_crashes(outcome: Outcome, page_count: Size, settings: Settings) {
  for crash in settings.crashes {
    expect outcome.ticks_of(:crashed(crash.host)) == expected_crash(outcome, crash.at)
  }

  for crashed in outcome.ticks_of(:crashed(:destination)) {
    expect outcome.ticks_of(:released).all(released => released < crashed)
  }

  expect judge(outcome.end) == expected_verdict(outcome, page_count, settings.precopy)
}

test "the verdict and its reason follow from what happened" (drawn: SmallMove) {
  move = each(drawn.variants([:precopy, :cancel], kept: [:crashes]))
  check_crashes(move.outcome(), small_machine, move.settings())
}

// Page 0 is written twice, and page 1 gets the value that it already has.
test "each pair of crash ticks in a short move gets its verdict" {
  given = traces.parse("pages 4\ncompute 4\nwrite 0 0 7\nwrite 0 1 7\nwrite 1 0 100\ncompute 20")
  conditions = Conditions { latency: 2, jitter: 1, loss: 20, duplication: 20 }
  precopy = each(0, 3)
  var verdicts = List<Verdict>()
  for source_at in 0..40 {
    for destination_at in 0..40 {
      // Tick 39 stands for a host that doesn't crash.
      crashes = [
        Crash { host: :source, at: source_at },
        Crash { host: :destination, at: destination_at },
      ].filter(crash => crash.at < 39)

      settings = Settings {
        conditions,
        outages: [Outage { start: 5, length: 3 }],
        crashes,
        precopy,
      }

      outcome = outcome_of(4, given.steps, settings)
      check_crashes(outcome, 4, settings)
      verdicts.push_unique(judge(outcome.end))
    }
  }

  // The move is long enough to reach every kind of verdict.
  expect verdicts.has(:not_needed) and verdicts.has(:impossible(:both_hosts))
  expect verdicts.has(:possible(:source)) and verdicts.has(:possible(:destination))
  expect verdicts.has(:impossible(:never_arrived(1))) and verdicts.has(:impossible(:released))
  expect verdicts.has(:impossible(:changed(1))) and verdicts.has(:impossible(:changed(2)))
  expect verdicts.has(:possible(:running_source)) == (precopy > 0)
  expect verdicts.has(:impossible(:no_handover)) == (precopy > 0)
}
