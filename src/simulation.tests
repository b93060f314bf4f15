import ./recovery
import ./reports
import ./test_moves {
  Outcome, SmallMove, broken, good_link, play, reads_without_a_move, small_machine,
}

// Drives the clock as `run` does. `watch` gets the state before and after each tick, and its log.
pub fn drive(
  page_count: Size,
  steps: [Step],
  settings: Settings,
  start: Tick = 0,
  watch: fn(Simulation, Simulation, [Event]),
) -> Outcome {
  var simulation = Simulation(memory.initial(page_count), steps, settings)
  var history = List<(Tick, Event)>()
  simulation.now = start
  loop {
    before = copy simulation
    var log = List<Event>()
    simulation.run_tick(edit log)
    watch(before, simulation, log)
    for event in log { history.push((simulation.now, event)) }
    simulation.now = simulation.next_tick() else return Outcome { end: simulation, history }
  }
}

// Counts the pages and the handovers that are on their way to the destination.
pub fn count_on_the_way(state: Simulation) -> Int {
  state.transfers.packets.size + state.handovers.packets.size
}

test "skipping idle ticks changes nothing" (drawn: SmallMove, crash: (Host, u8)?) {
  var move = each(drawn.variants([:precopy, :cancel]))
  if crash is some((host, at)) { move = move.with_crash(host, at) }
  outcome = move.outcome()
  var slow = Simulation(memory.initial(small_machine), move.steps(), move.settings())
  var history = List<(Tick, Event)>()
  for tick in 0..=outcome.end.now {
    var log = List<Event>()
    slow.now = tick
    slow.run_tick(edit log)
    for event in log { history.push((tick, event)) }
  }

  expect outcome.history == history
}

// Compares a tick's events with what's on the link before and after it.
fn check_tick(move: SmallMove, before: Simulation, after: Simulation, log: [Event]) {
  can_arrive = not move.is_broken_at(after.now)
    and not (move.destination_crash is some(at) and at <= after.now)
  in_flight = before.transfers.packets.unordered()
  arrived = in_flight.filter(packet => can_arrive and packet.arrival <= after.now)
  for page in 0..small_machine {
    copies = arrived.count(packet => packet.message.page == page)
    installs = if before.destination.machine.pages.has(page) { 0 } else { min(copies, 1) }
    expect log.count(event => event == :installed(page)) == installs
    expect log.count(event => event == :late_copy_ignored(page)) == copies - installs
  }

  // A copy takes its turn on the link even if it's lost.
  sent = log.filter_map(event => if event is :sent(page, _) { page } else { none })
  launched = after.transfers.packets.unordered().filter(packet => not in_flight.has(packet))
  if sent is [page] {
    expect before.link_free_at <= after.now and after.link_free_at == after.now + move.page_interval
    expect launched.size <= 2 and launched.all(packet => packet.message.page == page)
    if move.loss == 0 { expect not launched.is_empty() }
  } else {
    expect sent.is_empty() and launched.is_empty() and after.link_free_at == before.link_free_at
  }
}

test "the events tell of each copy that's sent or arrives" (drawn: SmallMove) {
  move = drawn.with_only([:crashes])
  _ = drive(small_machine, move.steps(), move.settings(), (before, after, log) => {
    check_tick(move, before, after, log)
  })
}

// Begins at a late tick, which a real run only reaches after billions of copies.
fn outcome_from(start: Tick, page_count: Size, steps: [Step], settings: Settings) -> Outcome {
  drive(page_count, steps, settings, start: start, (_, _, _) => {})
}

test "a move that outlasts a 64-bit clock finishes, and is reported" {
  outcome = outcome_from(Int.max_value(), 100, [], good_link)
  var tally = reports.Tally()
  for (tick, event) in outcome.history { tally.record(tick, event) }
  expect tally.report(outcome.end).contains("finished at tick 9,223,372,036,854,775,916, 100 of")
}

test "a move goes the same way however late it begins" (drawn: SmallMove, margin: u8) {
  move = SmallMove { ..drawn.plain(), outages: [] }
  start = Int.max_value() - margin
  late = outcome_from(start, small_machine, move.steps(), move.settings())
  expect late.history.map(((tick, event)) => (tick - start, event)) == move.outcome().history
}

test "a cancel keeps the machine at the source, or else changes nothing" (drawn: SmallMove) {
  move = each(drawn.variants([:precopy, :crashes]))
  at = drawn.cancel_at
  uncancelled = move.outcome()
  outcome = move.with_cancel(at).outcome()
  is_too_late = uncancelled.ticks_of(:switched).any(tick => tick < at)
    or uncancelled.ticks_of(:crashed(:source)).any(tick => tick <= at)
  if move.precopy == 0 or is_too_late {
    expect outcome.history.filter(((_, event)) => event is not :cancel_refused)
      == uncancelled.history
    expect outcome.end.reads() == uncancelled.end.reads()
    expect recovery.judge(outcome.end) == recovery.judge(uncancelled.end)
    return
  }

  expect outcome.ticks_of(:cancelled) == [at]
  expect outcome.history.filter(((tick, _)) => tick < at)
    == uncancelled.history.filter(((tick, _)) => tick < at)
  for (tick, event) in outcome.history {
    if tick >= at {
      expect event is :cancelled
        | :ran(_)
        | :trace_finished
        | :installed(_)
        | :late_copy_ignored(_)
        | :lost_on_the_way
        | :crashed(_)
    }
  }

  expect outcome.end.source.original.pages.size == small_machine
  if not outcome.end.crashed.has(:source) {
    expect outcome.end.reads() == reads_without_a_move(move.steps())
  }
}

// The handover goes at tick 2. The outages lose it on its way, or lose its answer.
test "a cancel is refused while the handover is unanswered, so each step still runs once" {
  link = each(good_link, broken(3, 20), broken(8, 20))
  at = each(3..12)
  input = "pages 1\n" + "compute 1\n".repeat(30)
  outcome = play(input, Settings { ..link, precopy: 2, cancel_at: at })
  expect outcome.ticks_of(:cancel_refused) == [at]
  expect outcome.ticks_of(:ran(:compute(1))).size == 30 and outcome.end.source.has_released()
}
