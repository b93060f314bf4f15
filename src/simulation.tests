// The clock, and whether the events match what's on the link. The helpers that need the
// simulation's private parts are here too.
import ./reports
import ./test_moves { Outcome, SmallMove, good_link, small_machine }

// Drives the clock as `run` does. `watch` gets the state before and after each tick, and its log.
pub fn drive(
  page_count: Size,
  steps: [Step],
  settings: Settings,
  start: Tick = 0,
  watch: fn(Simulation, Simulation, [Event]),
) -> Outcome {
  var simulation = Simulation(memory.initial(page_count), steps, settings)
  var history = List<(Tick, Event)>()
  simulation.now = start
  loop {
    before = copy simulation
    var log = List<Event>()
    simulation.run_tick(edit log)
    watch(before, simulation, log)
    for event in log { history.push((simulation.now, event)) }
    simulation.now = simulation.next_tick() else return Outcome { end: simulation, history }
  }
}

// Counts the pages and the handovers that are on their way to the destination.
pub fn count_on_the_way(state: Simulation) -> Int {
  state.transfers.packets.size + state.handovers.packets.size
}

test "skipping idle ticks changes nothing" (drawn: SmallMove, crash: (Host, u8)?) {
  var move = each(drawn.variants([:precopy, :cancel]))
  if crash is some((host, at)) { move = move.with_crash(host, at) }
  outcome = move.outcome()
  var slow = Simulation(memory.initial(small_machine), move.steps(), move.settings())
  var history = List<(Tick, Event)>()
  for tick in 0..=outcome.end.now {
    var log = List<Event>()
    slow.now = tick
    slow.run_tick(edit log)
    for event in log { history.push((tick, event)) }
  }

  expect outcome.history == history
}

// Begins at a late tick, which a real run only reaches after billions of copies.
fn outcome_from(start: Tick, page_count: Size, steps: [Step], settings: Settings) -> Outcome {
  drive(page_count, steps, settings, start: start, (_, _, _) => {})
}

test "a move that outlasts a 64-bit clock finishes, and is reported" {
  outcome = outcome_from(Int.max_value(), 100, [], good_link)
  var tally = reports.Tally()
  for (tick, event) in outcome.history { tally.record(tick, event) }
  expect tally.report(outcome.end).contains("finished at tick 9,223,372,036,854,775,916, 100 of")
}

test "a move goes the same way however late it begins" (drawn: SmallMove, margin: u8) {
  move = SmallMove { ..drawn.plain(), outages: [] }
  start = Int.max_value() - margin
  late = outcome_from(start, small_machine, move.steps(), move.settings())
  expect late.history.map(((tick, event)) => (tick - start, event)) == move.outcome().history
}

// Compares a tick's events with what's on the link before and after it.
fn check_tick(move: SmallMove, before: Simulation, after: Simulation, log: [Event]) {
  can_arrive = not move.is_broken_at(after.now)
    and not (move.destination_crash is some(at) and at <= after.now)
  in_flight = before.transfers.packets.unordered()
  arrived = in_flight.filter(packet => can_arrive and packet.arrival <= after.now)
  for page in 0..small_machine {
    copies = arrived.count(packet => packet.message.page == page)
    installs = if before.destination.machine.pages.has(page) { 0 } else { min(copies, 1) }
    expect log.count(event => event == :installed(page)) == installs
    expect log.count(event => event == :late_copy_ignored(page)) == copies - installs
  }

  // A copy takes its turn on the link even if it's lost.
  sent = log.filter_map(event => if event is :sent(page, _) { page } else { none })
  launched = after.transfers.packets.unordered().filter(packet => not in_flight.has(packet))
  if sent is [page] {
    expect before.link_free_at <= after.now and after.link_free_at == after.now + move.page_interval
    expect launched.size <= 2 and launched.all(packet => packet.message.page == page)
    if move.loss == 0 { expect not launched.is_empty() }
  } else {
    expect sent.is_empty() and launched.is_empty() and after.link_free_at == before.link_free_at
  }
}

test "the events tell of each copy that's sent or arrives" (drawn: SmallMove) {
  move = drawn.with_only([:crashes])
  _ = drive(small_machine, move.steps(), move.settings(), (before, after, log) => {
    check_tick(move, before, after, log)
  })
}
