// Joins the two hosts by the network, and drives them from one clock.
import random
import ./destination { Destination }
import ./events { Event, Host }
import ./machine { Machine }
import ./memory { Page, PageNumber }
import ./network { Channel, Conditions }
import ./original { Original }
import ./outages { Outage, Schedule }
import ./planner { Lookahead }
import ./protocol { Handover, Notice, Transfer }
import ./source { Source }
import ./ticks { Tick, Ticks, TicksOrZero }
import ./traces { Step }
import ./unmoved

// A host that crashes loses its memory and never comes back. What the source has sent may still
// arrive.
pub data Crash { host: Host, at: Tick }

pub data Settings {
  conditions: Conditions,
  page_interval: Ticks = 1,  // the link takes one page in this many ticks
  lookahead: Lookahead = 64,
  precopy: TicksOrZero = 0,  // the tick at which the switch is due
  seed: Int = 1,
  outages: List<Outage> = [],
  crashes: List<Crash> = [],
  cancel_at: Tick? = none,
}

pub type Simulation {
  pub readonly source: Source,
  pub readonly destination: Destination,
  pub readonly now: Tick = 0,
  pub readonly crashed: List<Host> = [],
  upcoming_crashes: Deque<Crash>,  // soonest first
  upcoming_cancel: Tick?,
  transfers: Channel<Transfer>,
  handovers: Channel<Frozen<Handover>>,
  notices: Channel<Notice>,
  page_interval: Ticks,
  link_free_at: Tick = 0,
  schedule: Schedule,
  is_connected: Bool = true,
}
  claim @source.original.image == @destination.machine.image
  claim @source.original.steps == @destination.machine.steps

  // The machine never runs on both hosts at once. The destination carries on from the step at which
  // the source stopped, with the source's last versions.
  claim if @destination.machine.has_arrived() {
    @source.has_switched()
      and @destination.machine.first_step == @source.original.steps_done
      and every page: PageNumber {
        @destination.machine.pages.versions.of(page) == @source.original.versions.of(page)
      }
  }

  claim every packet in @handovers.packets.items() {
    @source.has_switched() and @source.original.is_described_by(packet.message)
  }

  // Every copy holds what its version says, and none is newer than the source's.
  claim every packet in @transfers.packets.items() {
    packet.message.is_true(@source.original.image, @source.original.steps)
      and packet.message.version <= @source.original.versions.of(packet.message.page)
  }

  claim every page: PageNumber {
    @destination.machine.pages.versions.of(page) <= @source.original.versions.of(page)
  }

  // The handover is only answered once the destination has the machine.
  claim every packet in @notices.packets.items() {
    if packet.message is :took_over { @destination.machine.has_arrived() }
  }

  claim if @source.phase is :handed_over { @destination.machine.has_arrived() }

  // A page is only confirmed once the destination has its current copy.
  claim every packet in @notices.packets.items() {
    if packet.message is :confirm(page, version) {
      @destination.machine.pages.is_late(page, version)
    }
  }

  claim every page, status in @source.statuses {
    if status is :confirmed { @has_current_copy(page) }
  }

  // A page only counts as demanded if the machine has stalled on it.
  claim every packet in @notices.packets.items() {
    if packet.message is :demand(demand) {
      @destination.machine.has_stalled_on(demand.page, demand.step)
    }
  }

  claim every page, step in @source.demands { @destination.machine.has_stalled_on(page, step) }

  // From the tick of the destination's crash on, the source keeps whatever memory it has.
  claim every method {
    if @crashed.has(:destination) {
      @source.original.pages.size == old @source.original.pages.size
        and @source.has_released() == (old @source).has_released()
    }
  }

  // A crashed destination never comes back.
  claim every method {
    if (old @crashed).has(:destination) { @crashed.has(:destination) }
  }

  // Once either host has crashed, the source hears no more.
  claim if not @crashed.is_empty() { @notices.packets.items().is_empty() }

// Moves a machine whose memory is `image` while it runs the steps, and returns the final state.
pub fn run(
  image: [Page],
  steps: [Step],
  settings: Settings,
  observe: fn(Tick, Event),
) -> Simulation {
  // Every read returns what it would have without the move.
  claim result.reads() == unmoved.reads(image, steps, result.steps_done())

  // Unless a host crashes or the move is cancelled, a run only ends once the whole trace has run
  // and every page has moved.
  claim if settings.crashes.is_empty() { result.crashed.is_empty() }
  claim if settings.cancel_at is none { not result.source.is_cancelled() }
  claim if result.crashed.is_empty() and not result.source.is_cancelled() {
    result.destination.machine.steps_done == steps.size
      and result.destination.machine.pages.missing_count == 0
      and result.source.has_released()
  }

  // However the run ends, the source has all of its memory unless the destination has the machine
  // and every current page.
  claim result.source.original.pages.size == image.size
    or (result.destination.machine.has_arrived()
      and every page in 0..image.size { result.has_current_copy(page) })

  claim if settings.precopy == 0 and not result.source.has_released() {
    result.source.original.pages == image
  }

  // If the switch never comes and the source survives, the trace runs to its end there.
  claim if not result.source.has_switched() and not result.crashed.has(:source) {
    result.steps_done() == steps.size
  }

  // After a cancel, the source has the machine and all of its memory.
  claim if result.source.is_cancelled() {
    not result.source.has_switched()
      and not result.destination.machine.has_arrived()
      and result.source.original.pages.size == image.size
  }

  // A cancel is never passed over while the source is up and has the machine.
  claim if settings.cancel_at is not none and not result.crashed.has(:source) {
    result.source.is_cancelled() != result.source.has_switched()
  }

  // The verdict on recovery is stated against these, so they have to be the ones that were given.
  claim result.destination.machine.image == image and result.destination.machine.steps == steps

  var simulation = Simulation(image, steps, settings), log = List<Event>()
  loop {
    invariant if settings.crashes.is_empty() {
      simulation.crashed.is_empty() and simulation.upcoming_crashes.is_empty()
    }

    invariant if settings.precopy == 0 {
      simulation.source.has_switched() and simulation.source.original.steps_done == 0
    }

    invariant if settings.cancel_at is none {
      simulation.upcoming_cancel is none and not simulation.source.is_cancelled()
    } else {
      simulation.upcoming_cancel is not none
        or simulation.crashed.has(:source)
        or not simulation.source.can_cancel()
    }

    simulation.run_tick(edit log)
    for event in log { observe(simulation.now, event) }
    log.clear()
    prove simulation.source.has_released() or simulation.source.original.pages.size == image.size
    prove if simulation.source.has_released() {
      simulation.destination.machine.has_arrived()
        and every page in 0..image.size { simulation.has_current_copy(page) }
    }

    prove if not simulation.source.has_switched() and simulation.source.next_step() is none {
      simulation.steps_done() == steps.size
    }

    simulation.now = simulation.next_tick() else return simulation
  }
}

fn Simulation.new(image: [Page], steps: [Step], settings: Settings) -> Simulation {
  // The timeouts are the longest that an answer can take, so they only expire after a loss.
  round_trip = settings.conditions.longest_round_trip()
  shared_steps = Frozen.of(copy steps)
  moved = Machine(shared_steps, image.size, proof_only(image), has_arrived: settings.precopy == 0)
  Simulation {
    source: Source(
      Original(shared_steps, image),
      timeout: round_trip,
      lookahead: settings.lookahead,
      precopy: settings.precopy,
    ),
    destination: Destination(moved, timeout: round_trip + settings.page_interval),
    upcoming_crashes: Deque.of(settings.crashes.sorted_by(crash => crash.at)),
    upcoming_cancel: settings.cancel_at,
    transfers: Channel(settings.conditions, random.stream(settings.seed, 0)),
    handovers: Channel(settings.conditions, random.stream(settings.seed, 2)),
    notices: Channel(settings.conditions, random.stream(settings.seed, 1)),
    page_interval: settings.page_interval,
    schedule: Schedule(settings.outages),
  }
}

// Counts the steps on both hosts.
pub fn Simulation.steps_done(self) -> Size {
  if @destination.machine.has_arrived() {
    @destination.machine.steps_done
  } else {
    @source.original.steps_done
  }
}

// Returns the reads on both hosts.
pub fn Simulation.reads(self) -> [Int] {
  if @destination.machine.has_arrived() {
    @destination.machine.reads
  } else {
    @source.original.reads
  }
}

// Whether the destination has the page as the source last had it, or has changed it since.
pub fn Simulation.has_current_copy(self, page: PageNumber) -> Bool {
  pages = @destination.machine.pages
  pages.has(page) and pages.versions.of(page) == @source.original.versions.of(page)
}

fn Simulation.run_tick(edit self, edit log: List<Event>) {
  // Neither the switch nor anything else makes the machine skip a step or go back.
  claim (old self).steps_done() <= @steps_done() <= (old self).steps_done() + 1

  // A cancel takes effect in its tick, even in an outage, unless the source has crashed or
  // switched.
  claim @source.is_cancelled()
    == ((old @source).is_cancelled()
      or ((old self).is_cancel_due()
        and not (old @source).has_switched()
        and not @crashed.has(:source)))

  claim @upcoming_cancel == if (old self).is_cancel_due() { none } else { old @upcoming_cancel }

  // A machine that has stopped at the source never runs there again.
  claim if (old @source).has_switched() {
    @source.has_switched() and @source.original.steps_done == old @source.original.steps_done
  }

  claim if (old @crashed).has(:source) { @crashed.has(:source) }
  claim if (old @upcoming_crashes).is_empty() {
    @upcoming_crashes.is_empty() and @crashed == old @crashed
  }

  claim @source.original.image == old @source.original.image
  claim @source.original.steps == old @source.original.steps
  claim @is_connected == (@now >= @schedule.broken_until)

  @apply_crashes(edit log)
  @update_connection(edit log)
  if not @crashed.has(:destination) { @run_destination(edit log) }
  @run_source(edit log)
}

// The move is over from the start of its cancel's tick, so an outage that begins then is no pause.
fn Simulation.is_moving(self) -> Bool {
  is_cancelled = @source.is_cancelled() or @is_about_to_cancel()
  @crashed.is_empty() and not @source.has_released() and not is_cancelled
}

fn Simulation.can_send(self) -> Bool { @crashed.is_empty() and @is_connected }

fn Simulation.can_source_send(self) -> Bool { @can_send() and not @source.is_cancelled() }

fn Simulation.is_cancel_due(self) -> Bool { @upcoming_cancel is some(at) and at <= @now }

// Whether a cancel is due, and will be carried out in the source's turn.
fn Simulation.is_about_to_cancel(self) -> Bool {
  @is_cancel_due() and @source.can_cancel() and not @crashed.has(:source)
}

fn Simulation.apply_cancel(edit self, edit log: List<Event>) {
  claim @source.is_cancelled() == ((old @source).is_cancelled() or (old self).is_about_to_cancel())

  // The machine stays where it is, and as it is.
  claim @source.has_switched() == (old @source).has_switched()
  claim identical(@source.original, old @source.original)

  claim if @crashed.has(:source) { identical(@source, old @source) }

  // A cancel that's refused only adds its line to the log.
  claim if (old self).is_cancel_due() and not @source.is_cancelled() {
    identical(self, Simulation { ..old self, upcoming_cancel: none })
      and log == old log + [:cancel_refused]
  }

  if not @is_cancel_due() { return }
  if @is_about_to_cancel() { @source.cancel(edit log) } else { log.push(:cancel_refused) }
  @upcoming_cancel = none
}

// Whether both the trace and the move have finished.
fn Simulation.has_finished(self) -> Bool {
  @destination.machine.state is :finished and @source.has_released()
}

// Whether the trace has finished, and the move has finished or been cancelled.
fn Simulation.is_over(self) -> Bool {
  @has_finished() or (@source.is_cancelled() and @source.next_step() is none)
}

fn Simulation.apply_crashes(edit self, edit log: List<Event>) {
  claim if (old @crashed).has(:source) { @crashed.has(:source) }
  claim if (old @upcoming_crashes).is_empty() {
    @upcoming_crashes.is_empty() and @crashed == old @crashed
  }

  while @upcoming_crashes.first() is some(crash) and crash.at <= @now {
    @upcoming_crashes.pop_front()

    // A crash doesn't happen once everything is over.
    if @is_over() { continue }
    @crashed.push(crash.host)
    log.push(:crashed(crash.host))

    // A crashed source can't hear a notice. One from a crashed destination is no longer true, and
    // could make the source release the only copy.
    @notices.lose_all()
    if crash.host is :destination {
      @transfers.lose_all()
      @handovers.lose_all()
    }
  }
}

fn Simulation.update_connection(edit self, edit log: List<Event>) {
  claim @is_connected == (@now >= @schedule.broken_until)
  claim identical(@source.phase, old @source.phase)

  // No outage loses a page or a handover without a line in the log.
  claim (@transfers.packets.items().size == (old @transfers).packets.items().size
      and @handovers.packets.items().size == (old @handovers).packets.items().size)
    or log == old log + [:paused]
    or log == old log + [:lost_on_the_way]

  was_connected = @is_connected
  @is_connected = @schedule.advance_to(@now)
  if @is_connected == was_connected { return }
  if @is_moving() {
    log.push(if @is_connected { :resumed } else { :paused })
  } else if not @is_connected and @is_anything_on_its_way_to_destination() {
    log.push(:lost_on_the_way)
  }

  if @is_connected { return }
  @transfers.lose_all()
  @handovers.lose_all()
  @notices.lose_all()
  @source.lose_connection()
  @destination.lose_connection()
}

// Nothing is on its way to a destination that has crashed.
fn Simulation.is_anything_on_its_way_to_destination(self) -> Bool {
  @transfers.next_arrival() is not none or @handovers.next_arrival() is not none
}

fn Simulation.run_destination(edit self, edit log: List<Event>) {
  claim (old self).steps_done() <= @steps_done() <= (old self).steps_done() + 1
  claim @destination.machine.has_arrived() or @steps_done() == (old self).steps_done()

  @deliver_handovers(edit log)
  @deliver_transfers(edit log)
  @destination.run(@now, edit log)
  if @can_send() { @send_notices(edit log) }
}

fn Simulation.deliver_handovers(edit self, edit log: List<Event>) {
  claim @steps_done() == (old self).steps_done()

  while @handovers.receive(@now) is some(handover) {
    // The source has stopped, so even a delayed handover is up to date.
    prove @source.original.is_described_by(handover)
    reply = @destination.take_over(handover, @now, edit log)
    if @can_send() { @notices.send(reply, @now) }
  }
}

fn Simulation.deliver_transfers(edit self, edit log: List<Event>) {
  claim @steps_done() == (old self).steps_done()

  while @transfers.receive(@now) is some(transfer) {
    reply = @destination.receive(transfer, edit log)
    if @can_send() { @notices.send(reply, @now) }
  }
}

fn Simulation.send_notices(edit self, edit log: List<Event>) {
  proved require @can_send()

  while @destination.send(@now, edit log) is some(notice) { @notices.send(notice, @now) }
}

// A crashed source has no notices to take in, and its turn only serves to refuse a cancel.
fn Simulation.run_source(edit self, edit log: List<Event>) {
  claim if (old @source).has_switched() {
    @source.has_switched() and @source.original.steps_done == old @source.original.steps_done
  } else {
    old @source.original.steps_done
      <= @source.original.steps_done
      <= old @source.original.steps_done + 1
  }

  // From the tick of a cancel on, the source sends nothing.
  claim if @source.is_cancelled() {
    identical(@transfers, old @transfers) and identical(@handovers, old @handovers)
  }

  claim @upcoming_cancel == if (old self).is_cancel_due() { none } else { old @upcoming_cancel }
  claim @source.is_cancelled()
    == ((old @source).is_cancelled()
      or ((old self).is_cancel_due()
        and not (old @source).has_switched()
        and not @crashed.has(:source)))

  // The source hears every demand that has arrived.
  claim every packet in (old @notices).packets.items() {
    if packet.arrival <= @now and packet.message is :demand(demand) {
      @source.has_heard_demand(demand.page)
    }
  }

  claim @puts_demands_first(since: old @transfers)

  // Nothing goes ahead of a demanded page that the machine still lacks, not even another demand.
  claim every page, _ in @source.demands {
    if @source.statuses[page] is :waiting and not @destination.machine.pages.has(page) {
      identical(@transfers, old @transfers)
    }
  }

  @deliver_notices(edit log)
  @apply_cancel(edit log)
  if @crashed.has(:source) { return }
  if @can_source_send() { @send_handover(edit log) }

  // Only the next line can run a step, and only if the machine hadn't stopped before this tick.
  prove @source.original.steps_done == old @source.original.steps_done
  prove if (old @source).has_switched() { @source.has_switched() }
  @source.run(@now, edit log)
  if @can_source_send() { @send_page(edit log) }
}

// If a demanded page is left waiting, nothing but a demanded page has gone onto the link.
spec fn Simulation.puts_demands_first(self, since: Channel<Transfer>) -> Bool {
  is_demand_waiting = any page, _ in @source.demands { @source.statuses[page] is :waiting }
  not is_demand_waiting or every packet in @transfers.packets.items() {
    since.packets.items().has(packet) or @source.demands.has(packet.message.page)
  }
}

fn Simulation.send_page(edit self, edit log: List<Event>) {
  proved require @can_source_send()
  claim identical(@source.phase, old @source.phase)
  claim identical(@source.original, old @source.original)
  claim @puts_demands_first(since: old @transfers)

  @source.expire(@now, edit log)
  if @now >= @link_free_at and @source.send(@now, edit log) is some(transfer) {
    @transfers.send(transfer, @now)
    @link_free_at = @now + @page_interval
  }
}

fn Simulation.send_handover(edit self, edit log: List<Event>) {
  claim @source.is_cancelled() == (old @source).is_cancelled()

  if @source.hand_over(@now, edit log) is some(handover) { @handovers.send(handover, @now) }
}

fn Simulation.deliver_notices(edit self, edit log: List<Event>) {
  claim @source.has_switched() == (old @source).has_switched()
  claim @source.is_cancelled() == (old @source).is_cancelled()
  claim every packet in (old @notices).packets.items() {
    if packet.arrival <= @now and packet.message is :demand(demand) {
      @source.has_heard_demand(demand.page)
    }
  }

  while @notices.receive(@now) is some(notice) {
    invariant every packet in (old @notices).packets.items() {
      if packet.message is :demand(demand) {
        @source.has_heard_demand(demand.page) or @notices.packets.items().has(packet)
      }
    }

    @source.receive(notice, edit log)
  }
}

// Returns the next tick at which anything can happen, or none if the run is over.
fn Simulation.next_tick(self) -> Tick? {
  proved require @is_connected == (@now >= @schedule.broken_until)

  // The hosts never both wait for something that isn't coming.
  claim if result is none and @crashed.is_empty() and not @source.is_cancelled() {
    @destination.machine.state is :finished and @source.has_released()
  }

  claim if result is none and not @crashed.has(:source) { @source.next_step() is none }
  claim if @source.has_released() { @destination.machine.pages.missing_count == 0 }

  // All that a finished move still has in flight is repeats, so its run doesn't wait for them. A
  // cancelled one goes on, since the pages on their way still arrive.
  if @has_finished() { return none }
  state = @destination.machine.state
  earliest([
    if state is :ready_at(tick) and not @crashed.has(:destination) { tick } else { none },
    if @crashed.has(:source) { none } else { @source.next_step() },
    @transfers.next_arrival(),
    @handovers.next_arrival(),
    @notices.next_arrival(),
    if @can_source_send() { @next_send() } else { none },
    @schedule.next_change(@now),
    @upcoming_crashes.first()?.at,
    @upcoming_cancel,
  ])
}

fn Simulation.next_send(self) -> Tick? {
  earliest([
    @destination.next_demand(@now),
    @source.next_timeout(),
    @source.next_handover(),
    if @source.has_page_to_send() { @link_free_at } else { none },
  ])
}

fn earliest(ticks: [Tick?]) -> Tick? {
  claim (result is none) == every tick in ticks { tick is none }

  var soonest: Tick? = none
  for candidate in ticks {
    if candidate is some(tick) { soonest = min(tick, soonest else tick) }
  }

  soonest
}
