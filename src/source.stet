// The rules of the machine's old host. It sends each page until the destination confirms it. With
// pre-copy, it also runs the machine at first, and then hands it over, unless the move is
// cancelled.
import sorted { SortedMap }
import ./events { Event, Reason }
import ./memory { PageNumber }
import ./original { Original }
import ./planner { Lookahead, Planner }
import ./protocol { Demand, Handover, Notice, Transfer }
import ./ticks { Tick }
import ./versions { Version }

// Of a page's current copy.
pub type Status = waiting | in_flight | confirmed

// The phase only goes forward. It's `handed_over` once the handover has been answered. A move
// that's `cancelled` stays so, and its machine goes on running here.
pub type Phase = precopying | cancelled | handing_over(Frozen<Handover>) | handed_over

type Timer { page: PageNumber, version: Version, due: Tick }

pub type Source {
  pub readonly original: Original,
  pub readonly phase: Phase,
  switch_due: Tick,
  repeat_handover_at: Tick = 0,  // 0 if it hasn't been sent since the start or the last outage
  pub readonly statuses: List<Status>,
  pub readonly unconfirmed_count: Size,
  pub readonly demands: Map<PageNumber, Size> = Map(),  // the step of each, until it's confirmed
  urgent: SortedMap<(Size, PageNumber), ()> = SortedMap(),  // the demands whose page is waiting
  planner: Planner,
  timers: Deque<Timer> = Deque(),  // soonest first
  timeout: Int,
}
  claim @unconfirmed_count == @statuses.count(status => status is not :confirmed)
  claim @statuses.size == @original.image.size
  claim @original.pages.size
    == if @unconfirmed_count == 0 and @phase is :handed_over { 0 } else { @statuses.size }
  claim if @phase is :handing_over(handover) { @original.is_described_by(handover) }
  claim every page, _ in @demands { page < @statuses.size }
  claim @urgent.is_valid()
  claim every step: Size {
    every page: PageNumber {
      @urgent.has((step, page)) == (@demands.get(page) == step and @statuses.get(page) == :waiting)
    }
  }

  // No page is forgotten. The planner has exactly the waiting ones, and each in flight has a timer.
  claim every page: Int {
    @planner.waiting.has(page) == (@statuses.get(page) == :waiting)
  }
  claim every page, status in @statuses {
    if status is :in_flight {
      any timer in @timers.items() {
        timer.page == page and timer.version == @original.versions.of(page)
      }
    }
  }

  // The source keeps everything until the handover is answered and all pages are confirmed.
  claim every method except [run] {
    @original.pages == old @original.pages
      or (@phase is :handed_over and every status in @statuses { status is :confirmed })
  }

  // Once the machine has stopped here, it never runs here again.
  claim every method {
    if (old self).has_switched() { @has_switched() }
  }

  // Only a cancel gives up the move, and nothing takes it up again.
  claim every method except [cancel] { @is_cancelled() == (old self).is_cancelled() }

  claim every method except [run] {
    @original.steps_done == old @original.steps_done
      and @original.versions == old @original.versions
  }

  // Only a notice can demand a page or confirm one, and only a write can undo a confirmation.
  claim every method except [receive, record, confirm] { identical(@demands, old @demands) }
  claim every method except [receive, confirm, run] {
    @statuses.size == old @statuses.size and every page, status in @statuses {
      (status is :confirmed) == ((old @statuses)[page] is :confirmed)
    }
  }

  // A demand is remembered until its page is confirmed.
  claim every method {
    every page, _ in old @demands { @has_heard_demand(page) }
  }

// `timeout` is how long to wait for an answer before sending a page or the handover again.
// `precopy` is the tick of the switch. With 0, the machine is at the destination already.
pub fn Source.new(
  take original: Original,
  timeout: Int,
  lookahead: Lookahead,
  precopy: Tick = 0,
) -> Source {
  proved require original.pages.size == original.image.size
  claim result.demands.is_empty()

  page_count = original.pages.size
  Source {
    original,
    phase: if precopy > 0 { :precopying } else { :handed_over },
    switch_due: precopy,
    statuses: List.filled(page_count, Status.waiting),
    unconfirmed_count: page_count,
    planner: Planner(page_count, lookahead),
    timeout,
  }
}

pub fn Source.has_released(self) -> Bool {
  claim result == (@phase is :handed_over and every status in @statuses { status is :confirmed })

  is_move_done(@phase, @unconfirmed_count)
}

// The source releases its memory as soon as this is true.
fn is_move_done(phase: Phase, unconfirmed_count: Size) -> Bool {
  unconfirmed_count == 0 and phase is :handed_over
}

// Whether the machine has left this host for good. Without pre-copy, it has from the start.
pub fn Source.has_switched(self) -> Bool { @phase is :handing_over(_) | :handed_over }

pub fn Source.is_cancelled(self) -> Bool { @phase is :cancelled }

// It's too late once the handover has been sent, even if there's no answer. The source can't tell
// whether the handover or only its answer was lost, so the destination may be running the machine.
pub fn Source.can_cancel(self) -> Bool { @phase is :precopying }

// Gives up the move, and keeps the machine.
pub fn Source.cancel(edit self, edit log: List<Event>) {
  proved require @can_cancel()

  @phase = :cancelled
  log.push(:cancelled)
}

// Whether a demand for the page is on record, or no longer needs to be.
pub spec fn Source.has_heard_demand(self, page: PageNumber) -> Bool {
  @demands.has(page) or @statuses.get(page) == :confirmed
}

pub fn Source.receive(edit self, notice: Notice, edit log: List<Event>) {
  claim if notice is not :took_over { identical(@phase, old @phase) }
  claim if notice is :demand(demand) { @has_heard_demand(demand.page) }
  claim every page, step in @demands {
    (old @demands).get(page) == step or notice == :demand(Demand { page, step })
  }

  claim @statuses
    == if notice is :confirm(page, version) and version == @original.versions.of(page) {
      (old @statuses).with_item_at(page, :confirmed)
    } else {
      old @statuses
    }

  match notice {
    :demand(demand) => @record(demand)
    :confirm(page, version) => @confirm(page, version, edit log)
    :took_over => @end_handover(edit log)
    :hint(pattern) => @planner.follow(pattern)
  }
}

// A demand often crosses its page on the way, so one that's in flight isn't sent again at once.
// If that copy times out, the next one goes first.
fn Source.record(edit self, demand: Demand) {
  Demand { page, step } = demand
  if @statuses[page] is :confirmed or @demands.has(page) { return }
  @demands[page] = step
  if @statuses[page] is :waiting { _ = @urgent.put((step, page), ()) }
}

fn Source.confirm(edit self, page: PageNumber, version: Version, edit log: List<Event>) {
  if @statuses[page] is :confirmed or version != @original.versions.of(page) { return }
  @statuses[page] = :confirmed
  @unconfirmed_count -= 1
  if @demands.swap_remove(page) is some(step) { _ = @urgent.remove((step, page)) }
  @planner.remove(page)
  if is_move_done(@phase, @unconfirmed_count) { release(edit @original, edit @timers, edit log) }
}

fn Source.end_handover(edit self, edit log: List<Event>) {
  if @phase is not :handing_over(_) { return }
  @phase = :handed_over
  if is_move_done(@phase, @unconfirmed_count) { release(edit @original, edit @timers, edit log) }
}

fn release(edit original: Original, edit timers: Deque<Timer>, edit log: List<Event>) {
  original.release()
  timers.clear()
  log.push(:released)
}

// Call this only when the connection is up and neither host has crashed. It switches if that's due,
// and returns the handover if it's time to send it.
pub fn Source.hand_over(edit self, now: Tick, edit log: List<Event>) -> Frozen<Handover>? {
  claim @has_switched()
    == ((old self).has_switched()
      or (not (old self).is_cancelled() and (now >= old @switch_due or @unconfirmed_count == 0)))
  claim if result is some(sent) { @has_switched() and @original.is_described_by(sent) }

  if @phase is :precopying and (now >= @switch_due or @unconfirmed_count == 0) {
    @phase = :handing_over(Frozen.of(@original.stop(now, edit log)))
    log.push(:switched)
  }

  :handing_over(handover) = @phase else return none
  if now < @repeat_handover_at { return none }
  @repeat_handover_at = now + @timeout
  log.push(:handover_sent)
  handover
}

pub fn Source.next_handover(self) -> Tick? {
  match @phase {
    :precopying => @switch_due
    :handing_over(_) => @repeat_handover_at
    :handed_over | :cancelled => none
  }
}

// Runs the machine, unless it has stopped. A page that it writes to has to be sent again.
pub fn Source.run(edit self, now: Tick, edit log: List<Event>) {
  claim if @has_switched() { identical(self, old self) and log == old log }
  claim every other: PageNumber {
    @original.versions.of(other) >= (old @original).versions.of(other)
  }

  if @has_switched() { return }
  page = @original.run(now, edit log) else return
  if @statuses[page] is :confirmed { @unconfirmed_count += 1 }
  wait_again(page, @demands, edit @statuses, edit @urgent, edit @planner)
}

pub fn Source.next_step(self) -> Tick? {
  if @has_switched() { none } else { @original.ready_at }
}

// Gives up on the copies that should have been confirmed by this tick, so that they're sent again.
pub fn Source.expire(edit self, now: Tick, edit log: List<Event>) {
  claim every page, status in old @statuses {
    if status is :waiting { @statuses.get(page) == :waiting }
  }

  while @timers.first() is some(timer) and timer.due <= now {
    page = timer.page
    if @requeue(page, timer.version) { log.push(:timed_out(page)) }
    @timers.pop_front()
  }
}

// The source can't know which of the pages in flight got through, so it will send them all again,
// along with a handover that hasn't been answered.
pub fn Source.lose_connection(edit self) {
  claim @statuses.size == old @statuses.size
  claim every page, status in old @statuses {
    @statuses[page] == if status is :confirmed { Status.confirmed } else { Status.waiting }
  }

  @repeat_handover_at = 0
  while @timers.first() is some(timer) {
    _ = @requeue(timer.page, timer.version)
    @timers.pop_front()
  }
}

// Returns false if the page has been confirmed meanwhile, or that copy is stale.
fn Source.requeue(edit self, page: PageNumber, version: Version) -> Bool {
  if @statuses[page] is not :in_flight or version != @original.versions.of(page) { return false }
  wait_again(page, @demands, edit @statuses, edit @urgent, edit @planner)
  true
}

// Like `release`, this takes fields and not the Source, whose claims may not hold until it's done.
fn wait_again(
  page: PageNumber,
  demands: Map<PageNumber, Size>,
  edit statuses: [Status],
  edit urgent: SortedMap<(Size, PageNumber), ()>,
  edit planner: Planner,
) {
  statuses[page] = :waiting
  if demands.get(page) is some(step) { _ = urgent.put((step, page), ()) }
  planner.add(page)
}

pub fn Source.next_timeout(self) -> Tick? {
  claim if @statuses.has(:in_flight) { result is not none }

  @timers.first()?.due
}

pub fn Source.has_page_to_send(self) -> Bool {
  claim result == @statuses.has(:waiting)

  not @planner.is_empty()
}

// Call this only when the link is free. The choice is then as late as it can be, and there's never
// a queue of background pages for a demanded one to wait behind.
pub fn Source.send(edit self, now: Tick, edit log: List<Event>) -> Transfer? {
  proved require not @is_cancelled()

  // While a demanded page is waiting, what's sent is one that was demanded no earlier.
  claim every page, step in old @demands {
    if (old @statuses)[page] is :waiting {
      result is some(sent)
        and (old @demands).get(sent.page) is some(sent_step)
        and sent_step >= step
    }
  }

  // A page is sent whenever one is waiting, and only that page stops waiting.
  claim (result is not none) == (old @statuses).has(:waiting)
  claim if result is some(sent) {
    (old @statuses).get(sent.page) == :waiting
      and @statuses == (old @statuses).with_item_at(sent.page, :in_flight)
  } else {
    @statuses == old @statuses
  }

  claim if result is some(sent) {
    @original.pages.get(sent.page) == sent.contents
      and sent.version == @original.versions.of(sent.page)
  }

  // Each copy is logged once, and is called demanded exactly if it was.
  claim match result {
    some(sent) => log.last() is some(:sent(page, reason))
      and log == old log + [:sent(sent.page, reason)]
      and (reason is :demanded) == @demands.has(page)
    none => log == old log
  }

  (page, reason) = try @choose()
  @statuses[page] = :in_flight
  if @demands.get(page) is some(step) { _ = @urgent.remove((step, page)) }
  @planner.remove(page)
  @timers.push_back(Timer { page, version: @original.versions.of(page), due: now + @timeout })
  log.push(:sent(page, reason))
  @original.copy_of(page)
}

fn Source.choose(edit self) -> (PageNumber, Reason)? {
  if @newest_urgent() is some(page) { return (page, :demanded) }
  if not @has_switched() { return (try @planner.sweep(), :background) }
  @planner.propose()
}

// The machine waits for one page at a time, so an older demand has been met, and only its
// confirmation was lost.
fn Source.newest_urgent(self) -> PageNumber? {
  claim if result is some(newest) { @demands.has(newest) and @statuses[newest] is :waiting }
  claim every page, step in @demands {
    if @statuses[page] is :waiting { result is some(newest) and @demands[newest] >= step }
  }

  prove every page, step in @demands {
    if @statuses[page] is :waiting { @urgent.has((step, page)) }
  }

  (step, page) = (try @urgent.last()).key
  prove @urgent.has((step, page))
  page
}
