// The rules of the machine's new host. It runs the machine, demands each page that stalls it, and
// tells the source the pattern of its accesses.
import ./events { Event }
import ./machine { Machine }
import ./memory { PageNumber }
import ./patterns { Detector, Pattern }
import ./protocol { Demand, Handover, Notice, Transfer }
import ./ticks { Tick }
import ./versions { Version }

type SentDemand { page: PageNumber, repeat_at: Tick }

pub type Destination {
  pub readonly machine: Machine,
  timeout: Int,
  last_demand: SentDemand? = none,
  detector: Detector = Detector(),
  pattern: Pattern? = none,
  is_pattern_sent: Bool = false,
}
  // Once the machine is here, a page that has arrived stays.
  claim every method {
    every page: PageNumber {
      if (old @machine).has_arrived() and (old @machine).pages.has(page) {
        @machine.pages.has(page)
      }
    }
  }

  // The machine never leaves, and a copy that's late stays late.
  claim every method { @machine.has_arrived() or not (old @machine).has_arrived() }
  claim every method {
    every page: PageNumber {
      every version: Version {
        if (old @machine).pages.is_late(page, version) { @machine.pages.is_late(page, version) }
      }
    }
  }

// `timeout` is how long to wait for a demanded page before demanding it again.
pub fn Destination.new(take machine: Machine, timeout: Int) -> Destination {
  Destination { machine, timeout }
}

// Returns the reply. A late copy is confirmed too, since the first confirmation may have been lost.
pub fn Destination.receive(edit self, transfer: Transfer, edit log: List<Event>) -> Notice {
  proved require transfer.is_true(@machine.image, @machine.steps)
  proved require not @machine.has_arrived()
    or transfer.version <= @machine.pages.versions.of(transfer.page)
  claim result == :confirm(transfer.page, transfer.version)
  claim @machine.pages.is_late(transfer.page, transfer.version)

  // Each copy is logged once, and is called late exactly if it was.
  claim if (old @machine).pages.is_late(transfer.page, transfer.version) {
    log == old log + [:late_copy_ignored(transfer.page)]
  } else {
    log == old log + [:installed(transfer.page)]
  }

  is_new = @machine.install(transfer)
  log.push(if is_new { :installed(transfer.page) } else { :late_copy_ignored(transfer.page) })
  :confirm(transfer.page, transfer.version)
}

// Returns the reply. A repeat is answered too, since the first answer may have been lost.
pub fn Destination.take_over(
  edit self,
  handover: Handover,
  now: Tick,
  edit log: List<Event>,
) -> Notice {
  proved require handover.is_true(@machine.image, @machine.steps)
  proved require every page: PageNumber {
    @machine.pages.versions.of(page) <= handover.versions.of(page)
  }

  claim result is :took_over and @machine.has_arrived()

  @machine.take_over(handover, now, edit log)
  :took_over
}

pub fn Destination.run(edit self, now: Tick, edit log: List<Event>) {
  claim every page: PageNumber {
    every at: Size {
      if (old @machine).has_stalled_on(page, at) { @machine.has_stalled_on(page, at) }
    }
  }

  @machine.run(now, edit log)
  if @machine.pages.missing_count == 0 { return }

  // Accesses that don't stall count too, or the source would lose track of a run as soon as it
  // predicted it well.
  page = @machine.latest_page() else return
  if @detector.touch(page) is some(pattern) {
    @pattern = pattern
    @is_pattern_sent = false
  }
}

// The last demand and pattern may have been lost, so they're due as soon as the connection is back.
pub fn Destination.lose_connection(edit self) {
  @last_demand = none
  @is_pattern_sent = false
}

// Returns the next notice that's due.
pub fn Destination.send(edit self, now: Tick, edit log: List<Event>) -> Notice? {
  // Only the page that the machine is waiting for is demanded, and it is whenever that's due.
  claim if result is some(:demand(demand)) {
    @machine.state == :stalled(demand.page) and demand.step == @machine.steps_done
  }

  claim if @machine.state is :stalled(page) and not (old self).has_just_demanded(page, now) {
    result is some(:demand(demand)) and demand.page == page
  }

  if @machine.state is :stalled(page) and @next_demand(now) == now {
    @last_demand = SentDemand { page, repeat_at: now + @timeout }
    log.push(:demanded(page))
    return :demand(Demand { page, step: @machine.steps_done })
  }

  if @is_pattern_sent { return none }
  @is_pattern_sent = true
  :hint(try @pattern)
}

spec fn Destination.has_just_demanded(self, page: PageNumber, now: Tick) -> Bool {
  @last_demand is some(last) and last.page == page and now < last.repeat_at
}

// Returns the first tick, from now on, at which a demand is due.
pub fn Destination.next_demand(self, now: Tick) -> Tick? {
  :stalled(page) = @machine.state else return none
  if @last_demand is some(last) and last.page == page { max(now, last.repeat_at) } else { now }
}
