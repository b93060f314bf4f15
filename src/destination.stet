// The rules of the machine's new host. It runs the machine, and demands each page that stalls it.
import ./events { Event, Tick }
import ./machine { Machine }
import ./memory { PageNumber }
import ./protocol { Notice, Transfer }

type Demand { page: PageNumber, repeat_at: Tick }

pub type Destination { pub readonly machine: Machine, timeout: Int, last_demand: Demand? = none }
  // A page that has arrived stays.
  claim every method {
    every page: PageNumber {
      if (old @machine).pages.has(page) { @machine.pages.has(page) }
    }
  }

// `timeout` is how long to wait for a demanded page before demanding it again.
pub fn Destination.new(take machine: Machine, timeout: Int) -> Destination {
  Destination { machine, timeout }
}

// Returns the reply. A late copy is confirmed too, since the first confirmation may have been lost.
pub fn Destination.receive(edit self, transfer: Transfer, edit log: List<Event>) -> Notice {
  proved require @machine.image.get(transfer.page) == transfer.contents
  claim result == :confirm(transfer.page) and @machine.pages.has(transfer.page)

  is_new = @machine.install(transfer.page, transfer.contents)
  log.push(if is_new { :installed(transfer.page) } else { :late_copy_ignored(transfer.page) })
  :confirm(transfer.page)
}

pub fn Destination.run(edit self, now: Tick, edit log: List<Event>) { @machine.run(now, edit log) }

// Returns the next notice that's due.
pub fn Destination.send(edit self, now: Tick, edit log: List<Event>) -> Notice? {
  :stalled(page) = @machine.state else return none
  if @next_demand(now) != now { return none }
  @last_demand = Demand { page, repeat_at: now + @timeout }
  log.push(:demanded(page))
  :demand(page)
}

// Returns the first tick, from now on, at which a demand is due.
pub fn Destination.next_demand(self, now: Tick) -> Tick? {
  :stalled(page) = @machine.state else return none
  if @last_demand is some(last) and last.page == page { max(now, last.repeat_at) } else { now }
}
