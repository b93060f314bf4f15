// The virtual machine, which runs its trace at the destination and stalls on each missing page.
import ./events { Event }
import ./memory { Address, Page, PageNumber }
import ./page_table { PageTable, Slot }
import ./protocol { Handover, Transfer }
import ./ticks { Tick }
import ./traces { Step }
import ./unmoved

// With pre-copy, the machine is absent until the handover arrives.
pub type State = absent | ready_at(Tick) | stalled(PageNumber) | finished

pub type Machine {
  pub readonly steps: Frozen<List<Step>>,
  pub readonly pages: PageTable,
  pub readonly image: ProofOnly<List<Page>>,  // the memory before the first step
  pub readonly first_step: Size = 0,          // those before it ran at the source
  pub readonly steps_done: Size = 0,
  pub readonly reads: List<Int> = [],
  pub readonly state: State,
  pub readonly stalls: ProofOnly<List<PageNumber>> = proof_only([]),  // the page of each so far
}
  // Every read returns what it would have without the move.
  claim @reads == unmoved.reads(@image, @steps, @steps_done)

  claim @pages.slots.size == @image.size
  claim every address: Address {
    if address.page < @image.size {
      copied = unmoved.word_after(@image, @steps, @pages.versions.of(address.page), address)
      current = unmoved.word_after(@image, @steps, @steps_done, address)
      is_current(
        @pages.slots[address.page],
        copied,
        address,
        if @has_arrived() { current } else { copied },
      )
    }
  }

  // A page is marked as changed exactly if the machine has written to it here.
  claim every page, slot in @pages.slots {
    (slot is :changed(_)) == unmoved.has_written(@steps, @first_step, @steps_done, page)
  }

  // The machine has every page that it has used here.
  claim every at in @first_step..@steps_done {
    if @steps.get(at) is some(step) and step.page() is some(page) { @pages.has(page) }
  }

  claim @first_step <= @steps_done <= @steps.size
  claim @has_arrived() or (@steps_done == 0 and @stalls.is_empty())
  claim if @state is :finished { @steps_done == @steps.size }

  // The machine only stalls on the page that its next step needs, and only if that's missing.
  claim if @state is :stalled(page) {
    @stalls.has(page) and @steps.get(@steps_done) is some(step) and step.page() == page
  }

  claim every method {
    @stalls == old @stalls
      or (@state is :stalled(page) and not @pages.has(page) and @stalls == old @stalls + [page])
  }

// Whether the slot has the expected word if it's here, and the source's copy has it unless it's
// changed.
spec fn is_current(slot: Slot, copied: Int, address: Address, expected: Int) -> Bool {
  match slot {
    :missing => copied == expected
    :clean(contents) => contents[address.word] == expected and copied == expected
    :changed(contents) => contents[address.word] == expected
  }
}

// Whether the machine has stalled on the page, and has reached a step at this position that needs
// it.
pub spec fn Machine.has_stalled_on(self, page: PageNumber, at: Size) -> Bool {
  @stalls.has(page)
    and @first_step <= at <= @steps_done
    and @steps.get(at) is some(step)
    and step.page() == page
}

pub fn Machine.new(
  take steps: Frozen<List<Step>>,
  page_count: Size,
  image: ProofOnly<List<Page>>,
  has_arrived: Bool = true,
) -> Machine {
  proved require image.size == page_count
  claim result.stalls.is_empty()

  state: State = if has_arrived { :ready_at(0) } else { :absent }
  Machine { steps, pages: PageTable(page_count), image, state }
}

pub fn Machine.has_arrived(self) -> Bool { @state is not :absent }

// Returns false for a late copy.
pub fn Machine.install(edit self, transfer: Transfer) -> Bool {
  proved require transfer.is_true(@image, @steps)
  proved require not @has_arrived() or transfer.version <= @pages.versions.of(transfer.page)

  @pages.install(transfer.page, transfer.version, transfer.contents)
}

// Carries on from where the source stopped. A repeat of the handover does nothing.
pub fn Machine.take_over(edit self, handover: Handover, now: Tick, edit log: List<Event>) {
  proved require handover.is_true(@image, @steps)
  proved require every page: PageNumber { @pages.versions.of(page) <= handover.versions.of(page) }

  if @has_arrived() { return }
  log.push(:handover_arrived)
  @pages.drop_stale(handover.versions, edit log)
  @first_step = handover.steps_done
  @steps_done = handover.steps_done
  @reads = handover.reads
  @state = if handover.ticks_left is some(ticks) { :ready_at(now + ticks) } else { :finished }
}

// Runs the next step, unless the last one is still under way or the next one's page is missing.
pub fn Machine.run(edit self, now: Tick, edit log: List<Event>) {
  match @state {
    :ready_at(tick) => if now < tick { return }
    :stalled(page) => if @pages.has(page) { log.push(:stall_ended) } else { return }
    :absent | :finished => return
  }

  step = @steps.get(@steps_done) else {
    @state = :finished
    log.push(:trace_finished)
    return
  }

  match step {
    :read(address) => {
      value = @pages.read(address) else return @stall(address.page, edit log)
      @reads.push(value)
    }
    :write(address, value) => if not @pages.write(address, value) {
      return @stall(address.page, edit log)
    }
    :compute(_) => {}
  }

  @steps_done += 1
  @state = :ready_at(now + step.duration())
  log.push(:ran(step))
}

// Returns the page that the machine is waiting for, or else the one that its last step here used.
pub fn Machine.latest_page(self) -> PageNumber? {
  if @state is :stalled(page) { return page }
  if @steps_done == @first_step { return none }
  (try @steps.get(@steps_done - 1)).page()
}

fn Machine.stall(edit self, page: PageNumber, edit log: List<Event>) {
  proved require @steps.get(@steps_done) is some(step) and step.page() == page
  proved require @has_arrived() and not @pages.has(page)

  @state = :stalled(page)
  @stalls = proof_only(@stalls + [page])
  log.push(:stalled(page))
}
