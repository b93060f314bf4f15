// The virtual machine, which runs its trace at the destination and stalls on each missing page.
import ./events { Event, Tick }
import ./memory { Address, Page, PageNumber }
import ./page_table { PageTable, Slot }
import ./traces { Step }
import ./unmoved

pub type State = ready_at(Tick) | stalled(PageNumber) | finished

pub type Machine {
  pub readonly steps: List<Step>,
  pub readonly pages: PageTable,
  pub readonly image: ProofOnly<List<Page>>,  // the memory that was left at the source
  pub readonly steps_done: Size = 0,
  pub readonly reads: List<Int> = [],
  pub readonly state: State = :ready_at(0),
  pub readonly stalls: ProofOnly<List<PageNumber>> = proof_only([]),  // the page of each so far
}
  // Every read returns what it would have without the move.
  claim @reads == unmoved.reads(@image, @steps, @steps_done)

  claim @pages.slots.size == @image.size
  claim every address: Address {
    if address.page < @image.size {
      is_current(
        @pages.slots[address.page],
        @image[address.page],
        address,
        unmoved.word_after(@image, @steps, @steps_done, address),
      )
    }
  }

  // A page is marked as changed exactly if the machine has written to it.
  claim every page, slot in @pages.slots {
    (slot is :changed(_)) == unmoved.has_written(@steps, @steps_done, page)
  }

  // The machine has every page that it has used.
  claim every at in 0..@steps_done {
    if @steps.get(at) is some(step) and step.page() is some(page) { @pages.has(page) }
  }

  claim @steps_done <= @steps.size
  claim if @state is :finished { @steps_done == @steps.size }

  // The machine only stalls on the page that its next step needs, and only if that's missing.
  claim if @state is :stalled(page) {
    @stalls.has(page) and @steps.get(@steps_done) is some(step) and step.page() == page
  }

  claim every method {
    @stalls == old @stalls
      or (@state is :stalled(page) and not @pages.has(page) and @stalls == old @stalls + [page])
  }

// Whether the slot has the expected word if it's here, and the original has it unless it's changed.
spec fn is_current(slot: Slot, original: Page, address: Address, expected: Int) -> Bool {
  match slot {
    :missing => original[address.word] == expected
    :clean(contents) => contents[address.word] == expected and original[address.word] == expected
    :changed(contents) => contents[address.word] == expected
  }
}

// Whether the machine has stalled on the page, and has reached a step at this position that needs
// it.
pub spec fn Machine.has_stalled_on(self, page: PageNumber, at: Size) -> Bool {
  @stalls.has(page) and at <= @steps_done and @steps.get(at) is some(step) and step.page() == page
}

pub fn Machine.new(
  take steps: List<Step>,
  page_count: Size,
  image: ProofOnly<List<Page>>,
) -> Machine {
  proved require image.size == page_count
  claim result.stalls.is_empty()

  Machine { steps, pages: PageTable(page_count), image }
}

// Returns false for a late copy of a page that's already here.
pub fn Machine.install(edit self, page: PageNumber, contents: Page) -> Bool {
  proved require page < @image.size and contents == @image[page]

  @pages.install(page, 0, contents)
}

// Runs the next step, unless the last one is still under way or the next one's page is missing.
pub fn Machine.run(edit self, now: Tick, edit log: List<Event>) {
  match @state {
    :ready_at(tick) => if now < tick { return }
    :stalled(page) => if @pages.has(page) { log.push(:stall_ended) } else { return }
    :finished => return
  }

  step = @steps.get(@steps_done) else {
    @state = :finished
    log.push(:trace_finished)
    return
  }

  match step {
    :read(address) => {
      value = @pages.read(address) else return @stall(address.page, edit log)
      @reads.push(value)
    }
    :write(address, value) => if not @pages.write(address, value) {
      return @stall(address.page, edit log)
    }
    :compute(_) => {}
  }

  @steps_done += 1
  @state = :ready_at(now + duration(step))
  log.push(:ran(step))
}

// Returns the page that the machine is waiting for, or else the one that its last step used.
pub fn Machine.latest_page(self) -> PageNumber? {
  if @state is :stalled(page) { return page }
  (try @steps.get(@steps_done - 1)).page()
}

fn Machine.stall(edit self, page: PageNumber, edit log: List<Event>) {
  proved require @steps.get(@steps_done) is some(step) and step.page() == page
  proved require not @pages.has(page)

  @state = :stalled(page)
  @stalls = proof_only(@stalls + [page])
  log.push(:stalled(page))
}

fn duration(step: Step) -> Int {
  if step is :compute(ticks) { ticks } else { 1 }
}
