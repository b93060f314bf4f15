// The machine as the source has it. It has all of its memory here, so it never stalls.
import ./events { Event }
import ./memory { Address, Page, PageNumber }
import ./protocol { Handover, Transfer }
import ./ticks { Tick }
import ./traces { Step }
import ./unmoved
import ./versions { Versions }

pub type Original {
  pub readonly steps: Frozen<List<Step>>,
  pub readonly image: ProofOnly<List<Page>>,  // the memory before the first step
  pub readonly pages: List<Page>,             // empty once they're released
  pub readonly versions: Versions = Versions(),
  pub readonly steps_done: Size = 0,
  pub readonly reads: List<Int> = [],
  pub readonly ready_at: Tick? = 0,  // when the last step ends, or none once the trace has finished
}
  // Every read returns what it would have without the move.
  claim @reads == unmoved.reads(@image, @steps, @steps_done)

  claim @pages.is_empty() or @pages.size == @image.size
  claim @pages.is_empty() or @pages == @image or @steps_done > 0
  claim every address: Address {
    if address.page < @pages.size {
      @pages[address.page][address.word] == unmoved.word_after(@image, @steps, @steps_done, address)
    }
  }

  // No page changes without getting a new version.
  claim every page: PageNumber { @versions.of(page) <= @steps_done }
  claim every address: Address {
    unmoved.word_after(@image, @steps, @versions.of(address.page), address)
      == unmoved.word_after(@image, @steps, @steps_done, address)
  }

  claim @steps_done <= @steps.size
  claim if @ready_at is none { @steps_done == @steps.size }

pub fn Original.new(take steps: Frozen<List<Step>>, take pages: List<Page>) -> Original {
  Original { steps, image: proof_only(pages), pages }
}

// Runs the next step, unless the last one is still under way. Returns the page that it wrote to.
pub fn Original.run(edit self, now: Tick, edit log: List<Event>) -> PageNumber? {
  proved require @pages.size == @image.size

  // Any write, even of the same value, makes the earlier copies of its page stale.
  claim every page: PageNumber {
    if result == page {
      @versions.of(page) > (old @versions).of(page)
    } else {
      @versions.of(page) == (old @versions).of(page)
    }
  }

  @finish_if_due(now, edit log)
  if now < try @ready_at { return none }
  step = @steps[@steps_done]
  @steps_done += 1
  @ready_at = now + step.duration()
  log.push(:ran(step))
  match step {
    :read(address) => @reads.push(@pages[address.page][address.word])
    :write(address, value) => {
      @pages[address.page][address.word] = value
      @versions.set(address.page, @steps_done)
      return address.page
    }
    :compute(_) => {}
  }

  none
}

fn Original.finish_if_due(edit self, now: Tick, edit log: List<Event>) {
  if @ready_at is some(tick) and tick <= now and @steps_done == @steps.size {
    @ready_at = none
    log.push(:trace_finished)
  }
}

// Returns what the destination needs to carry on from this tick. A trace that ends at it has
// finished.
pub fn Original.stop(edit self, now: Tick, edit log: List<Event>) -> Handover {
  claim @is_described_by(result)

  @finish_if_due(now, edit log)
  ticks_left = @ready_at.map(tick => Int(tick - now))
  Handover { versions: @versions, steps_done: @steps_done, reads: @reads, ticks_left }
}

pub spec fn Original.is_described_by(self, handover: Handover) -> Bool {
  handover.is_true(@image, @steps)
    and handover.steps_done == @steps_done
    and handover.versions == @versions
}

pub fn Original.copy_of(self, page: PageNumber) -> Transfer {
  claim result.page == page and result.version == @versions.of(page)
  claim result.is_true(@image, @steps)

  Transfer { page, version: @versions.of(page), contents: @pages[page] }
}

pub fn Original.release(edit self) { @pages = [] }
