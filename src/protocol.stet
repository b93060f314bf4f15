// The messages between the hosts. Any of them may be lost, repeated or overtaken.
import ./memory { Address, Page, PageNumber }
import ./patterns { Pattern }
import ./traces { Step }
import ./unmoved
import ./versions { Version, Versions }

// From the source to the destination.
pub data Transfer { page: PageNumber, version: Version, contents: Page }

// Whether the copy holds what its page did at that version.
pub spec fn Transfer.is_true(self, image: [Page], steps: [Step]) -> Bool {
  @page < image.size and every address: Address {
    if address.page == @page {
      @contents[address.word] == unmoved.word_after(image, steps, @version, address)
    }
  }
}

// From the source to the destination, once the machine has stopped.
pub data Handover {
  versions: Versions,  // any older copy is stale
  steps_done: Size,
  reads: List<Int>,
  ticks_left: Int?,  // of the last step, or none if the trace has finished
}

// Whether it describes the machine as it was after that many steps.
pub spec fn Handover.is_true(self, image: [Page], steps: [Step]) -> Bool {
  @steps_done <= steps.size
    and (@ticks_left is not none or @steps_done == steps.size)
    and @reads == unmoved.reads(image, steps, @steps_done)
    and every address: Address {
      unmoved.word_after(image, steps, @versions.of(address.page), address)
        == unmoved.word_after(image, steps, @steps_done, address)
    }
}

// `step` is the position in the trace at which the machine stalled, so it's higher in a newer
// demand.
pub data Demand { page: PageNumber, step: Size }

// From the destination to the source.
pub type Notice = demand(Demand) | confirm(PageNumber, Version) | hint(Pattern) | took_over
