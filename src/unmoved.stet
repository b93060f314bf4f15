// What a trace does on a machine that never moves. The claims about reads are stated against this.
import ./memory { Address, Page }
import ./traces { Step }

// The word at the address after the first `done` steps, where `image` is the memory before them.
pub spec fn word_after(image: [Page], steps: [Step], done: Int, address: Address) -> Int {
  decreases done

  if done <= 0 {
    return if address.page < image.size { image[address.page][address.word] } else { 0 }
  }

  if steps.get(done - 1) is some(:write(written, value)) and written == address { return value }
  word_after(image, steps, done - 1, address)
}

// What the reads among the first `done` steps return.
pub spec fn reads(image: [Page], steps: [Step], done: Int) -> [Int] {
  decreases done

  if done <= 0 { return [] }
  earlier = reads(image, steps, done - 1)
  if steps.get(done - 1) is some(:read(address)) {
    earlier + [word_after(image, steps, done - 1, address)]
  } else {
    earlier
  }
}

// Whether one of the steps in `first..done` writes to the page.
pub spec fn has_written(steps: [Step], first: Size, done: Int, page: Int) -> Bool {
  decreases done

  if done <= first { return false }
  if steps.get(done - 1) is some(:write(address, _)) and address.page == page { return true }
  has_written(steps, first, done - 1, page)
}
