// Finds patterns in the machine's recent accesses. Only the first access to each page counts, so
// that a few hot pages can't crowd out a scan.
import bitset { BitSet }
import ./memory { PageNumber }

// A run takes three pages to spot, so this is enough for eight runs that take turns.
const history_size = 16

// The distance from one page of a run to the next. It's negative if they go down.
pub type Stride = Int where it != 0

// Evenly spaced pages, which have reached `last` so far.
pub data Run { last: PageNumber, stride: Stride }

pub data Pattern {
  serial: Int,  // higher in a newer pattern
  latest: PageNumber,
  runs: List<Run>,  // newest first
}

// A touch has a stride while it's the last page of a run.
type Touch { page: PageNumber, stride: Stride? }

pub type Detector {
  touched: BitSet = BitSet(),
  recent: List<Touch> = [],  // oldest first
  serial: Int = 0,
}
  // A page that's touched for the first time is never a recent one, so no stride is 0.
  claim every touch in @recent { @touched.has(touch.page) }

pub fn Detector.new() -> Detector { Detector {} }

// Returns the new pattern, or none if the page had been touched before.
pub fn Detector.touch(edit self, page: PageNumber) -> Pattern? {
  if not @touched.add(page) { return none }
  stride = @extend_run(page) else @new_stride(page)
  @recent.push(Touch { page, stride })
  if @recent.size > history_size { _ = @recent.remove(0) }
  @serial += 1
  runs = @recent.filter_map(touch => touch.run()).reversed()
  Pattern { serial: @serial, latest: page, runs }
}

fn Touch.run(self) -> Run? { Run { last: @page, stride: try @stride } }

// If the page is next in a run, takes the stride from that run's last page.
fn Detector.extend_run(edit self, page: PageNumber) -> Stride? {
  at = try @recent.find_last_where(touch => touch.stride == page - touch.page)
  @recent[at].stride.take()
}

// Returns the shortest stride that leads through two recent pages to this one. A longer one is
// likelier to be a coincidence, such as the distance between arrays that are scanned together.
fn Detector.new_stride(self, page: PageNumber) -> Stride? {
  var strides = List<Stride>()
  for at, second in @recent {
    stride = page - second.page
    if @recent[..at].any(first => second.page - first.page == stride) { strides.push(stride) }
  }

  strides.min_by(stride => stride.abs())
}
