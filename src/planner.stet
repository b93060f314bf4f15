// Chooses the next page to copy when none is demanded. It tries the pages ahead of each recent run,
// and then spreads out from the page that the machine touched last. Before the switch, it sweeps.
import bitset { BitSet }
import sorted { SortedMap }
import ./events { Reason }
import ./memory { PageNumber }
import ./patterns { Pattern, Run }

// How many pages ahead to predict. With 0, pages are copied in order. It's limited because each new
// run can cost a search of this length.
pub type Lookahead = Int where 0 <= it <= 4096

// None of the first `tried` pages ahead of the run is waiting.
type Search { run: Run, tried: Int }

pub type Planner {
  // Both have the pages that are waiting to be sent. The first is much quicker to test.
  pub readonly waiting: BitSet,
  ordered: SortedMap<Int, ()>,  // not a SortedSet, which proofs know nothing about
  lookahead: Lookahead,
  pattern: Pattern? = none,
  searches: List<Search> = [],  // one for each of the pattern's runs
  sweep_from: Int = 0,
}
  claim @ordered.is_valid()
  claim every page: Int { @ordered.has(page) == @waiting.has(page) }

pub fn Planner.new(page_count: Size, lookahead: Lookahead) -> Planner {
  claim every page: Int { result.waiting.has(page) == (0 <= page < page_count) }

  var planner = Planner { waiting: BitSet(), ordered: SortedMap(), lookahead }
  for page in 0..page_count { planner.add(page) }
  planner
}

pub fn Planner.add(edit self, page: PageNumber) {
  claim every other: Int {
    @waiting.has(other) == (other == page or (old @waiting).has(other))
  }

  @waiting.add(page)
  _ = @ordered.put(page, ())
  for edit search in @searches { search.go_back_to(page) }
}

pub fn Planner.remove(edit self, page: PageNumber) {
  claim every other: Int {
    @waiting.has(other) == (other != page and (old @waiting).has(other))
  }

  if @waiting.remove(page) { _ = @ordered.remove(page) }
}

pub fn Planner.is_empty(self) -> Bool {
  claim result == every page: Int { not @waiting.has(page) }

  prove if @ordered.entries().first() is some(entry) { @waiting.has(entry.key) }
  @ordered.is_empty()
}

// Ignores a pattern that a newer one overtook on the way.
pub fn Planner.follow(edit self, pattern: Pattern) {
  if @lookahead == 0 { return }
  if @pattern is some(current) and current.serial >= pattern.serial { return }
  @pattern = pattern
  @searches = pattern.runs.map(run => Search { run, tried: @tried_ahead_of(run) })
}

// Most runs continue one in the last pattern, so their search carries on where that one stopped.
fn Planner.tried_ahead_of(self, run: Run) -> Int {
  var tried = 0
  for search in @searches {
    if search.run.stride != run.stride { continue }
    moved = strides_to(search.run, run.last) else continue
    if moved >= 0 { tried = max(tried, search.tried - moved) }
  }

  tried
}

// Returns a waiting page, for the caller to send and remove.
pub fn Planner.propose(edit self) -> (PageNumber, Reason)? {
  claim identical(@waiting, old @waiting)
  claim if result is some((proposed, reason)) { @waiting.has(proposed) and reason is not :demanded }
  claim if result is none {
    every page: Int { not @waiting.has(page) }
  }

  if @next_along_runs() is some(ahead) { return (ahead, :predicted) }
  latest = @pattern?.latest else return (try @nearest(0), :background)
  page = try @nearest(latest)
  (page, if (page - latest).abs() <= @lookahead { :predicted } else { :background })
}

// Returns the next waiting page upward, wrapping round, for the caller to send and remove.
pub fn Planner.sweep(edit self) -> PageNumber? {
  claim identical(@waiting, old @waiting)
  claim if result is some(found) { @waiting.has(found) }
  claim if result is none {
    every page: Int { not @waiting.has(page) }
  }

  next = try (@ordered.iter().at_least(@sweep_from).first()?.key else @nearest(0))
  @sweep_from = next + 1
  next
}

// The runs take turns: the first page ahead of every run, then the second, and so on.
fn Planner.next_along_runs(edit self) -> PageNumber? {
  var closest: PageNumber? = none, fewest_tried = Int(@lookahead)
  for edit search in @searches {
    page = search.find_waiting(@waiting, reach: fewest_tried) else continue
    closest = page
    fewest_tried = search.tried
  }

  closest
}

// Returns the first waiting page among this many ahead of the run.
fn Search.find_waiting(edit self, waiting: BitSet, reach: Int) -> PageNumber? {
  while @tried < reach {
    page = @run.last + @run.stride * (@tried + 1)
    if waiting.has(page) { return page }
    @tried += 1
  }

  none
}

// A page that was tried and then lost is tried again.
fn Search.go_back_to(edit self, page: PageNumber) {
  strides = strides_to(@run, page) else return
  if 1 <= strides <= @tried { @tried = strides - 1 }
}

// Returns none if the run never meets the page, in either direction.
fn strides_to(run: Run, page: PageNumber) -> Int? {
  distance = page - run.last
  if distance % run.stride == 0 { distance / run.stride } else { none }
}

// On a tie, the higher page wins, since programs more often go up.
fn Planner.nearest(self, center: PageNumber) -> PageNumber? {
  claim if result is some(found) { @waiting.has(found) }
  claim if result is none {
    every other: Int { not @waiting.has(other) }
  }

  above = @ordered.iter().at_least(center).first()?.key
  below = @ordered.iter().less_than(center).descending().first()?.key
  if above is some(high) and below is some(low) and center - low < high - center { return low }
  above else below
}
