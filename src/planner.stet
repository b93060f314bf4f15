// Chooses the next page to copy when none is demanded. It tries the pages ahead of each recent run,
// and then spreads out from the page that the machine touched last.
import bitset { BitSet }
import sorted { SortedMap }
import ./events { Reason }
import ./memory { PageNumber }
import ./patterns { Pattern, Run }

// How many pages ahead to predict. With 0, pages are copied in order. It's limited because each new
// pattern costs a search of this length.
pub type Lookahead = Int where 0 <= it <= 4096

pub type Planner {
  // Both have the pages that are waiting to be sent. The first is much quicker to test.
  pub readonly waiting: BitSet,
  ordered: SortedMap<Int, ()>,  // not a SortedSet, which proofs know nothing about
  lookahead: Lookahead,
  pattern: Pattern? = none,
  guesses: Int = 0,             // how many pages ahead of this pattern's runs have been tried
  retries: Heap<Int> = Heap(),  // the guesses among those whose page is waiting again
}
  claim @ordered.is_valid()
  claim every page: Int { @ordered.has(page) == @waiting.has(page) }

pub fn Planner.new(page_count: Size, lookahead: Lookahead) -> Planner {
  claim every page: Int { result.waiting.has(page) == (0 <= page < page_count) }

  var planner = Planner { waiting: BitSet(), ordered: SortedMap(), lookahead }
  for page in 0..page_count { planner.add(page) }
  planner
}

pub fn Planner.add(edit self, page: PageNumber) {
  claim every other: Int {
    @waiting.has(other) == (other == page or (old @waiting).has(other))
  }

  @waiting.add(page)
  _ = @ordered.put(page, ())
  @guess_again(page)
}

pub fn Planner.remove(edit self, page: PageNumber) {
  claim every other: Int {
    @waiting.has(other) == (other != page and (old @waiting).has(other))
  }

  if @waiting.remove(page) { _ = @ordered.remove(page) }
}

pub fn Planner.is_empty(self) -> Bool {
  claim result == every page: Int { not @waiting.has(page) }

  prove if @ordered.entries().first() is some(entry) { @waiting.has(entry.key) }
  @ordered.is_empty()
}

// Ignores a pattern that a newer one overtook on the way.
pub fn Planner.follow(edit self, pattern: Pattern) {
  if @lookahead == 0 { return }
  if @pattern is some(current) and current.serial >= pattern.serial { return }
  @pattern = pattern
  @guesses = 0
  @retries.clear()
}

// Returns a waiting page, for the caller to send and remove.
pub fn Planner.propose(edit self) -> (PageNumber, Reason)? {
  claim identical(@waiting, old @waiting)
  claim if result is some((proposed, reason)) { @waiting.has(proposed) and reason is not :demanded }
  claim if result is none {
    every page: Int { not @waiting.has(page) }
  }

  if @next_along_runs() is some(ahead) { return (ahead, :predicted) }
  latest = @pattern?.latest else return (try @nearest(0), :background)
  page = try @nearest(latest)
  (page, if (page - latest).abs() <= @lookahead { :predicted } else { :background })
}

// Guesses are numbered from 0: the first page ahead of every run, then the second, and so on.
fn Planner.next_along_runs(edit self) -> PageNumber? {
  some(pattern) = @pattern else return none
  while not @retries.is_empty() or @guesses < @lookahead * pattern.runs.size {
    guess = @retries.pop((a, b) => a < b) else replace(edit @guesses, @guesses + 1)
    run = pattern.runs[guess % pattern.runs.size]
    page = run.last + run.stride * (guess / pattern.runs.size + 1)
    if @waiting.has(page) { return page }
  }

  none
}

// A page that was guessed and then lost is tried again, without repeating the whole search.
fn Planner.guess_again(edit self, page: PageNumber) {
  some(pattern) = @pattern else return
  for at, run in pattern.runs {
    strides = strides_to(run, page) else continue
    if not 1 <= strides <= @lookahead { continue }
    guess = (strides - 1) * pattern.runs.size + at
    if guess < @guesses { @retries.push(guess, (a, b) => a < b) }
  }
}

// Returns none if the run never meets the page, in either direction.
fn strides_to(run: Run, page: PageNumber) -> Int? {
  distance = page - run.last
  if run.stride == 0 {
    return if distance == 0 { 1 } else { none }
  }

  if distance % run.stride == 0 { distance / run.stride } else { none }
}

// On a tie, the higher page wins, since programs more often go up.
fn Planner.nearest(self, center: PageNumber) -> PageNumber? {
  claim if result is some(found) { @waiting.has(found) }
  claim if result is none {
    every other: Int { not @waiting.has(other) }
  }

  above = @ordered.iter().at_least(center).first()?.key
  below = @ordered.iter().less_than(center).descending().first()?.key
  if above is some(high) and below is some(low) and center - low < high - center { return low }
  page = try (above else below)
  page
}
