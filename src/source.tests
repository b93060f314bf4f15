import ./patterns { Pattern, Run }
import ./traces

const timeout = 10

fn source_of(page_count: Size) -> Source {
  Source(Original(Frozen.of([]), memory.initial(page_count)), timeout, lookahead: 4)
}

fn Source.hear(edit self, notices: [Notice]) -> List<Event> {
  var log = List<Event>()
  for notice in notices { @receive(notice, edit log) }
  log
}

fn demand_for(page: PageNumber, step: Size = 0) -> Notice { :demand(Demand { page, step }) }

// Returns the pages that it would send at this tick over a link with no limit.
fn Source.drain(edit self, now: Tick) -> List<PageNumber> {
  var log = List<Event>(), sent = List<PageNumber>()
  @expire(now, edit log)
  while @send(now, edit log) is some(transfer) { sent.push(transfer.page) }
  sent
}

test "demanded pages go first, newest first, and each page goes once" {
  var source = source_of(5)
  _ = source.hear([demand_for(4), demand_for(2, step: 1), demand_for(4)])
  expect source.drain(0) == [2, 4, 0, 1, 3]
}

test "the newest demand is the last that was made, and not the last to arrive" {
  var source = source_of(5)
  _ = source.hear([demand_for(2, step: 9), demand_for(4, step: 3), demand_for(1, step: 5)])
  expect source.drain(0) == [2, 1, 4, 0, 3]
}

test "a demanded page goes ahead of those that were predicted earlier" {
  var source = source_of(10)
  pattern = Pattern { serial: 1, latest: 4, runs: [Run { last: 4, stride: 2 }] }
  _ = source.hear([:hint(pattern), demand_for(1)])
  expect source.drain(0)[..3] == [1, 6, 8]
}

test "only unconfirmed pages are sent again, and only after the timeout" {
  var source = source_of(3)
  _ = source.drain(0)
  _ = source.hear([:confirm(1, 0), demand_for(1)])
  expect source.drain(timeout - 1) == []
  expect source.drain(timeout) == [0, 2]
}

test "a page that's demanded in flight goes first if that copy is lost" {
  var source = source_of(3)
  _ = source.drain(0)
  _ = source.hear([demand_for(2)])
  expect source.drain(1) == []
  expect source.drain(timeout) == [2, 0, 1]
}

test "repeated confirmations don't release the memory early, or twice" {
  var source = source_of(2)
  _ = source.drain(0)
  expect source.hear([:confirm(0, 0), :confirm(0, 0)]) == []
  expect source.original.pages == memory.initial(2)
  expect source.hear([:confirm(1, 0), :confirm(1, 0), demand_for(0)]) == [:released]
  expect source.original.pages.is_empty()
  expect source.drain(timeout) == []
}

// A pass over the demands for each call would take minutes.
test "no call takes longer because many demands are on record" {
  page_count = 100_000
  var source = source_of(page_count), log = List<Event>()
  for page in 0..page_count { source.receive(demand_for(page, step: page), edit log) }

  // A demand can be for a page that's waiting, in flight or timed out.
  newest_first = List.filled_by(page_count, at => PageNumber(page_count - 1 - at))
  expect source.drain(0) == newest_first
  for page in 0..page_count { source.receive(demand_for(page, step: page), edit log) }
  expect source.drain(timeout) == newest_first
  source.lose_connection()

  for page in newest_first {
    source.receive(:hint(Pattern { serial: page_count - page, latest: page, runs: [] }), edit log)
    expect source.send(timeout, edit log)?.page == page
    source.lose_connection()
    source.receive(:confirm(page, 0), edit log)
  }

  expect source.has_released()
}

fn running_source(input: Str, precopy: Tick) -> Source {
  given = traces.parse(input)
  original = Original(Frozen.of(given.steps), memory.initial(given.page_count))
  Source(original, timeout, lookahead: 4, precopy: precopy)
}

fn Source.events_at(edit self, now: Tick) -> List<Event> {
  var log = List<Event>()
  _ = @hand_over(now, edit log)
  @run(now, edit log)
  log
}

test "a stale copy's confirmation and timeout count for nothing" {
  var source = running_source("pages 2\nwrite 0 0 0\nwrite 1 0 100", precopy: 99)
  expect source.drain(0) == [0, 1]
  _ = source.hear([:confirm(1, 0)])
  for now in [1, 2] { expect source.events_at(now) is [:ran(_)] }
  expect source.drain(2) == [0, 1]
  _ = source.hear([:confirm(0, 0), :confirm(1, 0)])
  expect source.drain(timeout + 1) == []
  expect source.drain(timeout + 2) == [0, 1]
}

test "the handover is repeated after each timeout or break, until it's answered" {
  var source = running_source("pages 1\ncompute 1\ncompute 1", precopy: 1)
  expect source.events_at(0) is [:ran(_)]
  expect source.events_at(1) == [:switched, :handover_sent]
  expect source.events_at(timeout) == []
  expect source.events_at(timeout + 1) == [:handover_sent]
  source.lose_connection()
  expect source.events_at(timeout + 2) == [:handover_sent]
  _ = source.hear([:took_over])
  source.lose_connection()
  expect source.events_at(99) == []
}

test "the memory is kept until both the handover and the pages are confirmed" {
  (first, second) =
    each<(Notice, Notice)>((:took_over, :confirm(0, 0)), (:confirm(0, 0), :took_over))
  var source = running_source("pages 1", precopy: 1)
  _ = source.drain(0)
  _ = source.events_at(1)
  expect source.hear([first, first]) == [] and source.original.pages == memory.initial(1)
  expect source.hear([second, second, first]) == [:released]
}

test "the switch comes early once every page is confirmed" {
  var source = running_source("pages 1\ncompute 50", precopy: 99)
  _ = source.events_at(0)
  _ = source.drain(0)
  expect source.events_at(1) == []
  expect source.hear([:confirm(0, 0)]) == []
  expect source.events_at(2) == [:switched, :handover_sent]
}

test "after a cancel, the machine runs on, and the source neither switches nor releases" {
  var source = running_source("pages 1\ncompute 1\ncompute 1", precopy: 1), log = List<Event>()
  _ = source.events_at(0)
  _ = source.drain(0)
  source.cancel(edit log)
  expect log == [:cancelled] and source.next_handover() is none
  expect source.hear([:confirm(0, 0)]) == []
  expect source.events_at(1) is [:ran(_)]
  expect source.events_at(2) == [:trace_finished]
  expect source.original.pages == memory.initial(1)
}

test "a move can't be cancelled from the switch on, whether or not the handover is answered" {
  var source = running_source("pages 1", precopy: 1)
  expect source.can_cancel()
  _ = source.events_at(1)
  expect not source.can_cancel()
  source.lose_connection()
  expect not source.can_cancel()
  _ = source.hear([:took_over])
  expect not source.can_cancel()
  expect not source_of(1).can_cancel()
}
