// When pages and demands are sent, and sent again.
import ./network { Conditions }
import ./simulation { Settings }
import ./test_moves { SmallMove, broken, good_link, play, small_machine }
import ./ticks { Tick }

test "a demanded page takes one round trip, however many others are waiting" {
  outcome = play("pages 100\nread 99 1", good_link)
  expect outcome.ticks_of(:demanded(99)) == [0]
  expect outcome.ticks_of(:sent(99, :demanded)) == [5]
  expect outcome.ticks_of(:stall_ended) == [10]
  expect outcome.ticks_of(:released) == [109]
  expect outcome.end.destination.machine.reads == [9901]
}

test "on a slow link, a demanded page takes the next turn" {
  outcome = play("pages 10\nread 9 0", Settings { ..good_link, page_interval: 4 })
  expect outcome.ticks_of(:demanded(9)) == [0]
  expect outcome.ticks_of(:sent(9, :demanded)) == [8]
  expect outcome.ticks_of(:released) == [46]
}

// With this seed, page 0 arrives unasked, its confirmation is lost, and its demand is overtaken.
test "a demand that was overtaken doesn't hold up the page that the machine is waiting for" {
  conditions = Conditions { latency: 1, jitter: 10, loss: 40 }
  outcome =
    play("pages 3\nread 0 0\nread 2 0", Settings { conditions, page_interval: 50, seed: 254 })
  expect outcome.ticks_of(:installed(0)) == [1] and outcome.ticks_of(:stalled(2)) == [2]
  expect outcome.ticks_of(:sent(2, :demanded)).first() == 50
}

test "a demand that's lost in a break is repeated when the connection is back" {
  outcome = play("pages 100\nread 99 1", broken(2, 3))
  expect outcome.ticks_of(:paused) == [2] and outcome.ticks_of(:resumed) == [5]
  expect outcome.ticks_of(:demanded(99)) == [0, 5]
  expect outcome.ticks_of(:stall_ended) == [15]
}

test "a resumed move sends only what wasn't confirmed" {
  outcome = play("pages 100", broken(30, 1000))
  expect outcome.ticks_of(:sent(19, :background)) == [19]
  expect outcome.ticks_of(:sent(20, :background)) == [20, 1030]
  expect outcome.ticks_of(:released) == [1119]
}

test "if nothing is lost, no page is sent or demanded twice" (drawn: SmallMove) {
  outcome = SmallMove { ..drawn.plain(), loss: 0, outages: [] }.outcome()
  expect outcome.history.count(((_, event)) => event is :sent(_, _)) == small_machine
  for page in 0..small_machine { expect outcome.ticks_of(:demanded(page)).size <= 1 }
}

fn round_trip(move: SmallMove) -> Int { 2 * (move.latency + (move.jitter else 0)) }

test "a page is only sent again after a break or the longest round trip" (drawn: SmallMove) {
  move = drawn.plain()
  var in_flight_since = Map<Int, Tick>()
  for (tick, event) in move.outcome().history {
    match event {
      :sent(page, _) => expect in_flight_since.put(page, tick) is none
      :timed_out(page) => expect in_flight_since.swap_remove(page) == tick - round_trip(move)
      :paused => in_flight_since.clear()
      else => {}
    }
  }
}

test "a stall demands its page at once, and again after each timeout or break" (drawn: SmallMove) {
  move = drawn.plain()
  outcome = move.outcome()
  for page in 0..small_machine {
    var expected = List<Tick>()
    if outcome.ticks_of(:stalled(page)) is [start] {
      var due = start
      for tick in start..outcome.ticks_of(:installed(page))[0] {
        if move.is_broken_at(tick) {
          due = tick
        } else if tick >= due {
          expected.push(tick)
          due = tick + round_trip(move) + move.page_interval
        }
      }
    }

    expect outcome.ticks_of(:demanded(page)) == expected
  }
}

test "a move finishes even if nearly every message is lost" {
  outcome = play("pages 2\nread 1 1", Settings { conditions: Conditions { latency: 1, loss: 99 } })
  expect outcome.end.destination.machine.reads == [101] and outcome.end.source.has_released()
}
