const numbers: List<Int> = List.filled_by(1000, number => number)

// Sends the numbers at tick 0, and returns those that have arrived by `now`.
fn delivered(conditions: Conditions, now: Tick) -> List<Int> {
  var channel: Channel<Int> = Channel(conditions, random.new(1)), arrived = List<Int>()
  for number in numbers { channel.send(number, 0) }
  while channel.receive(now) is some(number) { arrived.push(number) }
  arrived
}

test "a good link delivers everything in order, after its latency" {
  expect delivered(Conditions { latency: 5 }, 4) == []
  expect delivered(Conditions { latency: 5 }, 5) == numbers
}

test "jitter reorders messages, within its bound" {
  conditions = Conditions { latency: 5, jitter: 3 }
  expect delivered(conditions, 4) == []
  expect delivered(conditions, 7).size < numbers.size
  expect not delivered(conditions, 8).is_sorted()
  expect delivered(conditions, 8).sorted() == numbers
}

test "messages are lost and repeated at about the given rates" {
  expect 650 < delivered(Conditions { latency: 1, loss: 30 }, 1).size < 750
  expect 1250 < delivered(Conditions { latency: 1, duplication: 30 }, 1).size < 1350
}
