import ./patterns { Run }

fn Planner.drain(edit self) -> List<(PageNumber, Reason)> {
  var plan = List<(PageNumber, Reason)>()
  while @propose() is some(choice) {
    @remove(choice.0)
    plan.push(choice)
  }

  plan
}

fn Planner.order(edit self) -> List<PageNumber> { @drain().map(choice => choice.0) }

test "runs take turns as far as the lookahead, and then the neighbors go" {
  var planner = Planner(100, lookahead: 2)
  planner.remove(50)
  runs: List<Run> = [Run { last: 50, stride: 10 }, Run { last: 20, stride: -3 }]
  planner.follow(Pattern { serial: 1, latest: 50, runs })
  expect planner.order()[..7] == [60, 17, 70, 14, 51, 49, 52]
}

test "pages beyond the lookahead aren't called predicted" {
  var planner = Planner(3, lookahead: 1)
  planner.follow(Pattern { serial: 1, latest: 2, runs: [] })
  expect planner.drain() == [(2, :predicted), (1, :predicted), (0, :background)]
}

test "an overtaken pattern is ignored" {
  var planner = Planner(3, lookahead: 4)
  planner.follow(Pattern { serial: 2, latest: 2, runs: [] })
  planner.follow(Pattern { serial: 1, latest: 0, runs: [] })
  expect planner.order() == [2, 1, 0]
}

test "with no lookahead, pages go in order" {
  var planner = Planner(3, lookahead: 0)
  planner.follow(Pattern { serial: 1, latest: 2, runs: [] })
  expect planner.order() == [0, 1, 2]
}

test "whatever the pattern, each page is proposed once" (latest: u8, runs: List<(u8, i8)>) {
  var planner = Planner(256, lookahead: 8)
  planner.follow(Pattern {
    serial: 1,
    latest,
    runs: runs.map(((last, stride)) => Run { last, stride }),
  })

  expect planner.order().map(page => Int(page)).sorted() == List.filled_by(256, page => Int(page))
}
