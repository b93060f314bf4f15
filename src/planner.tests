import ./patterns { Run }

fn Planner.drain(edit self) -> List<(PageNumber, Reason)> {
  var plan = List<(PageNumber, Reason)>()
  while @propose() is some(choice) {
    @remove(choice.0)
    plan.push(choice)
  }

  plan
}

fn Planner.order(edit self) -> List<PageNumber> { @drain().map(choice => choice.0) }

test "runs take turns as far as the lookahead, and then the neighbors go" {
  var planner = Planner(100, lookahead: 2)
  planner.remove(50)
  runs: List<Run> = [Run { last: 50, stride: 10 }, Run { last: 20, stride: -3 }]
  planner.follow(Pattern { serial: 1, latest: 50, runs })
  expect planner.order()[..7] == [60, 17, 70, 14, 51, 49, 52]
}

test "pages beyond the lookahead aren't called predicted" {
  var planner = Planner(3, lookahead: 1)
  planner.follow(Pattern { serial: 1, latest: 2, runs: [] })
  expect planner.drain() == [(2, :predicted), (1, :predicted), (0, :background)]
}

test "a predicted page that's lost is predicted again" {
  var planner = Planner(100, lookahead: 1)
  planner.remove(50)
  planner.follow(Pattern { serial: 1, latest: 50, runs: [Run { last: 50, stride: 30 }] })
  expect planner.drain()[0] == (80, :predicted)
  planner.add(40)
  planner.add(80)
  expect planner.drain() == [(80, :predicted), (40, :background)]
}

test "an overtaken pattern is ignored" {
  var planner = Planner(3, lookahead: 4)
  planner.follow(Pattern { serial: 2, latest: 2, runs: [] })
  planner.follow(Pattern { serial: 1, latest: 0, runs: [] })
  expect planner.order() == [2, 1, 0]
}

test "with no lookahead, pages go in order" {
  var planner = Planner(3, lookahead: 0)
  planner.follow(Pattern { serial: 1, latest: 2, runs: [] })
  expect planner.order() == [0, 1, 2]
}

type LongStride = i8 where it != 0

test "whatever the pattern, each page is proposed once" (latest: u8, runs: List<(u8, LongStride)>) {
  var planner = Planner(256, lookahead: 8)
  planner.follow(Pattern {
    serial: 1,
    latest,
    runs: runs.map(((last, stride)) => Run { last, stride }),
  })

  expect planner.order().map(page => Int(page)).sorted() == List.filled_by(256, page => Int(page))
}

const few_pages = 16

type FewPage = Int where 0 <= it < few_pages
type ShortStride = Int where -4 <= it <= 4 and it != 0
type Action = propose | lose(FewPage) | follow(FewPage, List<(FewPage, ShortStride)>)

// The plain rule: along the runs as far as the lookahead, and then the nearest page.
fn best_choice(waiting: [Int], pattern: Pattern, lookahead: Int) -> (Int, Reason)? {
  for distance in 1..=lookahead {
    for run in pattern.runs {
      ahead = run.last + run.stride * distance
      if waiting.has(ahead) { return (ahead, :predicted) }
    }
  }

  page = try waiting.min_by(other => ((other - pattern.latest).abs(), -other))
  (page, if (page - pattern.latest).abs() <= lookahead { :predicted } else { :background })
}

test "the planner follows the plain rule, even for pages that are lost" (actions: List<Action>) {
  var planner = Planner(few_pages, lookahead: 3), waiting = List.filled_by(few_pages, n => Int(n))
  var pattern = Pattern { serial: 0, latest: 0, runs: [Run { last: 0, stride: 4 }] }
  planner.follow(pattern)
  for action in actions + List.filled(few_pages + 1, Action.propose) {
    match action {
      :propose => {
        choice = planner.propose()
        expect choice.map(((page, reason)) => (Int(page), reason))
          == best_choice(waiting, pattern, 3)
        (sent, _) = choice else continue
        planner.remove(sent)
        waiting.retain(page => page != sent)
      }
      :lose(page) => {
        planner.add(page)
        waiting.push_unique(page)
      }
      :follow(latest, runs) => {
        pattern = Pattern {
          serial: pattern.serial + 1,
          latest,
          runs: runs.map(((last, stride)) => Run { last, stride }),
        }

        planner.follow(pattern)
      }
    }
  }
}

// No page is waiting, so searching afresh for each pattern would go through the whole lookahead,
// and take far longer than a test may.
test "a run that goes on isn't searched again" {
  stride = each(1, -3)
  var planner = Planner(0, lookahead: 4096)
  var runs = List.filled_by(16, at => Run { last: (at + 1) * 1_000_000, stride })
  for serial in 0..200_000 {
    // The run that has just moved comes first, as it does in a hint.
    oldest = runs.remove(runs.size - 1)
    last = oldest.last + stride
    runs.insert(0, Run { last, stride })
    planner.follow(Pattern { serial, latest: last, runs })
    expect planner.propose() is none
  }
}

test "a sweep goes on upward past a page that's waiting again, and wraps round to it" {
  var planner = Planner(4, lookahead: 4), order = List<PageNumber>()
  planner.remove(2)
  while planner.sweep() is some(page) {
    planner.remove(page)
    order.push(page)
    if order.size == 2 { planner.add(each(0, 1)) }
  }

  expect order is [0, 1, 3, 0 | 1]
}
