// What prediction does in a whole move. Its parts are tested in patterns.tests and planner.tests.
import server/scenarios { run_command }
import ./main { printed, with_tool }
import ./planner { Lookahead }
import ./simulation { Settings }
import ./test_moves { broken, good_link, play }

// Counts the stalls in 100 rounds of scans that take turns, each given as a start and a stride.
fn stalls_in_scans(scans: [(Int, Int)], lookahead: Lookahead) -> Int {
  var input = "pages 10000\n"
  for round in 0..100 {
    for (start, stride) in scans { input.add("read {start + round * stride} 0\ncompute 1\n") }
  }

  outcome = play(input, Settings { ..good_link, lookahead })
  outcome.history.count(((_, event)) => event is :stalled(_))
}

test "a scan stalls only until it's spotted" {
  scan = (5000, each(1, -1, 7, -40))
  expect stalls_in_scans([scan], lookahead: 64) <= 4
  expect stalls_in_scans([scan], lookahead: 0) >= 95
}

test "scans that take turns are all predicted" {
  scans = [(5000, 1), (9000, -3), (6000, 20)]
  expect stalls_in_scans(scans, lookahead: 64) <= 12
  expect stalls_in_scans(scans, lookahead: 0) == 300
}

fn stalls_in_blocks_of(size: Int) -> Int {
  var input = "pages 200000\n"
  for block in 0..1000 {
    for offset in 0..size { input.add("read {10_000 + 100 * block + offset} 0\n") }
    input.add("compute 20\n")
  }

  play(input, good_link).history.count(((_, event)) => event is :stalled(_))
}

// README.md gives this limit, with these numbers.
test "a scan of blocks of three pages keeps stalling, and one of pairs doesn't" {
  set_time_limit(120s)
  expect stalls_in_blocks_of(3) == 2002
  expect stalls_in_blocks_of(2) == 4
}

test "a downward scan is predicted, in a file that has a byte-order mark" with scenarios {
  contents = "\u{feff}pages 20\nread 19 0\nread 15 0\nread 11 0\nread 7 0\n"
  with_tool(() => {
    scenarios.write_file("scan.trace", contents)
    expect run_command("scan.trace --latency 1 --lookahead 1") == printed("""
      Trace        finished at tick 10, 4 of 4 steps run
      Move         finished at tick 21, 20 of 20 pages arrived
      Stalls       3 (6 ticks in all, longest 2)
      Pages sent   20 (3 demanded, 8 predicted, 9 background)
      Late copies  0 ignored
      Pauses       0
      Crashes      none
      Recovery     not needed
      """)
  })
}

test "a hint that's lost in a break is repeated when the connection is back" {
  outcome = play("pages 100\nread 99 1", broken(2, 3))
  expect outcome.ticks_of(:sent(99, :demanded)) == [10]
  expect outcome.ticks_of(:sent(98, :predicted)) == [11]
}

test "accesses at the source don't guide prediction" {
  input = "pages 100\nread 50 0\nread 60 0\nread 70 0\n{each("", "compute 200")}"
  outcome = play(input, Settings { ..good_link, precopy: each(3, 9) })
  for page in 0..100 { expect outcome.ticks_of(:sent(page, :background)) == [page] }
}
