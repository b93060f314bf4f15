// Returns the last page and the stride of each run.
fn runs_after(pages: [PageNumber]) -> List<(Int, Int)> {
  var detector = Detector(), runs = List<(Int, Int)>()
  for page in pages {
    pattern = detector.touch(page) else continue
    runs = pattern.runs.map(run => (Int(run.last), run.stride))
  }

  runs
}

test "three evenly spaced pages make a run, up or down" {
  expect runs_after([10, 13]) == []
  expect runs_after([10, 13, 16]) == [(16, 3)]
  expect runs_after([90, 80, 70, 60, 50]) == [(50, -10)]
  expect runs_after([13, 10, 16]) == []
}

test "runs that take turns are told apart" {
  expect runs_after([10, 500, 11, 498, 12, 496, 13]) == [(13, 1), (496, -2)]
}

test "evenly spaced arrays aren't taken for one run" {
  runs = runs_after([0, 100, 200, 1, 101, 201, 2, 102, 202])
  expect runs[..3] == [(202, 1), (102, 1), (2, 1)]
}

test "a hot page doesn't hide a run" {
  hot: List<PageNumber> = List.filled(40, 7)
  expect runs_after(hot + [20] + hot + [22] + hot + [24]) == [(24, 2)]
}

test "a run is forgotten once the machine has moved on" {
  var pages: List<PageNumber> = [0, 5, 10]
  for page in 1000..1015 { pages.push(page) }
  expect runs_after(pages) == [(1014, 1), (10, 5)]
  expect runs_after(pages + [1015]) == [(1015, 1)]
}
