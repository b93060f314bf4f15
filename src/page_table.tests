const address = Address { page: 1, word: 3 }

test "a missing page can't be read or written" {
  var pages = PageTable(2)
  expect not pages.write(address, 9)
  expect pages.read(address) is none
  expect pages.missing_count == 2 and pages.changed_count() == 0
}

test "a write changes one word of its page" {
  var pages = PageTable(2)
  expect pages.install(1, 0, [5; 8])
  expect pages.write(address, 9)
  expect pages.slots == [:missing, :changed([5, 5, 5, 9, 5, 5, 5, 5])]
  expect pages.missing_count == 1 and pages.changed_count() == 1
}

test "a late copy doesn't undo a write" {
  var pages = PageTable(2)
  expect pages.install(1, 0, [5; 8])
  expect pages.write(address, 9)
  expect not pages.install(1, each(0, 1), [5; 8])
  expect pages.read(address) == 9
}

test "only a newer copy replaces the one that's here" {
  var pages = PageTable(2)
  expect pages.install(1, 3, [3; 8])
  expect not pages.install(1, each(2, 3), [2; 8])
  expect pages.read(address) == 3
  expect pages.install(1, 4, [4; 8])
  expect pages.read(address) == 4 and pages.missing_count == 1
}

test "stale copies are dropped, and then only current ones are taken" {
  var pages = PageTable(4), current = Versions(), log = List<Event>()
  for page in 0..3 { expect pages.install(page, page, [page; 8]) }
  for page in 1..4 { current.set(page, 2) }
  pages.drop_stale(current, edit log)
  expect log == [:dropped(1)] and pages.missing_count == 2
  for page in [1, 3] {
    expect not pages.install(page, 1, [1; 8])
    expect pages.install(page, 2, [2; 8])
  }

  expect pages.slots == [:clean([0; 8]), :clean([2; 8]), :clean([2; 8]), :clean([2; 8])]
}
