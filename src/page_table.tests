const address = Address { page: 1, word: 3 }

test "a missing page can't be read or written" {
  var pages = PageTable(2)
  expect not pages.write(address, 9)
  expect pages.read(address) is none
  expect pages.missing_count == 2 and pages.changed_count() == 0
}

test "a write changes one word of its page" {
  var pages = PageTable(2)
  expect pages.install(1, [5; 8])
  expect pages.write(address, 9)
  expect pages.slots == [:missing, :changed([5, 5, 5, 9, 5, 5, 5, 5])]
  expect pages.missing_count == 1 and pages.changed_count() == 1
}

test "a late copy doesn't undo a write" {
  var pages = PageTable(2)
  expect pages.install(1, [5; 8])
  expect pages.write(address, 9)
  expect not pages.install(1, [5; 8])
  expect pages.read(address) == 9
}
