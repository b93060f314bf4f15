fn original_for(steps: Str) -> Original {
  Original(Frozen.of(traces.parse("pages 3\n{steps}").steps), memory.initial(3))
}

// Runs the ticks before `end`, and returns the pages that were written to.
fn Original.run_until(edit self, end: Int) -> List<PageNumber> {
  var log = List<Event>(), written = List<PageNumber>()
  for now in 0..end {
    if @run(now, edit log) is some(page) { written.push(page) }
  }

  written
}

test "each write makes a new version of its page, even of the same value" {
  var original = original_for("write 2 1 201\nread 2 1\nwrite 2 1 7\nread 2 1\nread 1 0")
  expect original.run_until(9) == [2, 2]
  expect original.reads == [201, 7, 100]
  expect original.copy_of(2).version == 3 and original.copy_of(2).contents[1] == 7
  expect original.copy_of(1) == Transfer { page: 1, version: 0, contents: memory.initial(3)[1] }
}

test "the handover has the rest of a compute, and a trace that ends at the stop has finished" {
  (now, ticks_left) = each<(Int, Int?)>((1, 0), (2, 4), (5, 1), (6, none), (7, none))
  var original = original_for("read 1 0\ncompute 5"), log = List<Event>()
  _ = original.run_until(now)
  handover = original.stop(now, edit log)
  expect handover.ticks_left == ticks_left and handover.reads == [100]
  expect handover.steps_done == min(now, 2)
  expect log.has(:trace_finished) == (now == 6)
}
