fn machine_for(steps: Str) -> Machine {
  Machine(traces.parse("pages 3\n{steps}").steps, 3, proof_only(memory.initial(3)))
}

fn Machine.events_at(edit self, now: Tick) -> List<Event> {
  var log = List<Event>()
  @run(now, edit log)
  log
}

test "an access stalls until its own page arrives" {
  var machine = machine_for(each("read 2 1", "write 2 1 7"))
  expect machine.events_at(0) == [:stalled(2)]
  expect machine.install(1, memory.initial(3)[1])
  expect machine.events_at(1) == []
  expect machine.install(2, memory.initial(3)[2])
  expect machine.events_at(2) is [:stall_ended, :ran(_)]
  expect machine.events_at(3) == [:trace_finished]
  expect machine.events_at(4) == []
}

test "computing takes its ticks, and needs no page" {
  var machine = machine_for("compute 5")
  expect machine.events_at(0) == [:ran(:compute(5))]
  expect machine.events_at(4) == []
  expect machine.events_at(5) == [:trace_finished]
}

test "reads see the source's words and the machine's own writes" {
  var machine = machine_for("read 2 1\nwrite 2 1 7\nread 2 1\nread 2 2")
  for now in 0..4 {
    expect machine.install(2, memory.initial(3)[2]) == (now == 0)
    _ = machine.events_at(now)
  }

  expect machine.reads == [201, 7, 202]
}
