import ./versions { Versions }

fn machine_for(steps: Str, has_arrived: Bool = true) -> Machine {
  Machine(
    Frozen.of(traces.parse("pages 3\n{steps}").steps),
    3,
    proof_only(memory.initial(3)),
    has_arrived,
  )
}

fn first_copy(page: PageNumber) -> Transfer {
  Transfer { page, version: 0, contents: memory.initial(3)[page] }
}

fn Machine.events_at(edit self, now: Tick) -> List<Event> {
  var log = List<Event>()
  @run(now, edit log)
  log
}

test "an access stalls until its own page arrives" {
  var machine = machine_for(each("read 2 1", "write 2 1 7"))
  expect machine.events_at(0) == [:stalled(2)]
  expect machine.install(first_copy(1))
  expect machine.events_at(1) == []
  expect machine.install(first_copy(2))
  expect machine.events_at(2) is [:stall_ended, :ran(_)]
  expect machine.events_at(3) == [:trace_finished]
  expect machine.events_at(4) == []
}

test "computing takes its ticks, and needs no page" {
  var machine = machine_for("compute 5")
  expect machine.events_at(0) == [:ran(:compute(5))]
  expect machine.events_at(4) == []
  expect machine.events_at(5) == [:trace_finished]
}

test "reads see the source's words and the machine's own writes" {
  var machine = machine_for("read 2 1\nwrite 2 1 7\nread 2 1\nread 2 2")
  for now in 0..4 {
    expect machine.install(first_copy(2)) == (now == 0)
    _ = machine.events_at(now)
  }

  expect machine.reads == [201, 7, 202]
}

test "the machine waits for the handover, and then runs on without its stale copies" {
  var machine = machine_for("read 1 0\nwrite 2 0 7\ncompute 9\nread 2 0", has_arrived: false)
  expect machine.install(first_copy(1)) and machine.install(first_copy(2))
  expect machine.events_at(0) == []

  var current = Versions(), log = List<Event>()
  current.set(2, 2)
  handover = Handover { versions: current, steps_done: 3, reads: [100], ticks_left: 4 }
  machine.take_over(handover, 10, edit log)
  machine.take_over(handover, 12, edit log)
  expect log == [:handover_arrived, :dropped(2)]
  expect machine.events_at(13) == []
  expect machine.events_at(14) == [:stalled(2)]
  expect not machine.install(first_copy(2))
  expect machine.install(Transfer { page: 2, version: 2, contents: [7; 8] })
  expect machine.events_at(15) is [:stall_ended, :ran(_)]
  expect machine.reads == [100, 7]
}

test "a trace that finished at the source doesn't finish again, or guide prediction" {
  var machine = machine_for("read 1 0", has_arrived: false), log = List<Event>()
  handover = Handover { versions: Versions(), steps_done: 1, reads: [100], ticks_left: none }
  machine.take_over(handover, 10, edit log)
  expect machine.events_at(10) == [] and machine.state is :finished
  expect machine.latest_page() is none
}
