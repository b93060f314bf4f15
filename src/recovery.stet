// Judges whether a crash has lost the machine. This looks inside both hosts, as neither of them
// can.
import ./events { Host }
import ./memory { Address }
import ./simulation { Simulation }
import ./unmoved

// What no surviving host has. The numbers count pages.
pub type Loss = no_handover | never_arrived(Int) | changed(Int) | released | both_hosts

// What can run the machine. A source that never switched needs no restart.
pub table Survivor | host: Host {
  source           | :source
  running_source   | :source
  destination      | :destination
}

pub type Verdict = not_needed | possible(Survivor) | impossible(Loss)

pub fn judge(end: Simulation) -> Verdict {
  claim (result is :not_needed)
    == (not end.crashed.has(:source) and not end.crashed.has(:destination))

  // The machine is only called recoverable on a living host that has all of its current memory.
  claim if result is :possible(survivor) {
    not end.crashed.has(survivor.host) and has_every_word(end, survivor.host)
  }

  // It's only called lost if neither host could run it, and the reason that's given is true.
  claim if result is :impossible(loss) {
    not can_run_on(end, :source) and not can_run_on(end, :destination) and is_true(loss, end)
  }

  claim if result is :possible(survivor) {
    can_run_on(end, survivor.host)
      and (survivor is :running_source) == not end.source.has_switched()
  }

  pages = end.destination.machine.pages
  if end.crashed.has(:destination) {
    if end.crashed.has(:source) { return :impossible(:both_hosts) }
    if not end.source.has_switched() { return :possible(:running_source) }
    if end.source.has_released() { return :impossible(:released) }
    changed = pages.changed_count()
    if changed > 0 { :impossible(:changed(changed)) } else { :possible(:source) }
  } else if end.crashed.has(:source) {
    if not end.destination.machine.has_arrived() { return :impossible(:no_handover) }
    missing = pages.missing_count
    if missing > 0 { :impossible(:never_arrived(missing)) } else { :possible(:destination) }
  } else {
    :not_needed
  }
}

// The source's copy doesn't count after any write at the destination, even of a value that was
// already there.
spec fn can_run_on(end: Simulation, host: Host) -> Bool {
  not end.crashed.has(host) and match host {
    :source => not end.source.has_released()
      and end.source.original.pages.size == end.destination.machine.image.size
      and written_count(end) == 0
    :destination => end.destination.machine.has_arrived() and absent_count(end) == 0
  }
}

spec fn is_true(loss: Loss, end: Simulation) -> Bool {
  is_source_down = end.crashed.has(:source)
  is_destination_down = end.crashed.has(:destination)
  match loss {
    :no_handover =>
      is_source_down and not is_destination_down and not end.destination.machine.has_arrived()
    :never_arrived(count) => is_source_down
      and not is_destination_down
      and end.destination.machine.has_arrived()
      and count == absent_count(end)
    :changed(count) =>
      is_destination_down and not is_source_down and count == written_count(end) and count > 0
    :released => is_destination_down and not is_source_down and end.source.original.pages.is_empty()
    :both_hosts => is_source_down and is_destination_down
  }
}

// How many pages the trace has written to at the destination.
spec fn written_count(end: Simulation) -> Int {
  machine = end.destination.machine
  range_list(0, machine.image.size)
    .count(page => unmoved.has_written(machine.steps, machine.first_step, machine.steps_done, page))
}

// How many pages the destination lacks.
spec fn absent_count(end: Simulation) -> Int {
  end.destination.machine.pages.slots.count(slot => slot is :missing)
}

spec fn has_every_word(end: Simulation, host: Host) -> Bool {
  machine = end.destination.machine
  every address: Address {
    if address.page < machine.image.size {
      word_on(end, host, address) is some(word)
        and word == unmoved.word_after(machine.image, machine.steps, end.steps_done(), address)
    }
  }
}

spec fn word_on(end: Simulation, host: Host, address: Address) -> Int? {
  match host {
    :source => (try end.source.original.pages.get(address.page))[address.word]
    :destination => match try end.destination.machine.pages.slots.get(address.page) {
      :missing => none
      :clean(contents) | :changed(contents) => contents[address.word]
    }
  }
}

pub fn Verdict.description(self) -> Text {
  match self {
    :not_needed => "not needed"
    :possible(:source) => "possible: the source has every page, and none has changed"
    :possible(:running_source) => "possible: the source still has the machine, and carries on"
    :possible(:destination) => "possible: the destination has every page, and carries on"
    :impossible(loss) => "impossible: {loss.description()}"
  }
}

fn Loss.description(self) -> Text {
  match self {
    :no_handover => "the machine never reached the destination"
    :never_arrived(count) => "{count.with_noun("page")} never arrived"
    :changed(count) => "{count.with_noun("page")} had changed at the destination"
    :released => "the source has released its memory"
    :both_hosts => "both hosts crashed"
  }
}
