// Judges whether a crash has lost the machine. This looks inside both hosts, as neither of them
// can.
import ./events { Host }
import ./memory { Address }
import ./simulation { Simulation }
import ./unmoved

// What no surviving host has. The numbers count pages.
pub type Loss = never_arrived(Int) | changed(Int) | released | both_hosts

pub type Verdict = not_needed | possible(Host) | impossible(Loss)

pub fn judge(end: Simulation) -> Verdict {
  claim (result is :not_needed)
    == (not end.crashed.has(:source) and not end.crashed.has(:destination))

  // The machine is only called recoverable on a living host that has all of its current memory.
  claim if result is :possible(host) { not end.crashed.has(host) and has_every_word(end, host) }

  pages = end.destination.machine.pages
  if end.crashed.has(:destination) {
    if end.crashed.has(:source) { return :impossible(:both_hosts) }
    if end.source.has_released() { return :impossible(:released) }
    changed = pages.changed_count()
    if changed > 0 { :impossible(:changed(changed)) } else { :possible(:source) }
  } else if end.crashed.has(:source) {
    missing = pages.missing_count
    if missing > 0 { :impossible(:never_arrived(missing)) } else { :possible(:destination) }
  } else {
    :not_needed
  }
}

spec fn has_every_word(end: Simulation, host: Host) -> Bool {
  machine = end.destination.machine
  every address: Address {
    if address.page < machine.image.size {
      word_on(end, host, address) is some(word)
        and word == unmoved.word_after(machine.image, machine.steps, machine.steps_done, address)
    }
  }
}

spec fn word_on(end: Simulation, host: Host, address: Address) -> Int? {
  match host {
    :source => (try end.source.pages.get(address.page))[address.word]
    :destination => match try end.destination.machine.pages.slots.get(address.page) {
      :missing => none
      :clean(contents) | :changed(contents) => contents[address.word]
    }
  }
}

pub fn Verdict.description(self) -> Text {
  match self {
    :not_needed => "not needed"
    :possible(:source) => "possible: the source has every page, and none has changed"
    :possible(:destination) => "possible: the destination has every page, and carries on"
    :impossible(loss) => "impossible: {loss.description()}"
  }
}

fn Loss.description(self) -> Text {
  match self {
    :never_arrived(count) => "{count.with_noun("page")} never arrived"
    :changed(count) => "{count.with_noun("page")} had changed at the destination"
    :released => "the source has released its memory"
    :both_hosts => "both hosts crashed"
  }
}
