// A plain model of the report. It works the stalls out from when each page arrived, and the pauses
// from the outages, so it doesn't rely on the events that the report adds up for those.
import ./events { Host, Reason }
import ./recovery
import ./test_moves { Outcome, SmallMove, small_machine }
import ./ticks { Tick }
import ./traces { Step }

data Waits { lengths: List<Int> = [], is_open: Bool = false }
data Progress { stalls: Waits = Waits {}, steps_run: Int = 0, finished_at: Tick? = none }

const never_tick = Int.max_value()

// Runs the steps that come before the switch, or before `stop`, when the source crashes. Returns
// the tick at which the destination's first step is due, if there is one.
fn Progress.run_at_source(edit self, steps: [Step], outcome: Outcome, stop: Tick) -> Int? {
  switched = outcome.ticks_of(:switched).first() else never_tick
  var now = 0
  while @steps_run < steps.size and now < min(switched, stop) {
    now += ticks_for(steps[@steps_run])
    @steps_run += 1
  }

  if @steps_run == steps.size and now <= switched and now < stop {
    @finished_at = now
    return none
  }

  resumed = try outcome.ticks_of(:handover_arrived).first()
  Int(resumed + now - switched)
}

// The machine runs from `start` until `stop`, when the destination crashes.
fn Progress.run_at_destination(edit self, steps: [Step], outcome: Outcome, start: Int, stop: Tick) {
  var now = start
  for step in steps[@steps_run..] {
    if now >= stop { return }
    if step is :read(address) | :write(address, _) {
      arrival = last_arrival(outcome, address.page) else {
        @stalls.is_open = true
        return
      }

      if arrival > now { @stalls.lengths.push(Int(arrival) - now) }
      now = max(now, Int(arrival))
    }

    now += ticks_for(step)
    @steps_run += 1
  }

  if now < stop { @finished_at = now }
}

fn ticks_for(step: Step) -> Int {
  if step is :compute(ticks) { ticks } else { 1 }
}

// Returns none if the page never arrived, or was dropped and didn't arrive again.
fn last_arrival(outcome: Outcome, page: Size) -> Tick? {
  (tick, last) = try outcome.history.last_where(
    ((_, event)) => event == :installed(page) or event == :dropped(page)
  )
  if last is :installed(_) { tick } else { none }
}

// A copy is stale if its page is written between when it's sent and the switch.
fn precopy_rows(outcome: Outcome, precopy: Int) -> Text {
  if precopy == 0 { return "" }
  (before, _) = outcome.split_at_switch(precopy)
  var sent = 0, stale = 0
  for at, event in before {
    :sent(page, _) = event else continue
    sent += 1
    if before[at..].any(later => later is :ran(:write(address, _)) and address.page == page) {
      stale += 1
    }
  }

  switch = match (outcome.ticks_of(:switched), outcome.ticks_of(:handover_arrived)) {
    ([switched], [resumed]) => {
      length = Int(resumed - switched).with_noun("tick")
      "at tick {Int(switched).with_commas()}, stopped for {length}"
    }
    ([switched], []) => "at tick {Int(switched).with_commas()}, never ran again"
    else => "never"
  }

  "\nPre-copy     {sent} sent, {stale} stale\nSwitch       {switch}"
}

// The move lasts until `stop`, when it finishes or either host crashes, or until an earlier cancel.
fn pauses_of(move: SmallMove, stop: Tick, cancelled: Tick) -> Waits {
  var pauses = Waits {}, length = 0
  last_end = move.outages.map(((start, ticks)) => Int(start) + ticks).max() else 0
  for tick in 0..min(stop, last_end + 1) {
    if move.is_broken_at(tick) and tick < cancelled {
      length += 1
    } else if length > 0 {
      pauses.lengths.push(replace(edit length, 0))
    }
  }

  pauses.is_open = length > 0
  pauses
}

fn Waits.wording(self) -> Text {
  longest = @lengths.max() else return if @is_open { "1 that never ended" } else { "0" }
  total = @lengths.sum().with_noun("tick")
  open = if @is_open { ", and 1 that never ended" } else { "" }
  "{@lengths.size} ({total} in all, longest {longest.with_commas()}){open}"
}

fn ending(tick: Tick?) -> Text {
  if tick is some(at) { "finished at tick {Int(at).with_commas()}" } else { "unfinished" }
}

fn copies_sent(outcome: Outcome, reasons: [Reason]) -> Text {
  outcome.history.count(((_, event)) => event is :sent(_, why) and reasons.has(why)).with_commas()
}

fn crashes_of(outcome: Outcome) -> Text {
  var crashes = List<(Tick, Text)>()
  for host in Host.all {
    for at in outcome.ticks_of(:crashed(host)) {
      crashes.push((at, "{host.name} at tick {Int(at).with_commas()}"))
    }
  }

  if crashes.is_empty() { return "none" }
  crashes.sorted_by(crash => crash.0).map(crash => crash.1).join(", ")
}

pub fn expected_report(move: SmallMove) -> Text {
  outcome = move.outcome()
  steps = move.steps()
  precopy = move.precopy
  source_stop = move.source_crash.map(at => Int(at)) else never_tick
  destination_stop = move.destination_crash.map(at => Int(at)) else never_tick
  released_at = outcome.ticks_of(:released).first()
  var progress = Progress {}
  start: Int? = if precopy == 0 { 0 } else { progress.run_at_source(steps, outcome, source_stop) }
  if start is some(tick) {
    progress.run_at_destination(steps, outcome, tick, destination_stop)
  }

  var more_rows = precopy_rows(outcome, precopy), cancelled = never_tick
  if move.has_cancel {
    at = move.cancel_at
    has_switched = outcome.ticks_of(:switched).any(tick => tick < at)
    is_refused = precopy == 0 or source_stop <= at or has_switched
    more_rows.add("\nCancel       {if is_refused { "refused " } else { "" }}at tick {at}")
    if not is_refused { cancelled = at }
  }

  move_stop = min(released_at else never_tick, min(source_stop, destination_stop))
  pauses = pauses_of(move, move_stop, cancelled)
  arrived = outcome.arrived_count(precopy)
  late = outcome.history.count(((_, event)) => event is :late_copy_ignored(_))
  demanded = copies_sent(outcome, [:demanded])
  predicted = copies_sent(outcome, [:predicted])
  background = copies_sent(outcome, [:background])
  sent = copies_sent(outcome, Reason.all)
  """
    Trace        {ending(progress.finished_at)}, {progress.steps_run} of {steps.size} steps run
    Move         {ending(released_at)}, {arrived} of {small_machine} pages arrived{more_rows}
    Stalls       {progress.stalls.wording()}
    Pages sent   {sent} ({demanded} demanded, {predicted} predicted, {background} background)
    Late copies  {late.with_commas()} ignored
    Pauses       {pauses.wording()}
    Crashes      {crashes_of(outcome)}
    Recovery     {recovery.judge(outcome.end).description()}
    """
}
