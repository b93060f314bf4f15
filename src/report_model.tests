// A plain model of the report. It works the stalls out from when each page arrived, and the pauses
// from the outages, so it doesn't rely on the events that the report adds up for those.
import ./events { Host, Reason, Tick }
import ./recovery
import ./test_moves { Crashes, Outcome, SmallMove, small_machine }
import ./traces { Step }

data Waits { lengths: List<Int> = [], is_open: Bool = false }
data Progress { stalls: Waits = Waits {}, steps_run: Int = 0, finished_at: Tick? = none }

const never_tick = Int.max_value()

// The machine runs until `stop`, when its host crashes.
fn progress_of(steps: [Step], outcome: Outcome, stop: Tick) -> Progress {
  var progress = Progress {}, now = 0
  for step in steps {
    if now >= stop { return progress }
    if step is :read(address) | :write(address, _) {
      arrival = outcome.ticks_of(:installed(address.page)).first() else {
        progress.stalls.is_open = true
        return progress
      }

      if arrival > now { progress.stalls.lengths.push(Int(arrival) - now) }
      now = max(now, Int(arrival))
    }

    now += if step is :compute(ticks) { Int(ticks) } else { 1 }
    progress.steps_run += 1
  }

  if now < stop { progress.finished_at = now }
  progress
}

// The move lasts until `stop`, when it finishes or either host crashes.
fn pauses_of(move: SmallMove, stop: Tick) -> Waits {
  var pauses = Waits {}, length = 0
  last_end = move.outages.map(((start, ticks)) => Int(start) + ticks).max() else 0
  for tick in 0..min(stop, last_end + 1) {
    if move.is_broken_at(tick) {
      length += 1
    } else if length > 0 {
      pauses.lengths.push(replace(edit length, 0))
    }
  }

  pauses.is_open = length > 0
  pauses
}

fn Waits.wording(self) -> Text {
  longest = @lengths.max() else return if @is_open { "1 that never ended" } else { "0" }
  total = @lengths.sum().with_noun("tick")
  open = if @is_open { ", and 1 that never ended" } else { "" }
  "{@lengths.size} ({total} in all, longest {longest.with_commas()}){open}"
}

fn ending(tick: Tick?) -> Text {
  if tick is some(at) { "finished at tick {Int(at).with_commas()}" } else { "unfinished" }
}

fn copies_sent(outcome: Outcome, reasons: [Reason]) -> Text {
  outcome.history.count(((_, event)) => event is :sent(_, why) and reasons.has(why)).with_commas()
}

fn crashes_of(outcome: Outcome) -> Text {
  var crashes = List<(Tick, Text)>()
  for host in Host.all {
    for at in outcome.ticks_of(:crashed(host)) {
      crashes.push((at, "{host.name} at tick {Int(at).with_commas()}"))
    }
  }

  if crashes.is_empty() { return "none" }
  crashes.sorted_by(crash => crash.0).map(crash => crash.1).join(", ")
}

pub fn expected_report(move: SmallMove, crashes: Crashes, outcome: Outcome) -> Text {
  steps = move.steps()
  source_stop = crashes.source_at.map(at => Int(at)) else never_tick
  destination_stop = crashes.destination_at.map(at => Int(at)) else never_tick
  released_at = outcome.ticks_of(:released).first()
  progress = progress_of(steps, outcome, destination_stop)
  pauses = pauses_of(move, min(released_at else never_tick, min(source_stop, destination_stop)))
  arrived = outcome.history.count(((_, event)) => event is :installed(_))
  late = outcome.history.count(((_, event)) => event is :late_copy_ignored(_))
  demanded = copies_sent(outcome, [:demanded])
  predicted = copies_sent(outcome, [:predicted])
  background = copies_sent(outcome, [:background])
  sent = copies_sent(outcome, Reason.all)
  """
    Trace        {ending(progress.finished_at)}, {progress.steps_run} of {steps.size} steps run
    Move         {ending(released_at)}, {arrived} of {small_machine} pages arrived
    Stalls       {progress.stalls.wording()}
    Pages sent   {sent} ({demanded} demanded, {predicted} predicted, {background} background)
    Late copies  {late.with_commas()} ignored
    Pauses       {pauses.wording()}
    Crashes      {crashes_of(outcome)}
    Recovery     {recovery.judge(outcome.end).description()}
    """
}
