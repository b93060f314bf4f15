// Adds up a move's events, and words the report.
import unicode
import ./events { Event, Reason }
import ./recovery
import ./simulation { Crash, Simulation }
import ./ticks { Tick }

// Waits of one kind, which never overlap. The numbers are for those that have ended.
type Waits { count: Int = 0, total: Tick = 0, longest: Tick = 0, open_since: Tick? = none }

fn Waits.begin(edit self, now: Tick) { @open_since = now }

fn Waits.end(edit self, now: Tick) {
  since = @open_since.take() else panic("a wait ends only after it begins")
  @count += 1
  @total += now - since
  @longest = max(@longest, now - since)
}

fn Waits.is_open(self) -> Bool { @open_since is not none }

fn Waits.summary(self) -> Text {
  if not @is_open() { return @ended_summary() }
  if @count == 0 { "1 that never ended" } else { "{@ended_summary()}, and 1 that never ended" }
}

fn Waits.ended_summary(self) -> Text {
  if @count == 0 { return "0" }
  "{@count.with_commas()} ({length_text(@total)} in all, longest {tick_text(@longest)})"
}

fn tick_text(tick: Tick) -> Text { tick.text().with_commas() }

fn length_text(ticks: Tick) -> Text {
  if ticks == 1 { "1 tick" } else { "{tick_text(ticks)} ticks" }
}

// What happened before the switch, and how long the machine stopped for.
type Precopy {
  sent: Int = 0,
  stale: Int = 0,
  current: List<Int> = [],  // how many copies of each page were sent since it was last written
  switched_at: Tick? = none,
  resumed_at: Tick? = none,
}

fn Precopy.record(edit self, now: Tick, event: Event) {
  match event {
    :sent(page, _) if @switched_at is none => {
      @sent += 1
      @current.grow_to(page + 1, 0)
      @current[page] += 1
    }
    :ran(:write(address, _)) if @switched_at is none and address.page < @current.size =>
      @stale += replace(edit @current[address.page], 0)
    :switched => @switched_at = now
    :handover_arrived => @resumed_at = now
    else => {}
  }
}

fn Precopy.rows(self) -> List<List<Text>> {
  [
    ["Pre-copy", "{@sent.with_commas()} sent, {@stale.with_commas()} stale"],
    ["Switch", @switch_summary()],
  ]
}

fn Precopy.switch_summary(self) -> Text {
  switched = @switched_at else return "never"
  resumed = @resumed_at else return "at tick {tick_text(switched)}, never ran again"
  "at tick {tick_text(switched)}, stopped for {length_text(resumed - switched)}"
}

pub type Tally {
  precopy: Precopy?,
  cancel_at: Tick?,
  stalls: Waits = Waits {},
  pauses: Waits = Waits {},
  sent: List<Int> = List.filled(Reason.all.size, 0),  // for each reason
  late_copies: Int = 0,
  trace_finished_at: Tick? = none,
  released_at: Tick? = none,
  crashes: List<Crash> = [],
}

pub fn Tally.new(has_precopy: Bool = false, cancel_at: Tick? = none) -> Tally {
  Tally { precopy: if has_precopy { Precopy {} } else { none }, cancel_at }
}

pub fn Tally.record(edit self, now: Tick, event: Event) {
  if edit @precopy is some(precopy) { precopy.record(now, event) }
  match event {
    :stalled(_) => @stalls.begin(now)
    :stall_ended => @stalls.end(now)
    :paused => @pauses.begin(now)
    :resumed => @pauses.end(now)
    :cancelled => @end_pause_at_cancel(now)
    :sent(_, reason) => @sent[Int(reason)] += 1
    :late_copy_ignored(_) => @late_copies += 1
    :trace_finished => @trace_finished_at = now
    :released => @released_at = now
    :crashed(host) => @crashes.push(Crash { host, at: now })
    :ran(_)
      | :demanded(_)
      | :installed(_)
      | :handover_arrived
      | :dropped(_)
      | :timed_out(_)
      | :switched
      | :handover_sent
      | :cancel_refused
      | :lost_on_the_way => {}
  }
}

// A cancelled move no longer waits for the connection, so no `:resumed` will end its pause. But if
// a host has crashed, the move had already stopped for good, and its pause stays open.
fn Tally.end_pause_at_cancel(edit self, now: Tick) {
  if @pauses.is_open() and @crashes.is_empty() { @pauses.end(now) }
}

pub fn Tally.has_trace_finished(self) -> Bool { @trace_finished_at is not none }

pub fn Tally.report(self, end: Simulation) -> Text {
  machine = end.destination.machine
  page_count = machine.pages.slots.size
  steps = part_of(end.steps_done(), machine.steps.size, "step")
  arrived = part_of(arrived_count(end), page_count, "page")
  progress: List<List<Text>> = [
    ["Trace", "{ending(@trace_finished_at)}, {steps} run"],
    ["Move", "{ending(@released_at)}, {arrived} arrived"],
  ]

  precopy_rows: List<List<Text>> = if @precopy is some(precopy) { precopy.rows() } else { [] }
  details: List<List<Text>> = [
    ["Stalls", @stalls.summary()],
    ["Pages sent", @sent_summary()],
    ["Late copies", "{@late_copies.with_commas()} ignored"],
    ["Pauses", @pauses.summary()],
    ["Crashes", @crash_summary()],
    ["Recovery", recovery.judge(end).description()],
  ]

  unicode.format_table(progress + precopy_rows + @cancel_rows(end) + details, [])
}

// A cancel that comes after the run has ended is refused too, though it has no event.
fn Tally.cancel_rows(self, end: Simulation) -> List<List<Text>> {
  at = tick_text(@cancel_at else return [])
  [["Cancel", if end.source.is_cancelled() { "at tick {at}" } else { "refused at tick {at}" }]]
}

fn arrived_count(end: Simulation) -> Int {
  // The handover leaves no stale copies, so after that there's no need to look at each page.
  machine = end.destination.machine
  if machine.has_arrived() {
    return machine.pages.slots.size - machine.pages.missing_count
  }

  var count = 0
  for page in 0..machine.pages.slots.size {
    if end.has_current_copy(page) { count += 1 }
  }

  count
}

fn part_of(part: Int, whole: Int, noun: Str) -> Text {
  "{part.with_commas()} of {whole.with_noun(noun)}"
}

fn ending(finished_at: Tick?) -> Text {
  tick = finished_at else return "unfinished"
  "finished at tick {tick_text(tick)}"
}

fn Tally.crash_summary(self) -> Text {
  if @crashes.is_empty() { return "none" }
  @crashes.map(crash => "{crash.host.name} at tick {tick_text(crash.at)}").join(", ")
}

fn Tally.sent_summary(self) -> Text {
  by_reason =
    Reason.all.map(reason => "{@sent[Int(reason)].with_commas()} {reason.name}").join(", ")
  "{@sent.sum().with_commas()} ({by_reason})"
}
