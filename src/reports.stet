// Adds up a move's events, and words the report.
import unicode
import ./events { Event, Reason, Tick }
import ./simulation { Simulation }

pub type Tally {
  stalls: Int = 0,
  stalled_ticks: Int = 0,
  longest_stall: Int = 0,
  stalled_since: Tick? = none,
  sent: List<Int> = List.filled(Reason.all.size, 0),  // for each reason
  late_copies: Int = 0,
  trace_finished_at: Tick? = none,
  released_at: Tick? = none,
}

pub fn Tally.new() -> Tally { Tally {} }

pub fn Tally.record(edit self, now: Tick, event: Event) {
  match event {
    :stalled(_) => {
      @stalls += 1
      @stalled_since = now
    }
    :stall_ended => @end_stall(now)
    :sent(_, reason) => @sent[Int(reason)] += 1
    :late_copy_ignored(_) => @late_copies += 1
    :trace_finished => @trace_finished_at = now
    :released => @released_at = now
    :ran(_) | :demanded(_) | :installed(_) | :timed_out(_) => {}
  }
}

fn Tally.end_stall(edit self, now: Tick) {
  since = @stalled_since.take() else return
  @stalled_ticks += now - since
  @longest_stall = max(@longest_stall, now - since)
}

pub fn Tally.report(self, end: Simulation) -> Text {
  machine = end.destination.machine
  page_count = machine.pages.slots.size
  steps = part_of(machine.steps_done, machine.steps.size, "step")
  arrived = part_of(page_count - machine.pages.missing_count, page_count, "page")
  rows: List<List<Text>> = [
    ["Trace", "{ending(@trace_finished_at)}, {steps} run"],
    ["Move", "{ending(@released_at)}, {arrived} arrived"],
    ["Stalls", @stall_summary()],
    ["Pages sent", @sent_summary()],
    ["Late copies", "{@late_copies.with_commas()} ignored"],
  ]

  unicode.format_table(rows, [])
}

fn part_of(part: Int, whole: Int, noun: Str) -> Text {
  "{part.with_commas()} of {whole.with_noun(noun)}"
}

fn ending(finished_at: Tick?) -> Text {
  tick = finished_at else return "unfinished"
  "finished at tick {tick.with_commas()}"
}

fn Tally.stall_summary(self) -> Text {
  if @stalls == 0 { return "0" }
  total = @stalled_ticks.with_noun("tick")
  "{@stalls.with_commas()} ({total} in all, longest {@longest_stall.with_commas()})"
}

fn Tally.sent_summary(self) -> Text {
  by_reason =
    Reason.all.map(reason => "{@sent[Int(reason)].with_commas()} {reason.name}").join(", ")
  "{@sent.sum().with_commas()} ({by_reason})"
}
