// postcopy [OPTIONS] [TRACE]
import cli
import io
import system
import ./memory
import ./network { Conditions, Percent }
import ./outages { Outage }
import ./planner { Lookahead }
import ./reports { Tally }
import ./simulation { Crash, Settings }
import ./ticks { ScheduledTick, Tick, Ticks, TicksOrZero }
import ./traces { Trace }

// Simulates moving a running virtual machine ahead of its memory, and reports how it went.
data Options {
  file: cli.File?,                        // the access trace, or standard input if there's none
  latency: Ticks = 5,                     // how long a message takes
  page_interval: Ticks = 1,               // send one page in this many ticks
  lookahead: Lookahead = 64,              // predict this far ahead, or with 0, copy in page order
  precopy: TicksOrZero = 0,               // run at the source and copy for this long, then switch
  cancel: ScheduledTick?,                 // call off the move at this tick, if not yet switched
  jitter: TicksOrZero = 0,                // delay each message by up to this much more
  loss: Percent = 0,                      // lose this share of messages
  duplication: Percent = 0,               // deliver this share of messages twice
  seed: Int = 1,                          // choose which messages are delayed, lost and repeated
  outages: List<(ScheduledTick, Ticks)>,  // break the connection at tick AT for this long
  crash_source: ScheduledTick?,           // crash the source at this tick
  crash_destination: ScheduledTick?,      // crash the destination at this tick
  log: Bool,                              // print each event before the report
  reads: Bool,                            // print the value of each read in place of the report
}

Options is cli.Cli {
  file as "TRACE",
  latency as "--latency TICKS",
  page_interval as "--page-interval TICKS",
  lookahead as "--lookahead PAGES",
  precopy as "--precopy TICKS",
  cancel as "--cancel AT",
  jitter as "--jitter TICKS",
  loss as "--loss PERCENT",
  duplication as "--duplication PERCENT",
  outages as "--outage AT TICKS",
  crash_source as "--crash-source AT",
  crash_destination as "--crash-destination AT"
}

// A repeat of any other option that takes one number replaces it.
const once_only_options: List<Text> = ["--crash-source", "--crash-destination", "--cancel"]

// cli can only reject the repeats of all options or of none, so this counts the names itself. Once
// cli has accepted the line, only what follows `--` can look like an option and not be one.
fn read_options() -> Options {
  options = cli.read<Options>("postcopy")
  var seen = Set<Text>()
  for argument in Env.args() {
    if argument == "--" { break }
    name = argument.cut('=').0
    if once_only_options.has(name) and not seen.add(name) {
      fail cli.invalid("postcopy", "{system.unquoted_line(name)} can only be given once")
    }
  }

  options
}

fn Options.settings(self) -> Settings {
  var crashes = List<Crash>()
  if @crash_source is some(at) { crashes.push(Crash { host: :source, at }) }
  if @crash_destination is some(at) { crashes.push(Crash { host: :destination, at }) }
  Settings {
    conditions: Conditions {
      latency: @latency,
      jitter: @jitter,
      loss: @loss,
      duplication: @duplication,
    },
    page_interval: @page_interval,
    lookahead: @lookahead,
    precopy: @precopy,
    seed: @seed,
    outages: @outages.map(((start, length)) => Outage { start, length }),
    crashes,
    cancel_at: @cancel.map(at => Tick(at)),
  }
}

fn print_move(options: Options, given: Trace) {
  settings = options.settings()
  var tally = Tally(has_precopy: settings.precopy > 0, cancel_at: settings.cancel_at)
  image = memory.initial(given.page_count)
  end = simulation.run(image, given.steps, settings, (now, event) => {
    tally.record(now, event)
    if options.log { Console.print("{now}: {event.description()}") }
  })

  if options.reads {
    for value in end.reads() { Console.print("{value}") }
    if not tally.has_trace_finished() { warn_of_crash(end.steps_done(), given.steps.size) }
  } else {
    Console.print(tally.report(end).trim_end())
  }
}

fn warn_of_crash(steps_begun: Size, step_count: Size) {
  if steps_begun < step_count {
    Log.line("postcopy: a crash stopped the trace before step {steps_begun + 1}")
  } else {
    Log.line("postcopy: a crash stopped the trace before its end")
  }
}

fn main() -> u8 {
  options = read_options() catch e { return cli.report(e) }
  input = io.reader_or_stdin(options.file?.path()).read_all() catch e {
    return io.report(2, "postcopy: {e}")
  }

  given = traces.parse(input) catch e {
    return io.report(1, "postcopy: line {e.line_number}: {system.unquoted_line(e.problem.message)}")
  }

  print_move(options, given)
  0
}
