// Fixed and generated moves, and a way to run them, for the tests of several modules.
import ./events { Event, Host }
import ./memory { Address, PageNumber, WordNumber }
import ./network { Conditions }
import ./outages { Outage }
import ./simulation { Crash, Settings, Simulation }
import ./ticks { Tick, Ticks }
import ./traces { Step }

pub data Outcome { end: Simulation, history: List<(Tick, Event)> }

pub fn outcome_of(page_count: Size, steps: [Step], settings: Settings) -> Outcome {
  var history = List<(Tick, Event)>()
  end = simulation.run(
    memory.initial(page_count),
    steps,
    settings,
    (tick, event) => history.push((tick, event)),
  )
  Outcome { end, history }
}

pub fn play(input: Str, settings: Settings) -> Outcome {
  parsed = traces.parse(input)
  outcome_of(parsed.page_count, parsed.steps, settings)
}

pub fn Outcome.ticks_of(self, wanted: Event) -> List<Tick> {
  @history.filter_map(((tick, event)) => if event == wanted { tick } else { none })
}

// Returns the events before the switch, and the rest.
pub fn Outcome.split_at_switch(self, precopy: Int) -> (List<Event>, List<Event>) {
  happened = @history.map(((_, event)) => event)
  at = if precopy == 0 { 0 } else { happened.find(:switched) else happened.size }
  (happened[..at], happened[at..])
}

// Counts the pages that the destination ends up with, leaving out those whose copy is stale. It
// tells which those are by their versions, and takes each page's last write from the events.
pub fn Outcome.arrived_count(self, precopy: Int) -> Int {
  var last_writes = Map<Int, Int>(), steps_done = 0
  for event in @split_at_switch(precopy).0 {
    if event is :ran(_) { steps_done += 1 }
    if event is :ran(:write(at, _)) { last_writes[at.page] = steps_done }
  }

  var held = Set<PageNumber>()
  for (_, event) in @history {
    if event is :installed(page) { held.add(page) }
    if event is :dropped(page) { held.swap_remove(page) }
  }

  held.count(
    page => @end.destination.machine.pages.versions.of(page) == (last_writes.get(page) else 0)
  )
}

pub const good_link = Settings { conditions: Conditions { latency: 5 } }

pub fn broken(start: Size, length: Ticks) -> Settings {
  Settings { ..good_link, outages: [Outage { start, length }] }
}

pub fn crashing(host: Host, at: Tick, settings: Settings = good_link) -> Settings {
  Settings { ..settings, crashes: [Crash { host, at }] }
}

// Generated moves use few pages, so that steps often meet on the same word.
pub const small_machine = 12

pub type SmallPage = Int where 0 <= it < small_machine
pub type Few = Int where 1 <= it <= 20
pub type Chance = Int where 0 <= it <= 80
pub type SmallStep = read(SmallPage, WordNumber) | write(SmallPage, WordNumber, Int) | compute(Few)

pub fn SmallStep.step(self) -> Step {
  match self {
    :read(page, word) => :read(Address { page, word })
    :write(page, word, value) => :write(Address { page, word }, value)
    :compute(ticks) => :compute(ticks)
  }
}

// Chance alone would seldom leave out the pre-copy, the cancel or the crashes, so a test chooses
// which of them to keep, by `plain`, `with_only` or `variants`.
pub data SmallMove {
  small_steps: List<SmallStep>,
  latency: Few,
  jitter: Few?,
  loss: Chance,
  duplication: Chance,
  page_interval: Few,
  lookahead: Few?,
  seed: Int,
  outages: List<(u8, Few)>,
  precopy: u8 = 0,
  has_cancel: Bool = false,
  cancel_at: u8 = 0,  // not optional, so that every generated move can be tried with a cancel
  source_crash: u16? = none,
  destination_crash: u16? = none,
}

pub type Extra = precopy | cancel | crashes

pub fn SmallMove.with_only(self, extras: [Extra]) -> SmallMove {
  SmallMove {
    ..self,
    precopy: if extras.has(:precopy) { @precopy } else { 0 },
    has_cancel: extras.has(:cancel),
    source_crash: if extras.has(:crashes) { @source_crash } else { none },
    destination_crash: if extras.has(:crashes) { @destination_crash } else { none },
  }
}

pub fn SmallMove.plain(self) -> SmallMove { @with_only([]) }

// Returns the move with and without each of the `optional` extras, in every combination.
pub fn SmallMove.variants(self, optional: [Extra], kept: [Extra] = []) -> List<SmallMove> {
  var choices: List<List<Extra>> = [kept]
  for extra in optional { choices += choices.map(choice => choice + [extra]) }
  choices.map(choice => @with_only(choice))
}

pub fn SmallMove.with_cancel(self, at: u8) -> SmallMove {
  SmallMove { ..self, has_cancel: true, cancel_at: at }
}

pub fn SmallMove.with_crash(self, host: Host, at: u16) -> SmallMove {
  match host {
    :source => SmallMove { ..self, source_crash: at }
    :destination => SmallMove { ..self, destination_crash: at }
  }
}

// The steps end by reading every word, so that no damage goes unseen.
pub fn SmallMove.steps(self) -> List<Step> {
  var steps = @small_steps.map(small => small.step())
  for page in 0..small_machine {
    for word in 0..memory.words_per_page { steps.push(:read(Address { page, word })) }
  }

  steps
}

pub fn SmallMove.settings(self) -> Settings {
  var crashes = List<Crash>()
  if @source_crash is some(at) { crashes.push(Crash { host: :source, at }) }
  if @destination_crash is some(at) { crashes.push(Crash { host: :destination, at }) }
  Settings {
    conditions: Conditions {
      latency: @latency,
      jitter: @jitter else 0,
      loss: @loss,
      duplication: @duplication,
    },
    page_interval: @page_interval,
    lookahead: @lookahead else 0,
    precopy: @precopy,
    seed: @seed,
    outages: @outages.map(((start, length)) => Outage { start, length }),
    crashes,
    cancel_at: if @has_cancel { @cancel_at } else { none },
  }
}

pub fn SmallMove.outcome(self) -> Outcome { outcome_of(small_machine, @steps(), @settings()) }

pub fn SmallMove.is_broken_at(self, tick: Tick) -> Bool {
  @outages.any(((start, length)) => start <= tick < Int(start) + length)
}

pub fn reads_without_a_move(steps: [Step]) -> List<Int> {
  var written = Map<(Int, Int), Int>(), reads = List<Int>()
  for step in steps {
    match step {
      :read(at) => reads.push(written.get((at.page, at.word)) else (at.page * 100 + at.word))
      :write(at, value) => written[(at.page, at.word)] = value
      :compute(_) => {}
    }
  }

  reads
}
