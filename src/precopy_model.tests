// A plain model of pre-copy, tick by tick. It has no prediction, and its link only loses messages
// in an outage, so it needs no timeouts. It marks copies as stale, where the program compares
// versions.
import ./events { Event, Host, Reason }
import ./memory { Address, PageNumber }
import ./network { Conditions }
import ./outages { Outage }
import ./simulation { Crash, Settings }
import ./test_moves { outcome_of }
import ./ticks { Tick }
import ./traces { Step }

const page_count = 4
const last_tick = 800  // later than any of these moves ends

type TinyPage = Int where 0 <= it < page_count
type Short = Int where 1 <= it <= 6
type Early = Int where 0 <= it <= 40
type TinyStep = read(TinyPage) | write(TinyPage) | compute(Short)

data TinyMove {
  steps: [TinyStep?; 12],
  precopy: Early,
  latency: Short,
  page_interval: Short,
  outages: [(Early, Short)?; 4],
  source_crash: Early?,
  destination_crash: Early?,
  cancel_at: Early,
}

// A copy is known by its position in `copies`.
type SentCopy {
  page: PageNumber,
  writes_since: Int = 0,
  is_in_flight: Bool = true,
  is_confirmed: Bool = false,
}

type Message = page(Size) | handover | confirmation(Size) | answer | demand(PageNumber)

type Model {
  steps: List<Step>,
  settings: Settings,
  now: Int = 0,
  history: List<(Tick, Event)> = [],
  link: List<(Int, Message)> = [],
  // The machine
  host: Host? = :source,
  steps_done: Int = 0,
  busy_for: Int = 0,
  is_finished: Bool = false,
  // The source
  copies: List<SentCopy> = [],
  demands: List<PageNumber> = [],
  sweep_from: Int = 0,
  link_free_at: Int = 0,
  is_handover_due: Bool = false,
  is_answered: Bool = false,
  has_released: Bool = false,
  is_cancelled: Bool = false,
  // The destination
  held: Map<PageNumber, Size> = Map(),
}

fn Model.log(edit self, event: Event) { @history.push((@now, event)) }

fn Model.is_up(self, host: Host) -> Bool {
  not @settings.crashes.any(crash => crash.host == host and crash.at <= @now)
}

fn Model.is_broken(self) -> Bool {
  @settings.outages.any(outage => outage.start <= @now < outage.start + outage.length)
}

fn Model.can_send(self) -> Bool {
  @is_up(:source) and @is_up(:destination) and not @is_broken()
}

fn Model.send(edit self, message: Message) {
  if @can_send() { @link.push((@now + @settings.conditions.latency, message)) }
}

fn Model.arrivals(self) -> List<Message> {
  @link.filter_map(((tick, message)) => if tick == @now { message } else { none })
}

fn Model.is_stale(self, id: Size) -> Bool { @copies[id].writes_since > 0 }

fn Model.current_copies(self, page: Int) -> List<SentCopy> {
  @copies.filter(sent => sent.page == page and sent.writes_since == 0)
}

fn Model.is_needed(self, page: Int) -> Bool {
  not @current_copies(page).any(sent => sent.is_in_flight or sent.is_confirmed)
}

const all_pages: List<PageNumber> = List.filled_by(page_count, page => page)

fn Model.is_all_confirmed(self) -> Bool {
  all_pages.all(page => @current_copies(page).any(sent => sent.is_confirmed))
}

fn Model.finish_if_due(edit self) {
  if @is_finished or @busy_for > 0 or @steps_done < @steps.size { return }
  @is_finished = true
  @log(:trace_finished)
}

fn Model.run_machine(edit self) {
  @finish_if_due()
  if @busy_for == 0 and @steps.get(@steps_done) is some(step) {
    if @host == :destination and step.page() is some(page) and not @held.has(page) {
      return @send(:demand(page))
    }

    if @host == :source and step is :write(address, _) {
      for edit sent in @copies {
        if sent.page == address.page { sent.writes_since += 1 }
      }
    }

    @busy_for = if step is :compute(ticks) { ticks } else { 1 }
    @steps_done += 1
    @log(:ran(step))
  }

  if @busy_for > 0 { @busy_for -= 1 }
}

fn Model.receive_copy(edit self, id: Size) {
  SentCopy { page, writes_since, .. } = @copies[id]
  is_no_newer = @held.get(page) is some(other) and @copies[other].writes_since <= writes_since
  if is_no_newer or (@is_stale(id) and @host == :destination) {
    @log(:late_copy_ignored(page))
  } else {
    @held[page] = id
    @log(:installed(page))
  }

  @send(:confirmation(id))
}

fn Model.receive_handover(edit self) {
  @send(:answer)
  if @host == :destination { return }
  @host = :destination
  @log(:handover_arrived)
  for page in all_pages {
    if @held.get(page) is some(id) and @is_stale(id) {
      _ = @held.swap_remove(page)
      @log(:dropped(page))
    }
  }
}

fn Model.run_destination(edit self) {
  for message in @arrivals() {
    if message is :page(id) { @receive_copy(id) }
    if message is :handover { @receive_handover() }
  }

  if @host == :destination { @run_machine() }
}

fn Model.choose(edit self) -> (PageNumber, Reason)? {
  if @demands.last_where(page => @is_needed(page)) is some(page) { return (page, :demanded) }
  first = if @host == :source { @sweep_from } else { 0 }
  page = try all_pages.map(at => (first + at) % page_count).first_where(page => @is_needed(page))
  @sweep_from = page + 1
  (page, :background)
}

fn Model.cancel_if_due(edit self) {
  if @settings.cancel_at != Tick(@now) { return }
  @is_cancelled = @host == :source and @is_up(:source)
  @log(if @is_cancelled { :cancelled } else { :cancel_refused })
}

fn Model.run_source(edit self) {
  for message in @arrivals() {
    if message is :confirmation(id) { @copies[id].is_confirmed = true }
    if message is :answer { @is_answered = true }
    if message is :demand(page) { @demands.push(page) }
  }

  if @is_answered and @is_all_confirmed() and @is_up(:destination) and not @has_released {
    @has_released = true
    @log(:released)
  }

  @cancel_if_due()
  if @is_cancelled { return @run_machine() }
  if @host == :source and @can_send() and (@now >= @settings.precopy or @is_all_confirmed()) {
    @finish_if_due()
    @host = none
    @is_handover_due = true
    @log(:switched)
  }

  if @is_handover_due and @can_send() {
    @is_handover_due = false
    @send(:handover)
    @log(:handover_sent)
  }

  if @host == :source { @run_machine() }
  if @can_send() and @now >= @link_free_at and @choose() is some((page, reason)) {
    @send(:page(@copies.size))
    @copies.push(SentCopy { page })
    @link_free_at = @now + @settings.page_interval
    @log(:sent(page, reason))
  }
}

fn Model.lose_messages(edit self) {
  is_called_off = @is_cancelled or (@settings.cancel_at == Tick(@now) and @host == :source)
  is_pause = @is_up(:source) and @is_up(:destination) and not is_called_off and not @has_released
  is_any_lost = @link.any(((tick, message)) => tick >= @now and message is :page(_) | :handover)
  if is_any_lost and @is_up(:destination) and not is_pause { @log(:lost_on_the_way) }
  @link.clear()
}

fn expected_history(steps: [Step], settings: Settings) -> List<(Tick, Event)> {
  var model = Model { steps, settings }
  for now in 0..last_tick {
    model.now = now
    if model.is_broken() {
      model.lose_messages()
      for edit sent in model.copies { sent.is_in_flight = false }
      model.is_handover_due = model.host != :source and not model.is_answered
    }

    if model.is_up(:destination) { model.run_destination() }
    if model.is_up(:source) { model.run_source() } else { model.cancel_if_due() }
    if model.is_finished and model.has_released { break }
    if model.is_finished and model.is_cancelled {
      model.settings.crashes.retain(crash => crash.at <= now)
    }
  }

  model.history
}

fn check(move: TinyMove, crashes: [Crash], cancel_at: Tick?) {
  steps: List<Step> = move.steps.filter_map(step => match try step {
    :read(page) => Step.read(Address { page, word: 0 })
    :write(page) => Step.write(Address { page, word: 0 }, 0)
    :compute(ticks) => Step.compute(ticks)
  })

  settings = Settings {
    conditions: Conditions { latency: move.latency },
    page_interval: move.page_interval,
    lookahead: 0,
    precopy: 1 + move.precopy,
    outages: move.outages
      .filter_map(span => span)
      .map(((start, length)) => Outage { start, length }),
    crashes,
    cancel_at,
  }

  // The report's model covers stalls and faults.
  history = outcome_of(page_count, steps, settings).history.filter(
    ((_, event)) => event is not :stalled(_)
      | :stall_ended
      | :demanded(_)
      | :paused
      | :resumed
      | :crashed(_)
  )
  expect history == expected_history(steps, settings)
}

test "pre-copy goes as a plain model does, through outages, crashes and a cancel" (move: TinyMove) {
  cancel_at = each<Tick?>(none, move.cancel_at)
  var crashes = List<Crash>()
  check(move, crashes, cancel_at)
  if move.source_crash is some(at) { crashes.push(Crash { host: :source, at }) }
  if move.destination_crash is some(at) { crashes.push(Crash { host: :destination, at }) }
  check(move, crashes, cancel_at)
}
