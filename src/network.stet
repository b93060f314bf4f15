// The simulated network. It delays, loses, repeats and reorders messages, but never alters one.
import random
import ./ticks { Tick, Ticks, TicksOrZero }

// It's never 100, since a move can't finish if every message is lost.
pub type Percent = Int where 0 <= it <= 99

pub data Conditions {
  latency: Ticks,
  jitter: TicksOrZero = 0,  // the most that's added to the latency, at random
  loss: Percent = 0,
  duplication: Percent = 0,
}

pub fn Conditions.longest_round_trip(self) -> Int { 2 * (@latency + @jitter) }

pub data Packet<M> { arrival: Tick, serial: Int, message: M }

// One direction of the connection.
pub type Channel<M> {
  pub readonly packets: Heap<Packet<M>>,
  conditions: Conditions,
  rng: random.Rng,
  next_serial: Int = 0,
}
  claim is_heap(@packets.items(), arrives_before)

pub fn Channel.new<M>(conditions: Conditions, take rng: random.Rng) -> Channel<M> {
  Channel { packets: Heap(), conditions, rng }
}

pub fn Channel.send<M: Copy + Owned>(edit self, message: M, now: Tick) {
  claim every packet in @packets.items() {
    identical(packet.message, message)
      or any earlier in (old @packets).items() { identical(earlier, packet) }
  }

  if @happens(@conditions.loss) { return }
  @launch(message, now)
  if @happens(@conditions.duplication) { @launch(message, now) }
}

fn Channel.happens<M>(edit self, chance: Percent) -> Bool { @rng.below(100) < chance }

fn Channel.launch<M>(edit self, take message: M, now: Tick) {
  arrival = now + @conditions.latency + @rng.between(0, @conditions.jitter)
  @packets.push(Packet { arrival, serial: @next_serial, message }, arrives_before)
  @next_serial += 1
}

// Returns the next message that has arrived by this tick.
pub fn Channel.receive<M>(edit self, now: Tick) -> M? {
  // No message is made up.
  claim if result is some(message) {
    any packet in (old @packets).items() { identical(packet.message, message) }
  }

  // No message that has arrived is held back or dropped.
  claim every packet in (old @packets).items() {
    if result is some(message) {
      identical(packet.message, message) or any kept in @packets.items() { identical(kept, packet) }
    } else {
      packet.arrival > now
    }
  }

  if (try @next_arrival()) > now { return none }
  packet = try @packets.pop(arrives_before)
  take packet.message
}

pub fn Channel.lose_all<M>(edit self) { @packets.clear() }

pub fn Channel.next_arrival<M>(self) -> Tick? { @packets.peek()?.arrival }

fn arrives_before<M>(a: Packet<M>, b: Packet<M>) -> Bool {
  (a.arrival, a.serial) < (b.arrival, b.serial)
}
