// Simulated time. `Tick` and `ScheduledTick` are moments, and `Ticks` and `TicksOrZero` are
// lengths.

// A moment on the simulated clock. The move begins at 0. An Int is too small, since a lossy link
// can take billions of copies, with a billion ticks for each. The time between two moments can be
// as large, so the report keeps that in a Tick too.
pub type Tick = i128

// A moment that the user chooses, for an outage, a crash or a cancel.
pub type ScheduledTick = Int where 0 <= it <= 1_000_000_000_000_000_000

// A length that the user chooses, such as the latency or that of a `compute`.
pub type Ticks = Int where 1 <= it <= 1_000_000_000

// A length that the user can turn off with 0, as for jitter and pre-copy.
pub type TicksOrZero = Int where 0 <= it <= 1_000_000_000
