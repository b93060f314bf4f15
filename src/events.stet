// What happens during a move. The hosts record these, and the report is made from them.
import ./memory { PageNumber }
import ./traces { Step }

// A time on the simulated clock. The move begins at 0.
pub type Tick = Int

pub type Event = ran(Step) | stalled(PageNumber) | stall_ended | trace_finished
