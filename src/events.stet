// What happens during a move. The hosts record these, and the report is made from them.
import ./memory { PageNumber }
import ./traces { Step }

// A time on the simulated clock. The move begins at 0.
pub type Tick = Int

// Why the source chose a page.
pub type Reason = demanded | background

pub type Event =
  // At the destination
  | ran(Step)
  | stalled(PageNumber)
  | stall_ended
  | trace_finished
  | demanded(PageNumber)
  | installed(PageNumber)
  | late_copy_ignored(PageNumber)
  // At the source
  | sent(PageNumber, Reason)
  | timed_out(PageNumber)
  | released
