// What happens during a move. The hosts record these, and the report is made from them.
import ./memory { PageNumber }
import ./traces { Step }

pub type Host = source | destination

// Why the source chose a page.
pub type Reason = demanded | predicted | background

pub type Event =
  // At either host
  | ran(Step)
  | trace_finished
  // At the destination
  | stalled(PageNumber)
  | stall_ended
  | demanded(PageNumber)
  | installed(PageNumber)
  | late_copy_ignored(PageNumber)
  | handover_arrived
  | dropped(PageNumber)
  // At the source
  | sent(PageNumber, Reason)
  | timed_out(PageNumber)
  | switched
  | handover_sent
  | released
  | cancelled
  | cancel_refused
  // Faults
  | paused
  | resumed
  | lost_on_the_way  // an outage that isn't a pause loses a page or a handover
  | crashed(Host)

pub fn Event.description(self) -> Text {
  match self {
    :ran(step) => "machine runs {step.line()}"
    :stalled(page) => "machine stalls on page {page}"
    :stall_ended => "machine continues"
    :trace_finished => "machine finishes its trace"
    :demanded(page) => "destination demands page {page}"
    :installed(page) => "destination installs page {page}"
    :late_copy_ignored(page) => "destination ignores a late copy of page {page}"
    :handover_arrived => "destination gets the handover, and takes over the machine"
    :dropped(page) => "destination drops a stale copy of page {page}"
    :sent(page, reason) => "source sends page {page} ({reason.name})"
    :timed_out(page) => "source times out on page {page}"
    :switched => "source stops the machine for the switch"
    :handover_sent => "source sends the handover"
    :released => "source releases its memory"
    :cancelled => "source cancels the move, and keeps the machine"
    :cancel_refused => "cancel is refused"
    :paused => "connection breaks, and the move pauses"
    :resumed => "connection is back, and the move resumes"
    :lost_on_the_way => "connection breaks, and loses what was on its way"
    :crashed(host) => "{host.name} crashes"
  }
}
