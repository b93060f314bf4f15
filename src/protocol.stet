// The messages between the hosts. Any of them may be lost, repeated or overtaken.
import ./memory { Page, PageNumber }
import ./patterns { Pattern }

// From the source to the destination.
pub data Transfer { page: PageNumber, contents: Page }

// `step` is the position in the trace at which the machine stalled, so it's higher in a newer
// demand.
pub data Demand { page: PageNumber, step: Size }

// From the destination to the source.
pub type Notice = demand(Demand) | confirm(PageNumber) | hint(Pattern)
