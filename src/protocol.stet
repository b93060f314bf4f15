// The messages between the hosts. Any of them may be lost, repeated or overtaken.
import ./memory { Page, PageNumber }
import ./patterns { Pattern }

// From the source to the destination.
pub data Transfer { page: PageNumber, contents: Page }

// From the destination to the source.
pub type Notice = demand(PageNumber) | confirm(PageNumber) | hint(Pattern)
