// The exchange that comes before an activation: the server offers a code at the end of a change
// list, and the client sends it back. This module is small because only it can make a Consent.
import codec
import ./refusal { Refusal }
import ./script { Version }
import ./state { Ticket }

// The last change list that a connection was sent. Its code is random and comes at the end of the
// list, so a client has to receive the whole list before it can use the ticket.
pub type Offer { pub readonly ticket: Ticket, pub readonly code: Text }

// Shows that a client sent back the version and the code of the change list for this ticket.
pub type Consent { pub readonly ticket: Ticket }

pub fn Offer.new(ticket: Ticket) -> Offer { Offer { ticket, code: codec.hex(Random.bytes(4)) } }

pub fn Offer.accept(self, version: Version, code: Str) -> Consent {
  claim if version == @ticket.version and code == @code {
    succeeds and result.ticket == @ticket
  } else {
    fails Refusal.not_previewed
  }

  if version != @ticket.version or code != @code { fail Refusal.not_previewed }
  Consent { ticket: @ticket }
}
