// What each request does and is told, as a function of the stored data and of who is asking.
import ./protocol { Update }
import ./refusal { Refusal }
import ./sample { Sample }
import ./state { State, Ticket, User }

// The last change list that a connection was sent. Its code is random and comes at the end of the
// list, so a client has to receive the whole list before it can use the ticket.
pub data Offer { ticket: Ticket, code: Text }

// Carries out an update, and returns its reply.
pub fn to_update(
  edit state: State,
  user: User,
  offer: Offer?,
  update: Update,
  upload: Frozen<List<u8>>,
) -> Text {
  // Everyone else's data stays as it was.
  claim every other: User { other == user or state.agrees_with(old state, other) }

  match update {
    :put_sample(name) => state.put_sample(user, name, Sample { message: upload })
    :delete_sample(name) => state.delete_sample(user, name)
    :put_script => {
      source = upload.utf8() else fail Refusal.not_utf8
      return "OK {state.add_script(user, source)}\n"
    }
    :delete_script(version) => state.delete_script(user, version)
    :activate(version, code) => {
      seen = offer else fail Refusal.not_previewed
      if seen.ticket.version != version or seen.code != code { fail Refusal.not_previewed }
      state.activate(user, seen.ticket)
    }
  }

  "OK\n"
}
