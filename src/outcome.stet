// Where a message ends up.
import ./folder { Folder, inbox }
import ./script { Action }

// The folders that get a copy of the message, or none if it's discarded. This is a set, so no
// folder gets two copies, and the order of filing makes no difference to ==.
pub type Outcome = Set<Folder>

// Returns the outcome for a message on which these actions ran.
pub fn of(actions: [Action]) -> Outcome {
  var folders = Outcome(), is_discarded = false
  for action in actions {
    match action {
      :file(folder) => folders.add(folder)
      :keep => folders.add(inbox)
      :discard => is_discarded = true
      :stop => {}
    }
  }

  if folders.is_empty() and not is_discarded { folders.add(inbox) }

  folders
}
