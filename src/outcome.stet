// Where a message ends up.
import ./folder { Folder, inbox }
import ./script { Action }

// The folders that get a copy of the message, or none if it's discarded. This is a set, so no
// folder gets two copies, and the order of filing makes no difference to ==.
pub type Outcome = Set<Folder>

// No message is filed twice in one folder, even under two spellings of its name.
pub proof fn has_no_folder_twice(outcome: Outcome) {
  spec folders = outcome.keys()
  claim every later in 0..folders.size {
    every earlier in 0..later { not folder.are_same(folders[earlier], folders[later]) }
  }
}

// Returns the outcome for a message on which these actions ran.
pub fn of(actions: [Action]) -> Outcome {
  // A message is in just the folders that it was put in, or in the inbox if nothing claimed it.
  spec is_unclaimed = every action in actions { action is :stop }
  claim every folder: Folder {
    result.has(folder)
      == (actions.has(:file(folder)) or (folder == inbox and (actions.has(:keep) or is_unclaimed)))
  }

  // Mail is never lost without a `discard`.
  claim if result.is_empty() { actions.has(:discard) }

  var folders = Outcome(), is_discarded = false
  for at, action in actions {
    invariant every folder: Folder {
      folders.has(folder)
        == (actions[..at].has(:file(folder)) or (folder == inbox and actions[..at].has(:keep)))
    }

    invariant is_discarded == actions[..at].has(:discard)

    match action {
      :file(folder) => folders.add(folder)
      :keep => folders.add(inbox)
      :discard => is_discarded = true
      :stop => {}
    }
  }

  if folders.is_empty() and not is_discarded { folders.add(inbox) }

  folders
}
