// Why a request was refused. The client gets "ERR", the reason and its message.
pub table Refusal | message: Str {
  // The server closes the connection after these.
  unknown         | "there's no such command"
  denied          | "begin with AUTH and your token"
  crowded         | "you have too many connections open, so close one first"
  too_long        | "that's over the size limit"
  down            | "that may not have been saved, so check before you send it again"

  // A connection stays open after these, and nothing has changed.
  usage           | "the command has the wrong number of arguments"
  bad_name        | "a sample's name is 1 to 64 letters, digits, dots, dashes and underscores"
  bad_outcome     | "expect discarded, delivered, or valid folders in double quotes with spaces between"
  no_sample       | "you have no sample with that name"
  samples_full    | "there's no room for that sample, so delete another first"
  not_utf8        | "a script has to be UTF-8"
  no_version      | "you have no script with that version number"
  in_use          | "the active version and version 0 can't be deleted"
  scripts_full    | "there's no room for another script, so delete one first"
  not_previewed   | "send CHANGES for that version on this connection, and use the code it ends with"
  stale           | "your samples or active version have changed since that list, so send CHANGES again"
  stale_pin       | "your samples, expectations or active version changed meanwhile, so send PIN again"
  unmet           | "that would move a sample to where it isn't expected, so mend the script or change the expectation"
  busy            | "nothing was done, so try again later"
}

pub fn Refusal.reason(self) -> Str {
  if self is :stale_pin { "stale" } else { @name }
}

pub fn Refusal.line(self) -> Text { "ERR {@reason()} {@message}\n" }
