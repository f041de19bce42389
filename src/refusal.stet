// The wording of every refusal. The client gets "ERR", a reason and a message.
import scan { ParseError }

pub table Refusal | reason: Str     | message: Str {
  // The server closes the connection after these.
  unknown         | "unknown"       | "there's no such command"
  denied          | "denied"        | "begin with AUTH and your token"
  crowded         | "crowded"       | "you have too many connections open, so close one first"
  too_long        | "too_long"      | "that's over the size limit"
  down            | "down"          | "that may not have been saved, so check before you send it again"

  // A connection stays open after these, and nothing has changed.
  usage           | "usage"         | "the command has the wrong number of arguments"
  bad_name        | "bad_name"      | "a sample's name is 1 to 64 letters, digits, dots, dashes and underscores"
  bad_outcome     | "bad_outcome"   | "expect discarded, delivered, or valid folders in double quotes with spaces between"
  no_sample       | "no_sample"     | "you have no sample with that name"
  samples_full    | "samples_full"  | "there's no room for that sample, so delete another first"
  not_utf8        | "not_utf8"      | "a script has to be UTF-8"
  no_version      | "no_version"    | "you have no script with that version number"
  in_use          | "in_use"        | "the active version and version 0 can't be deleted"
  scripts_full    | "scripts_full"  | "there's no room for another script, so delete one first"
  not_previewed   | "not_previewed" | "send CHANGES for that version on this connection, and use the code it ends with"
  stale           | "stale"         | "your samples or active version have changed since that list, so send CHANGES again"
  stale_pin       | "stale"         | "your samples, expectations or active version changed meanwhile, so send PIN again"
  unmet           | "unmet"         | "that would move a sample to where it isn't expected, so mend the script or change the expectation"

  // Nothing has changed after this either, and a client that has signed in stays connected. One
  // that can't sign in, because the server is full or can't check its token yet, is disconnected.
  busy            | "busy"          | "nothing was done, so try again later"
}

pub fn Refusal.line(self) -> Text { "ERR {@reason} {@message}\n" }

// A script with errors is refused with its first mistake, and the connection stays open.
pub fn bad_script_line(mistake: ParseError) -> Text {
  "ERR bad_script line {mistake.line}, column {mistake.column}: {mistake.message}\n"
}
