// Why a request was refused. The client gets "ERR", the case's name and its message.
pub table Refusal | message: Str {
  // The server closes the connection after these.
  unknown         | "there's no such command"
  denied          | "begin with AUTH and your token"
  too_long        | "that's over the size limit"
  down            | "that may not have been saved, so check before you send it again"

  // A connection stays open after these, and nothing has changed.
  usage           | "the command has the wrong number of arguments"
  bad_name        | "a sample's name is 1 to 64 letters, digits, dots, dashes and underscores"
  no_sample       | "you have no sample with that name"
  samples_full    | "there's no room for that sample, so delete another first"
  busy            | "nothing was done, so try again later"
}

pub fn Refusal.line(self) -> Text { "ERR {@name} {@message}\n" }
