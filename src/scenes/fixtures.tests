// Where scenes begin. Each `set_up` signs in on the connection, as Ann unless it's told otherwise,
// and saves what its comment says.
import server/scenarios { write_bytes }
import ./client { activate, mail_from, mail_of_size, send, sign_in, upload, upload_all }

pub const friends_script = `if from ends with "@home.example" { file "Friends" }`

// Two samples, and a version 1 that files one of them.
pub fn set_up_friends(connection: Str) {
  sign_in(connection)
  expect upload(connection, "mum", mail_from("mum@home.example")) == "OK"
  expect upload(connection, "boss", mail_from("boss@work.example")) == "OK"
  expect send(connection, "PUTSCRIPT\n{friends_script}\n.") == "OK 1"
}

// Three samples and three versions. Version 1 files the payslip and is active, version 2 discards
// it along with the news, and version 3 files it and discards the news.
pub fn set_up_payslip(connection: Str) {
  sign_in(connection)
  expect upload(connection, "pay", mail_from("no-reply@work.example")) == "OK"
  expect upload(connection, "home", mail_from("me@home.example")) == "OK"
  expect upload(connection, "news", mail_from("no-reply@shop.example")) == "OK"

  filing = `if from ends with "@work.example" { file "Work" }`
  discarding = `if from starts with "no-reply@" { discard }`
  expect send(connection, "PUTSCRIPT\n{filing}\n.") == "OK 1"
  expect send(connection, "PUTSCRIPT\n{discarding}\n.") == "OK 2"
  expect send(connection, "PUTSCRIPT\n{filing}\n{discarding}\n.") == "OK 3"
  expect activate(connection, 1) == "OK"
}

// Samples s0 to s39 and a long version 1. It then asks for their trial and never reads it, so this
// connection keeps Ann's turn until it's closed, or is dropped after a minute.
pub fn set_up_stuck_trial(connection: Str) {
  sign_in(connection)
  upload_all(connection, List.filled_by(40, i => "s{i}"), mail_from("mum@home.example"))
  expect send(connection, "PUTSCRIPT\n{"if from is \"a\" \{}\n".repeat(1_000)}.") == "OK 1"
  _ = write_bytes(connection, "TRIAL 1\n", 0s)
}

// Returns s001, s002 and so on.
pub fn plain_names(count: Size) -> List<Text> {
  List.filled_by(count, i => "s{(i + 1).zero_pad(3)}")
}

// 200 samples, of which three are recent.
pub fn set_up_full_count(connection: Str) {
  sign_in(connection)
  upload_all(connection, plain_names(197) + ["recent-0103", "recent-0101", "recent-0102"])
}

// 15 MiB of samples, none of which is recent.
pub fn set_up_nearly_full_size(connection: Str, user: Str = "ann") {
  sign_in(connection, user)
  upload_all(connection, List.filled_by(15, i => "big{(i + 1).zero_pad(2)}"), mail_of_size(1 << 20))
}

// 16 MiB of samples, of which the last 1 MiB is four recent ones.
pub fn set_up_full_size(connection: Str, user: Str = "ann") {
  set_up_nearly_full_size(connection, user)
  upload_all(connection, ["recent-a", "recent-b", "recent-c", "recent-d"], mail_of_size(262_144))
}
