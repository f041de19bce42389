// What a scene's client can do. Each connection has a name, which the scene chooses.
import server/scenarios { write_bytes_until }
import ../refusal { Refusal }

// The server has a token for each of these.
pub type Person = ann | bob

// ## Any request

// Sends one request on the named connection, which stays open. Returns the reply without its last
// line ending, or as much of it as came.
pub fn send(connection: Str, request: Str) -> Text {
  reply =
    write_bytes_until(connection, "{request}\n", 30s, so_far => is_whole_reply(so_far.bytes()))
  reply.bytes().utf8_lossy().trim_end()
}

pub fn send_all(connection: Str, requests: [Str]) {
  for request in requests { expect send(connection, request) == "OK" }
}

fn is_whole_reply(reply: [u8]) -> Bool {
  last_line = reply.trim_end().split('\n').last() else return false
  reply.ends_with("\n") and not last_line.starts_with("*")
}

pub fn sign_in(connection: Str, user: Str = "ann") {
  expect send(connection, "AUTH secret-token-of-{user}") == "OK {user}"
}

pub fn is_refused(reply: Str, reason: Refusal) -> Bool { reply.starts_with("ERR {reason.reason} ") }

// Expects the server to give just this refusal, and to close the connection.
pub fn expect_closed(connection: Str, text: Str, reason: Refusal) {
  reply = write_bytes_until(connection, text, 30s, _ => false)
  expect reply.bytes() == reason.line()
  expect reply.is_closed()
}

// ## Samples

// Uploads a sample, and returns the reply. The message has to be empty or end with a line feed.
pub fn upload(connection: Str, name: Str, message: Str = "xx\n") -> Text {
  send(connection, "PUTSAMPLE {name}\n{message}.")
}

pub fn upload_all(connection: Str, names: [Text], message: Str = "xx\n") {
  for name in names { expect upload(connection, name, message) == "OK" }
}

pub fn mail_from(address: Str) -> Text { "From: {address}\n\nHello\n" }

pub fn mail_of_size(size: Size) -> Text { "x".repeat(size - 1) + "\n" }

pub fn sample_names(connection: Str) -> List<Text> {
  send(connection, "SAMPLES").lines().filter_map(line => Text(try line.words().get(1)))
}

// ## Versions

// Returns a version's change list, and apart from it, the code that it ends with.
pub fn preview(connection: Str, version: Int) -> (Text, Text) {
  reply = send(connection, "CHANGES {version}")
  (list, code) = reply.cut_text(" code=")
  (list, code else panic("no code in {reply}"))
}

pub fn code_for(connection: Str, version: Int) -> Text { preview(connection, version).1 }

pub fn activate(connection: Str, version: Int) -> Text {
  send(connection, "ACTIVATE {version} {code_for(connection, version)}")
}

pub fn active_version(connection: Str) -> Text {
  listing = send(connection, "SCRIPTS")
  line = listing.lines().first_where(line => line.ends_with(" active")) else panic("none is active")
  line.trim_prefix("* ").trim_suffix(" active")
}
