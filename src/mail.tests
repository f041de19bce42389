// Helpers for tests that write a message and ask what a script sees in it.
import ./message { Message }
import ./parser

pub const uuencoded_text = "begin 644 words\n!80``\n`\nend\n"

pub fn mail_of(content_type: Str, body: Str) -> Text { "Content-Type: {content_type}\n\n{body}" }

pub fn multipart_of(kind: Str, parts: [Text]) -> Text {
  // As a sender must, this picks a boundary that no part has in it.
  var number = 0
  while parts.any(part => part.contains("x{number}x")) { number += 1 }

  boundary = "x{number}x"
  written = parts.map(part => "--{boundary}\n{part}\n").join("")
  "Content-Type: multipart/{kind}; boundary={boundary}\n\n{written}--{boundary}--"
}

// Whether the message passes a test that's written as in a script.
pub fn passes(mail: [u8], test_text: Str) -> Bool {
  [:choose([branch])] = parser.parse("if {test_text} \{}") else panic("expected one branch")
  some(:check(_, test)) = branch.condition else panic("expected one test")
  Message.read(mail).passes(test)
}

// Expects the body to be just the words of this text, and not to exist if there are none.
pub fn expect_body(mail: Str, text: Str) {
  words = text.words().list().join(" ")
  expect passes(mail, "body exists") == not words.is_empty()
  expect passes(mail, "body is \"{words}\"") == not words.is_empty()
}
