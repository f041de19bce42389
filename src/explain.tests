import ./parser

fn explained(source: Str, mail: Str) -> List<Text> {
  message = Message.read(mail)
  trial = filter.run(parser.parse(source), message)
  [outcome_text(trial.outcome)] + reasons(trial, message)
}

test "each test is shown with its answer and what it saw" {
  source = """
    if to is "b@x" and not header "X-Spam" is "yes" \{
      file "Work"
      if size over 1K or body contains "hello" or cc exists \{ discard }
      else \{ keep stop }
    }
    """
  expect explained(source, "To: a@x, b@x\n\nhi\n") == [
    `"INBOX" "Work"`,
    `line 1: to is "b@x"? yes, it has "b@x"`,
    `line 1: header "X-Spam" is "yes"? no, it has none`,
    "line 1: this branch is taken",
    `line 2: file "Work"`,
    "line 3: size over 1024? no, it has 17 bytes",
    `line 3: body contains "hello"? no`,
    "line 3: cc exists? no",
    "line 3: this branch is skipped",
    "line 4: this branch is taken",
    "line 4: keep",
    "line 4: stop",
  ]
}

test "an outcome that the actions alone don't explain gets a reason" {
  expect explained("", "") == [`"INBOX"`, "no action claims it, so it stays in the inbox"]
  expect explained("discard", "") == ["discarded", "line 1: discard"]
  expect explained(`file "discarded"`, "")[0] == `"discarded"`
  expect explained("discard keep", "").last() == "it's filed or kept too, so discard has no effect"
  expect explained(`keep file "inbox"`, "").last()
    == "it's put in a folder more than once, and that folder gets one copy"
}

test "a malformed message gets a warning" {
  expect explained("", "Content-Type: multipart/mixed; boundary=b\n\n")[1].starts_with("warning: ")
}

test "so does one whose sender or text can't be read" {
  mail =
    each("From: Boss <boss@work.example\n\n", "Content-Transfer-Encoding: base64\n\nPay now!\n")
  expect explained("", mail)[1].starts_with("warning: ")
}

test "so does one whose only version is too damaged to have any text" {
  mail = """
    Content-Type: multipart/alternative; boundary=b

    --b
    Content-Transfer-Encoding: base64

    Привет
    --b--
    """
  expect explained("", mail)[1].starts_with("warning: ")
}

test "only the start of a long value, or of a long list, is quoted" {
  expect explained(`if to is "z" {}`, "To: a@x, b@x, c@x, d@x, e@x\n\n")[1]
    == `line 1: to is "z"? no, it has "a@x", "b@x", "c@x" and 2 more`
  expect explained(`if subject is "z" {}`, "Subject: {"é".repeat(41)}\n\n")[1]
    .ends_with("it has \"{"é".repeat(40)}\"...")
}

test "a message can't add lines to its explanation, or control a terminal" {
  expect explained(`if subject is "z" {}`, "Subject: =?utf-8?Q?a=0AOK=1B=C2=9B?=\n\n")[1]
    .ends_with("it has \"a\\nOK\\u001b\u{fffd}\"")
}

test "a value is quoted with its invisible characters" {
  expect explained(`if header "X" is "bc" {}`, "X: \u{ad}\u{ad}\u{ad}\nX: b\u{34f}c\nX: d\n\n")[1]
    .ends_with("yes, it has \"b\u{34f}c\"")
}
