import ./parser

fn trial(source: Str, mail: Str = "Subject: hello\n\n") -> Trial {
  run(parser.parse(source), Message.read(mail))
}

fn folders(source: Str, mail: Str = "Subject: hello\n\n") -> List<Text> {
  trial(source, mail).outcome.keys().map(folder => "{folder}").sorted()
}

test "a message that no action claims stays in the inbox" {
  expect folders(each("", "stop discard", `if cc exists { discard }`, `if subject exists {}`))
    == ["INBOX"]
}

test "filing takes a message out of the inbox, unless it's kept too" {
  expect folders(`file "A" file "B"`) == ["A", "B"]
  expect folders(`file "A" keep`) == ["A", "INBOX"]
}

test "no message is filed twice in one folder, however it's spelled" {
  expect folders(`file "A" if subject exists { file "A" }`) == ["A"]
  expect folders(`keep file "inbox" file "INBOX" keep`) == ["INBOX"]
  expect folders("file \"Caf\u{e9}\" file \"Cafe\u{301}\"") == ["Caf\u{e9}"]
}

test "discard loses a message only if nothing files or keeps it" {
  expect folders("discard") == []
  expect folders(each(`discard file "A"`, `file "A" discard`)) == ["A"]
  expect folders("discard keep") == ["INBOX"]
}

test "stop ends the whole script from any depth" {
  expect folders(`if subject exists { if not cc exists { file "A" stop } file "B" } file "C"`)
    == ["A"]
}

test "only the first branch that holds is run" {
  source = `if subject is "a" { file "A" } else if subject exists { file "B" } else { file "C" }`
  expect folders(source, "Subject: a\n\n") == ["A"]
  expect folders(source, "Subject: b\n\n") == ["B"]
  expect folders(source, "To: c\n\n") == ["C"]
}

test "the steps have just the tests that were needed" {
  expect trial("if cc exists and subject exists \{ discard }\nelse \{\nstop }").steps == [
    Step { line: 1, event: :tested(:exists(:addresses(:cc)), false) },
    Step { line: 1, event: :skipped_block },
    Step { line: 2, event: :entered_block },
    Step { line: 3, event: :acted(:stop) },
  ]
}
