import ./parser

fn changed_names(current: Str, proposed: Str) -> List<Text> {
  samples = ["a", "b", "c"].map(subject => {
    name: SampleName = subject
    sample = Sample { message: Frozen.of(copy "Subject: {subject}\n\n".bytes) }
    Example { name, sample, expected: none }
  })

  between(parser.parse(current), parser.parse(proposed), samples).map(change => "{change.name}")
}

test "a sample is listed if it gains a folder, loses one or is discarded" {
  expect changed_names("", `if subject is "b" { keep file "B" }`) == ["b"]
  expect changed_names(`file "A" file "B"`, `file "A" if subject is "b" { file "B" }`) == ["a", "c"]
  expect changed_names(`if subject is "a" { discard }`, `if subject is "c" { discard }`)
    == ["a", "c"]
  expect changed_names(`file "a"`, `file "A"`) == ["a", "b", "c"]
}

test "a sample isn't listed if it reaches the same folders by another route" {
  expect changed_names("", each("keep", `file "Inbox"`, "stop discard", "discard keep")) == []
  expect changed_names(`file "A" file "B"`, `file "B" file "A" file "B" discard`) == []
}
