// Puts trials and changes into words.
import json
import ./changes { Change }
import ./expectation { Expectation, Miss }
import ./filter { Event, Step, Trial }
import ./message { Message }
import ./outcome { Outcome }
import ./script { Action, Field, Test }

// How much of a message is quoted for one test.
const max_values_quoted = 3
const max_excerpt_size = 80

pub fn outcome_text(outcome: Outcome) -> Text { folders_text(outcome.keys()) }

// Folders are quoted, so none can be mistaken for the word "discarded".
fn folders_text(folders: [Text]) -> Text {
  if folders.is_empty() { return "discarded" }
  folders.sorted().map(folder => json.quote(folder)).join(" ")
}

pub fn expectation_text(expected: Expectation) -> Text {
  match expected {
    :delivered => "delivered"
    :exactly(folders) => folders_text(folders.keys())
  }
}

pub fn miss_text(miss: Miss) -> Text {
  "{miss.name}: {outcome_text(miss.outcome)}{but_expected(miss.expected)}"
}

fn but_expected(expected: Expectation) -> Text { ", but expected {expectation_text(expected)}" }

pub fn change_text(change: Change) -> Text {
  text = "{change.name}: {outcome_text(change.before)} -> {outcome_text(change.after)}"
  if change.missed() is some(expected) { text + but_expected(expected) } else { text }
}

pub fn verdict(expected: Expectation, outcome: Outcome) -> Text {
  "expected {expectation_text(expected)}: {if expected.is_met_by(outcome) { "met" } else { "not met" }}"
}

// Returns the lines that say how the message got its outcome.
pub fn reasons(trial: Trial, message: Message) -> List<Text> {
  var lines = message.flaws.map(flaw => "warning: {flaw}")
  for step in trial.steps {
    lines.push("line {step.line}: {event_text(step.event, message)}")
  }

  actions = filter.actions_in(trial.steps)
  if actions.all(action => action is :stop) {
    lines.push("no action claims it, so it stays in the inbox")
  } else if actions.has(:discard) and not trial.outcome.is_empty() {
    lines.push("it's filed or kept too, so discard has no effect")
  }

  if actions.count(action => action is :file(_) | :keep) > trial.outcome.size {
    lines.push("it's put in a folder more than once, and that folder gets one copy")
  }

  lines
}

fn event_text(event: Event, message: Message) -> Text {
  match event {
    :tested(test, passed) =>
      "{test_text(test)}? {if passed { "yes" } else { "no" }}{evidence(test, passed, message)}"
    :entered_block => "this branch is taken"
    :skipped_block => "this branch is skipped"
    :acted(:file(folder)) => "file {json.quote(folder)}"
    :acted(:keep) => "keep"
    :acted(:discard) => "discard"
    :acted(:stop) => "stop"
  }
}

fn test_text(test: Test) -> Text {
  match test {
    :compare(field, comparison, text) => "{field_text(field)} {comparison.words} {json.quote(text)}"
    :exists(field) => "{field_text(field)} exists"
    :size_over(size) => "size over {size}"
    :size_under(size) => "size under {size}"
  }
}

fn field_text(field: Field) -> Text {
  match field {
    :addresses(kind) => kind.name
    :subject => "subject"
    :body => "body"
    :header(name) => "header {json.quote(name)}"
  }
}

// Returns what the test saw in the message, to follow its answer.
fn evidence(test: Test, passed: Bool, message: Message) -> Text {
  match test {
    :exists(_) => ""
    :size_over(_) | :size_under(_) => ", it has {message.size.with_noun("byte", "bytes")}"
    :compare(field, comparison, text) => {
      values = message.values(field)
      if values.texts.is_empty() { return ", it has none" }
      if field is :body { return "" }  // The start of a body seldom shows why it matched.
      if passed {
        matched = values.first_match(comparison, text) else panic("the test passed")
        return ", it has {excerpt(matched)}"
      }

      quoted = values.texts.first_items(max_values_quoted).map(value => excerpt(value))
      more = values.texts.size - quoted.size
      ", it has {quoted.join(", ")}{if more > 0 { " and {more} more" } else { "" }}"
    }
  }
}

// A stranger wrote this text, so it mustn't be able to end the line or control a terminal.
fn excerpt(text: Str) -> Text {
  start = text.first_bytes(max_excerpt_size)
  var safe = ""
  for c in start.chars {
    safe.push_char(if c > '~' and c.is_unsafe_to_print() { '\u{fffd}' } else { c })
  }

  json.quote(safe) + if start.size < text.size { "..." } else { "" }
}
