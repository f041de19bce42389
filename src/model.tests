// Compares the workbench with a plain model that's written from README.md. Scripts and messages are
// generated from a few words and written out as text, so the parser and the mail reader are
// covered.
import scan { ParseError }
import ./expectation { Example }
import ./filter
import ./message { Message }
import ./offer { Offer }
import ./outcome { Outcome }
import ./refusal { Refusal }
import ./replies
import ./sample { Sample, SampleName }
import ./script { Version }
import ./state { Preview, State, User }

// ## The model's language

pub type Word = red | green | blue

// A value in a message, such as "RED GREEN" or "RED@GREEN.BLUE", and what a script looks for in
// one.
type Value = List<Word> where 2 <= it.size <= 3
type Wanted = List<Word> where 1 <= it.size <= 2

type Values = List<Value> where it.size <= 5

// Every size is close to 1K, so that a message is often just at a script's limit.
type ByteCount = Int where 1023 <= it <= 1025

// How a body is written, which makes no difference to what a test sees.
type Format = plain | html | flowed | pieces | hyphenated | with_attachment

pub type Mail {
  from: Value?,
  to: Values,
  cc: Values,
  subject: Value?,
  tags: Values,
  body: Value?,
  format: Format,
  size: ByteCount,
}

table Part       | written: Str       | has_addresses: Bool {
  from           | "from"             | true
  to             | "to"               | true
  cc             | "cc"               | true
  subject        | "subject"          | false
  subject_header | `header "Subject"` | false
  tag_header     | `header "x-TAG"`   | false
  body           | "body"             | false
}

table Match | written: Str {
  whole     | "is"
  anywhere  | "contains"
  start     | "starts with"
  end       | "ends with"
}

type Test = has(Part) | compare(Part, Match, Wanted) | over(ByteCount) | under(ByteCount)

type Question =
  | simple(Test)
  | opposite(Question)
  | joined(needs_all: Bool, first: Question, second: Question, more: List<Question>)

pub type Rule =
  | file(Word)
  | file_in_inbox
  | keep
  | discard
  | stop
  | when(Question, List<Rule>)
  | when_else(Question, List<Rule>, List<Rule>)

fn Part.text(self, words: [Word]) -> Text {
  names = words.map(word => word.name)
  if @has_addresses and names.size > 1 {
    "{names[0]}@{names[1..].join(".")}"
  } else {
    names.join(" ")
  }
}

fn listed(value: Value?) -> List<Value> {
  if value is some(only) { [only] } else { [] }
}

// A message is in upper case, and a script in lower case.
fn Mail.texts(self, part: Part) -> List<Text> {
  values: List<Value> = match part {
    :from => listed(@from)
    :to => @to
    :cc => @cc
    :subject | :subject_header => listed(@subject)
    :tag_header => @tags
    :body => listed(@body)
  }

  values.map(value => part.text(value).upper_ascii())
}

pub fn Mail.written(self) -> Text {
  var text = ""
  for from in @texts(:from) { text.add("From: Red Green Blue <{from}>\r\n") }
  if not @to.is_empty() { text.add("To: {@texts(:to).join(",\r\n ")}\r\n") }
  if not @cc.is_empty() {
    text.add("Cc: {@texts(:cc).map(cc => "Red <{cc}>").join(", ")}\r\n")
  }

  for subject in @texts(:subject) { text.add("Subject: {subject}\r\n") }
  for tag in @texts(:tag_header) { text.add("X-Tag: {tag}\r\n") }
  text.add(@format.written(@texts(:body).join("")))

  padding(250) + padding(@size - 250 - text.size) + text
}

// Returns the end of the header, and the body.
fn Format.written(self, body: Str) -> Text {
  match self {
    :plain => if body.is_empty() { "\r\n" } else { "\r\n{body}\r\n" }
    :html => {
      html = body.replace(" ", "<br>").replace("E", "<b>&#69;</b>")
      "Content-Type: text/html\r\n\r\n<title>red</title><p class=blue>{html}</p>\r\n"
    }
    :flowed => {
      lines = body.replace("E", "E \r\n ")  // Each new line is stuffed, since a space may be next.
      "Content-Type: text/plain; format=flowed; delsp=yes\r\n\r\n{lines}\r\n"
    }
    :pieces => {
      parts = body.replace(" ", "\r\n--b\r\nContent-Type: image/png\r\n\r\n\r\n--b\r\n\r\n")
      "Content-Type: multipart/mixed; boundary=b\r\n\r\n--b\r\n\r\n{parts}\r\n--b--\r\n"
    }
    :hyphenated => "\r\n{body.replace("E", "E\u{ad}").replace(" ", " \u{200b} ")}\r\n"
    :with_attachment => {
      page = "Content-Type: multipart/related; boundary=c\r\nContent-Disposition: attachment\r\n"
        + "\r\n--c\r\n\r\nRED\r\n--c--"
      "Content-Type: multipart/mixed; boundary=b\r\n\r\n--b\r\n\r\n{body}\r\n--b\r\n{page}\r\n--b--\r\n"
    }
  }
}

// Returns a header that has this many bytes.
fn padding(size: Int) -> Text { "X-Padding: ".pad_end(size - 2, 'x') + "\r\n" }

fn Test.shown(self) -> Text {
  match self {
    :has(part) => "{part.written} exists"
    :compare(part, how, wanted) => "{part.written} {how.written} \"{part.text(wanted)}\""
    :over(size) => "size over {size}"
    :under(size) => "size under {size}"
  }
}

// Each test of an `and` or an `or` is on a line of its own.
fn Question.written(self) -> Text {
  match self {
    :simple(test) => test.shown().replace("1024", "1K")
    :opposite(inner) => "not {inner.written()}"
    :joined(needs_all, first, second, more) => {
      parts = ([first, second] + more).map(part => part.written())
      "({parts.join(if needs_all { "\nand " } else { "\nor " })})"
    }
  }
}

pub fn written(rules: [Rule]) -> Text { rules.map(rule => rule.written()).join("") }

fn Rule.written(self) -> Text {
  match self {
    :file(word) => "file \"{word.name}\"\n"
    :file_in_inbox => "file \"Inbox\"\n"
    :keep => "keep\n"
    :discard => "discard\n"
    :stop => "stop\n"
    :when(question, yes) => "{if_part(question, yes)}\n"
    :when_else(question, yes, no) => {
      otherwise: Text = if is_else_if(no) { written(no) } else { "\{\n{written(no)}}\n" }
      "{if_part(question, yes)} else {otherwise}"
    }
  }
}

fn if_part(question: Question, yes: [Rule]) -> Text {
  "if {question.written()} \{\n{written(yes)}}"
}

fn is_else_if(otherwise: [Rule]) -> Bool { otherwise is [:when(_, _) | :when_else(_, _, _)] }

fn Question.depth(self) -> Int {
  match self {
    :simple(_) => 0
    :opposite(inner) => 1 + inner.depth()
    :joined(_, first, second, more) =>
      1 + (([first, second] + more).map(part => part.depth()).max() else 0)
  }
}

fn depth_of(rules: [Rule]) -> Int {
  depths = rules.map(rule => match rule {
    :when(question, yes) => max(question.depth(), 1 + depth_of(yes))
    :when_else(question, yes, no) => {
      else_depth = depth_of(no) + if is_else_if(no) { 0 } else { 1 }
      max(max(question.depth(), 1 + depth_of(yes)), else_depth)
    }
    else => 0
  })

  depths.max() else 0
}

pub fn is_within_limits(rules: [Rule]) -> Bool {
  text = written(rules)
  first_words = [
    "from", "to ", "cc", "subject", "header", "body", "size", "file", "keep", "discard", "stop",
  ]
  depth_of(rules) <= 32 and first_words.sum(word => text.count(word)) <= 1_000
}

// ## What a script does, and how that's explained

fn Match.holds(self, value: Str, wanted: Str) -> Bool {
  match self {
    :whole => value == wanted
    :anywhere => value.contains(wanted)
    :start => value.starts_with(wanted)
    :end => value.ends_with(wanted)
  }
}

// Returns the test's answer, and what a trial says that the message has.
fn Mail.answer(self, test: Test) -> (Bool, Text?) {
  match test {
    :has(part) => (not @texts(part).is_empty(), none)
    :over(size) => (@size > size, "{@size.with_commas()} bytes")
    :under(size) => (@size < size, "{@size.with_commas()} bytes")
    :compare(part, how, wanted) => {
      texts = @texts(part)
      matches = texts.filter(text => how.holds(text.lower_ascii(), part.text(wanted)))
      if texts.is_empty() { return (false, "none") }
      if part is :body { return (not matches.is_empty(), none) }
      if matches.first() is some(text) { return (true, "\"{text}\"") }

      quoted = texts.first_items(3).map(text => "\"{text}\"").join(", ")
      (false, if texts.size > 3 { "{quoted} and {texts.size - 3} more" } else { quoted })
    }
  }
}

type Run {
  mail: Mail,
  filings: List<Text> = [],
  is_discarded: Bool = false,
  is_stopped: Bool = false,
  reasons: List<Text> = [],
}

fn Run.note(edit self, line: Int, reason: Str) { @reasons.push("line {line}: {reason}") }

fn Run.ask(edit self, question: Question, first_line: Int) -> Bool {
  match question {
    :simple(test) => {
      (passes, found) = @mail.answer(test)
      evidence: Text = if found is some(text) { ", it has {text}" } else { "" }
      @note(first_line, "{test.shown()}? {if passes { "yes" } else { "no" }}{evidence}")
      passes
    }
    :opposite(inner) => not @ask(inner, first_line)
    :joined(needs_all, first, second, more) => {
      var line = first_line
      for part in [first, second] + more {
        if @ask(part, line) != needs_all { return not needs_all }
        line += part.written().count("\n") + 1
      }

      needs_all
    }
  }
}

// Returns whether the branch was taken.
fn Run.branch(edit self, question: Question, block: [Rule], line: Int) -> Bool {
  is_taken = @ask(question, line)
  @note(line, "this branch is {if is_taken { "taken" } else { "skipped" }}")
  if is_taken { @follow(block, line + question.written().count("\n") + 1) }

  is_taken
}

fn Run.file(edit self, folder: Str, line: Int, reason: Str) {
  @filings.push(folder)
  @note(line, reason)
}

fn Run.follow(edit self, rules: [Rule], first_line: Int) {
  var line = first_line
  for rule in rules {
    if @is_stopped { return }

    match rule {
      :file(word) => @file(word.name, line, "file \"{word.name}\"")
      :file_in_inbox => @file("INBOX", line, `file "INBOX"`)
      :keep => @file("INBOX", line, "keep")
      :discard => {
        @is_discarded = true
        @note(line, "discard")
      }
      :stop => {
        @is_stopped = true
        @note(line, "stop")
      }
      :when(question, yes) => _ = @branch(question, yes, line)
      :when_else(question, yes, no) => if not @branch(question, yes, line) {
        else_line = line + if_part(question, yes).count("\n")
        if is_else_if(no) {
          @follow(no, else_line)
        } else {
          @note(else_line, "this branch is taken")
          @follow(no, else_line + 1)
        }
      }
    }

    line += rule.written().count("\n")
  }
}

fn Mail.run(self, rules: [Rule]) -> Run {
  var run = Run { mail: self }
  run.follow(rules, 1)
  if run.filings.is_empty() and not run.is_discarded {
    run.filings.push("INBOX")
    run.reasons.push("no action claims it, so it stays in the inbox")
  } else if run.is_discarded and not run.filings.is_empty() {
    run.reasons.push("it's filed or kept too, so discard has no effect")
  }

  if Set.of(run.filings).size < run.filings.size {
    run.reasons.push("it's put in a folder more than once, and that folder gets one copy")
  }

  run
}

// Returns the sorted folders that the rules put this mail in.
fn Mail.folders(self, rules: [Rule]) -> List<Text> { Set.of(@run(rules).filings).keys().sorted() }

pub fn Mail.outcome_text(self, rules: [Rule]) -> Text {
  folders = @folders(rules)
  if folders.is_empty() { "discarded" } else { folders.map(name => "\"{name}\"").join(" ") }
}

pub fn Mail.trial_lines(self, name: Str, rules: [Rule]) -> Text {
  reasons = @run(rules).reasons.map(reason => "*   {reason}\n")
  "* {name}: {@outcome_text(rules)}\n{reasons.join("")}"
}

// ## Where a sample belongs

table Place   | written: Str | folder: Str {
  inbox       | `"INBOX"`    | "INBOX"
  lower_inbox | `"inbox"`    | "INBOX"
  red         | `"red"`      | "red"
  green       | `"green"`    | "green"
}

type Places = List<Place> where 1 <= it.size <= 3

pub type Wish = discarded | delivered | places(Places)

pub fn Wish.written(self) -> Text {
  match self {
    :discarded => "Discarded"
    :delivered => "DELIVERED"
    :places(places) => places.map(place => place.written).join(" ")
  }
}

// The model keeps an expectation as the text that replies show.
pub fn Wish.shown(self) -> Text {
  :places(places) = self else return @written().lower_ascii()
  Set.of(places.map(place => "\"{place.folder}\"")).keys().sorted().join(" ")
}

pub fn is_met(expected: Str, outcome: Str) -> Bool {
  if expected == "delivered" { outcome != "discarded" } else { outcome == expected }
}

// ## The comparison

const ann = User("ann")

fn names_in(outcome: Outcome) -> List<Text> { outcome.keys().map(folder => "{folder}").sorted() }

fn Mail.as_sample(self) -> Sample { Sample { message: Frozen.of(@written().into_bytes()) } }

// Returns none if the script is over a limit, after checking that it's refused.
fn upload(edit state: State, rules: [Rule], scripts_saved: Int) -> Version? {
  source = written(rules)
  if not is_within_limits(rules) {
    expect state.add_script(ann, source) fails ParseError { .. }
    none
  } else if scripts_saved == 100 {
    expect state.add_script(ann, source) fails Refusal.scripts_full
    none
  } else {
    state.add_script(ann, source)
  }
}

test "a script puts a message where the model does" (rules: List<Rule>, mail: Mail) {
  var state = State.new()
  version = upload(edit state, rules, 0) else return
  trial = filter.run(state.script(ann, version), Message.read(mail.written()))
  expect names_in(trial.outcome) == mail.folders(rules)
}

fn expect_same_trial(rules: [Rule], mail: Mail) {
  var state = State.new()
  version = upload(edit state, rules, 0) else return
  example = Example { name: "a", sample: mail.as_sample(), expected: none }
  expect replies.trial_lines(state.script(ann, version), example) == mail.trial_lines("a", rules)
}

test "a trial is explained as the model explains it" (rules: List<Rule>, mail: Mail) {
  expect_same_trial(rules, mail)
}

// A generated script seldom reaches any one kind of test, so this one has them all.
test "every comparison on every field agrees with the model" (
  wanted: Wanted,
  size: ByteCount,
  mail: Mail,
) {
  var tests: List<Test> = [:over(size), :under(size)]
  for part in Part.all {
    tests.push(:has(part))
    for how in Match.all { tests.push(:compare(part, how, wanted)) }
  }

  expect_same_trial(tests.map(test => Rule.when(:simple(test), [])), mail)
}

test "an `and` or an `or` of three or more tests agrees with the model" (
  first: Test,
  second: Test,
  third: Test,
  more: List<Test>,
  mail: Mail,
) {
  rest = ([third] + more).map(test => Question.simple(test))
  question = Question.joined(each(true, false), :simple(first), :simple(second), rest)
  expect_same_trial([:when(question, [:discard])], mail)
}

type Step = put(Word, Mail) | delete(Word) | upload_and_preview(List<Rule>) | activate

type Model {
  samples: Map<Text, Mail> = Map(),
  script_count: Int = 0,
  active: List<Rule> = [],
  previewed: List<Rule>? = none,  // This is cleared when the preview goes out of date.
}

fn Model.changes(self, rules: [Rule]) -> List<(Text, List<Text>, List<Text>)> {
  @samples.keys()
    .sorted()
    .map(name => (name, @samples[name].folders(@active), @samples[name].folders(rules)))
    .filter(((_, before, after)) => before != after)
}

test "change lists and activations agree with the model" (steps: List<Step>) {
  var state = State.new(), model = Model {}, last_preview: Preview? = none
  for step in steps {
    match step {
      :put(word, mail) => {
        _ = state.put_sample(ann, word.name, mail.as_sample())
        model.samples[word.name] = mail
        model.previewed = none
      }
      :delete(word) => {
        if model.samples.swap_remove(word.name) is none { continue }
        state.delete_sample(ann, word.name)
        model.previewed = none
      }
      :upload_and_preview(rules) => {
        version = upload(edit state, rules, model.script_count) else continue
        model.script_count += 1
        preview = state.preview(ann, version)
        expect preview.changes.map(it => ("{it.name}", names_in(it.before), names_in(it.after)))
          == model.changes(rules)
        last_preview = preview
        model.previewed = rules
      }
      :activate => {
        preview = last_preview else continue
        offer = Offer.new(preview.ticket)
        consent = offer.accept(preview.ticket.version, offer.code)
        if model.previewed.take() is some(rules) {
          state.activate(ann, consent)
          model.active = rules
        } else {
          expect state.activate(ann, consent) fails Refusal.stale
        }
      }
    }

    expect state.source(ann, state.active_version(ann)) == written(model.active)
  }
}
