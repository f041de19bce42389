// Compares the workbench with a plain model that's written from README.md. Scripts and messages are
// generated from a few words and written out as text, so the parser and the mail reader are
// covered.
import scan { ParseError }
import ./filter
import ./message { Message }
import ./offer { Offer }
import ./outcome { Outcome }
import ./refusal { Refusal }
import ./sample { Sample, SampleName }
import ./script { Version }
import ./state { Preview, State, User }

// ## The model's language

type Word = red | green | blue
type Mail { subject: Word?, to: (Word, Word), body: Word }

type Question =
  | subject_is(Word)
  | has_subject
  | is_sent_to(Word)
  | body_has(Word)
  | opposite(Question)
  | both(Question, Question)
  | either(Question, Question)

type Rule =
  | file(Word)
  | file_in_inbox
  | keep
  | discard
  | stop
  | when(Question, List<Rule>)
  | when_else(Question, List<Rule>, List<Rule>)

fn Mail.written(self) -> Text {
  subject = if @subject is some(word) { "Subject: {word.name.upper_ascii()}\r\n" } else { "" }
  "{subject}To: {@to.0.name}@x, B <{@to.1.name}@x>\r\n\r\nIt is {@body.name} today.\r\n"
}

fn Question.written(self) -> Text {
  match self {
    :subject_is(word) => "subject is \"{word.name}\""
    :has_subject => "header \"Subject\" exists"
    :is_sent_to(word) => "to starts with \"{word.name}@\""
    :body_has(word) => "body contains \"{word.name}\""
    :opposite(inner) => "not {inner.written()}"
    :both(left, right) => "({left.written()} and {right.written()})"
    :either(left, right) => "({left.written()} or {right.written()})"
  }
}

fn written(rules: [Rule]) -> Text { rules.map(rule => rule.written()).join("\n") }

fn Rule.written(self) -> Text {
  match self {
    :file(word) => "file \"{word.name}\""
    :file_in_inbox => "file \"Inbox\""
    :keep => "keep"
    :discard => "discard"
    :stop => "stop"
    :when(question, yes) => "if {question.written()} \{ {written(yes)} }"
    :when_else(question, yes, no) => {
      otherwise: Text = if is_else_if(no) { written(no) } else { "\{ {written(no)} }" }
      "if {question.written()} \{ {written(yes)} } else {otherwise}"
    }
  }
}

fn is_else_if(otherwise: [Rule]) -> Bool { otherwise is [:when(_, _) | :when_else(_, _, _)] }

fn Question.depth(self) -> Int {
  match self {
    :opposite(inner) => 1 + inner.depth()
    :both(left, right) | :either(left, right) => 1 + max(left.depth(), right.depth())
    else => 0
  }
}

fn depth_of(rules: [Rule]) -> Int {
  depths = rules.map(rule => match rule {
    :when(question, yes) => max(question.depth(), 1 + depth_of(yes))
    :when_else(question, yes, no) => {
      else_depth = depth_of(no) + if is_else_if(no) { 0 } else { 1 }
      max(max(question.depth(), 1 + depth_of(yes)), else_depth)
    }
    else => 0
  })

  depths.max() else 0
}

fn is_within_limits(rules: [Rule]) -> Bool {
  text = written(rules)
  first_words = ["subject", "header", "to ", "body", "file", "keep", "discard", "stop"]
  depth_of(rules) <= 32 and first_words.sum(word => text.count(word)) <= 1_000
}

fn Mail.answer(self, question: Question) -> Bool {
  match question {
    :subject_is(word) => @subject == word
    :has_subject => @subject is not none
    :is_sent_to(word) => @to.0 == word or @to.1 == word
    :body_has(word) => @body == word
    :opposite(inner) => not @answer(inner)
    :both(left, right) => @answer(left) and @answer(right)
    :either(left, right) => @answer(left) or @answer(right)
  }
}

// Returns the sorted folders that the rules put this mail in.
fn Mail.folders(self, rules: [Rule]) -> List<Text> {
  var waiting = copy rules, folders = List<Text>(), is_claimed = false
  while not waiting.is_empty() {
    rule = waiting.remove(0)
    if rule is :file(_) | :file_in_inbox | :keep | :discard { is_claimed = true }
    match rule {
      :file(word) => folders.push_unique(word.name)
      :file_in_inbox | :keep => folders.push_unique("INBOX")
      :discard => {}
      :stop => break
      :when(question, yes) => if @answer(question) { waiting = yes + waiting }
      :when_else(question, yes, no) =>
        waiting = (if @answer(question) { yes } else { no }) + waiting
    }
  }

  if is_claimed { folders.sorted() } else { ["INBOX"] }
}

// ## The comparison

const ann = User("ann")

fn names_in(outcome: Outcome) -> List<Text> { outcome.keys().map(folder => "{folder}").sorted() }

fn Mail.as_sample(self) -> Sample { Sample { message: Frozen.of(@written().into_bytes()) } }

// Returns none if the script is over a limit, after checking that it's refused.
fn upload(edit state: State, rules: [Rule], scripts_saved: Int) -> Version? {
  source = written(rules)
  if not is_within_limits(rules) {
    expect state.add_script(ann, source) fails ParseError { .. }
    none
  } else if scripts_saved == 100 {
    expect state.add_script(ann, source) fails Refusal.scripts_full
    none
  } else {
    state.add_script(ann, source)
  }
}

test "a script puts a message where the model does" (rules: List<Rule>, mail: Mail) {
  var state = State.new()
  version = upload(edit state, rules, 0) else return
  trial = filter.run(state.script(ann, version), Message.read(mail.written()))
  expect names_in(trial.outcome) == mail.folders(rules)
}

type Step = put(Word, Mail) | delete(Word) | upload_and_preview(List<Rule>) | activate

type Model {
  samples: Map<Text, Mail> = Map(),
  script_count: Int = 0,
  active: List<Rule> = [],
  previewed: List<Rule>? = none,  // This is cleared when the preview goes out of date.
}

fn Model.changes(self, rules: [Rule]) -> List<(Text, List<Text>, List<Text>)> {
  @samples.keys()
    .sorted()
    .map(name => (name, @samples[name].folders(@active), @samples[name].folders(rules)))
    .filter(((_, before, after)) => before != after)
}

test "change lists and activations agree with the model" (steps: List<Step>) {
  var state = State.new(), model = Model {}, last_preview: Preview? = none
  for step in steps {
    match step {
      :put(word, mail) => {
        state.put_sample(ann, word.name, mail.as_sample())
        model.samples[word.name] = mail
        model.previewed = none
      }
      :delete(word) => {
        if model.samples.swap_remove(word.name) is none { continue }
        state.delete_sample(ann, word.name)
        model.previewed = none
      }
      :upload_and_preview(rules) => {
        version = upload(edit state, rules, model.script_count) else continue
        model.script_count += 1
        preview = state.preview(ann, version)
        expect preview.changes.map(it => ("{it.name}", names_in(it.before), names_in(it.after)))
          == model.changes(rules)
        last_preview = preview
        model.previewed = rules
      }
      :activate => {
        preview = last_preview else continue
        offer = Offer.new(preview.ticket)
        consent = offer.accept(preview.ticket.version, offer.code)
        if model.previewed.take() is some(rules) {
          state.activate(ann, consent)
          model.active = rules
        } else {
          expect state.activate(ann, consent) fails Refusal.stale
        }
      }
    }

    expect state.source(ann, state.active_version(ann)) == written(model.active)
  }
}
