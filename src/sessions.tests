// A plain model of the protocol, which scenes/whole_sessions.tests compares with the server. Each
// user has an Account that knows nothing of the others, so a reply that depends on another user
// can't match.
import ./model { Mail, Rule, Wish, Word }

// A step names a version by counting back from the next one, so that it often exists.
type Age = Int where 0 <= it <= 3

pub table Mistake | written: Str {
  stray_brace     | "}"
  outer_space     | `if subject ends with "red " {}`
  lone_cr         | "# red\rdiscard"
  dots            | `file "red/.."`
  invisible       | "file \"red\u{200b}\""
}

pub type Step =
  | put_sample(Word, Mail)
  | get_sample(Word)
  | delete_sample(Word)
  | list_samples
  | put_script(List<Rule>)
  | put_broken_script(List<Rule>, Mistake)
  | get_script(Age)
  | delete_script(Age)
  | list_scripts
  | set_expectation(Word, Wish)
  | remove_expectation(Word)
  | list_expectations
  | pin
  | trial(Age, Word?)
  | check(Age)
  | list_changes(Age)
  | activate
  | activate_with_wrong_code
  | activate_wrong_version

type LastList { version: Int, code: Text, is_stale: Bool = false }

pub type Account {
  samples: Map<Text, Mail> = Map(),
  expectations: Map<Text, Text> = Map(),
  scripts: Map<Int, List<Rule>>,
  next_version: Int = 1,
  active: Int = 0,
  last_list: LastList? = none,
}

pub fn Account.new() -> Account { Account { scripts: Map.of_pairs([(0, List<Rule>())]) } }

pub fn Account.reconnect(edit self) { @last_list = none }

fn Account.version(self, age: Age) -> Int { max(@next_version - age, 0) }

pub fn Account.request(self, step: Step) -> Text {
  last = @last_list else LastList { version: 0, code: "00000000" }
  match step {
    :put_sample(word, mail) => "PUTSAMPLE {word.name}\n{mail.written()}."
    :get_sample(word) => "GETSAMPLE {word.name}"
    :delete_sample(word) => "DELSAMPLE {word.name}"
    :list_samples => "SAMPLES"
    :put_script(rules) => "PUTSCRIPT\n{model.written(rules)}."
    :put_broken_script(rules, mistake) => "PUTSCRIPT\n{model.written(rules)}{mistake.written}\n."
    :get_script(age) => "GETSCRIPT {@version(age)}"
    :delete_script(age) => "DELSCRIPT {@version(age)}"
    :list_scripts => "SCRIPTS"
    :set_expectation(word, wish) => "EXPECT {word.name} {wish.written()}"
    :remove_expectation(word) => "UNEXPECT {word.name}"
    :list_expectations => "EXPECTS"
    :pin => "PIN"
    :trial(age, only) => "TRIAL {@version(age)} {only?.name else ""}"
    :check(age) => "CHECK {@version(age)}"
    :list_changes(age) => "CHANGES {@version(age)}"
    :activate => "ACTIVATE {last.version} {last.code}"
    :activate_with_wrong_code => "ACTIVATE {last.version} {last.code.first_bytes(7)}"
    :activate_wrong_version => "ACTIVATE {if last.version == 0 { 1 } else { 0 }} {last.code}"
  }
}

// Takes the step, and returns its reply. A refusal has just its reason, and a change list ends with
// `code`, which the server chose.
pub fn Account.reply(edit self, step: Step, code: Str) -> Text {
  match step {
    :put_sample(word, mail) => {
      @samples[word.name] = mail
      @outdate_list()
      "OK"
    }
    :get_sample(word) => {
      mail = @samples.get(word.name) else return "ERR no_sample"
      fetched(mail.written())
    }
    :delete_sample(word) => {
      if @samples.swap_remove(word.name) is none { return "ERR no_sample" }
      _ = @expectations.swap_remove(word.name)
      @outdate_list()
      "OK"
    }
    :list_samples =>
      @names().map(name => "* {name} {@samples[name].written().size}\n").join("") + "OK"
    :put_script(rules) => {
      if not model.is_within_limits(rules) { return "ERR bad_script" }
      @scripts[@next_version] = rules
      @next_version += 1
      "OK {@next_version - 1}"
    }
    :put_broken_script(_, _) => "ERR bad_script"
    :get_script(age) => {
      rules = @scripts.get(@version(age)) else return "ERR no_version"
      fetched(model.written(rules))
    }
    :delete_script(age) => {
      if [0, @active].has(@version(age)) { return "ERR in_use" }
      if @scripts.swap_remove(@version(age)) is none { "ERR no_version" } else { "OK" }
    }
    :list_scripts => {
      versions = @scripts.keys().sorted()
      versions.map(it => if it == @active { "* {it} active\n" } else { "* {it}\n" }).join("") + "OK"
    }
    :set_expectation(word, wish) => {
      if not @samples.has(word.name) { return "ERR no_sample" }
      @expectations[word.name] = wish.shown()
      @outdate_list()
      "OK"
    }
    :remove_expectation(word) => {
      if not @samples.has(word.name) { return "ERR no_sample" }
      _ = @expectations.swap_remove(word.name)
      @outdate_list()
      "OK"
    }
    :list_expectations => {
      names = @expectations.keys().sorted()
      names.map(name => "* {name}: {@expectations[name]}\n").join("") + "OK"
    }
    :pin => {
      names = @names().filter(name => not @expectations.has(name))
      for name in names {
        @expectations[name] = @samples[name].outcome_text(@scripts[@active])
      }

      @outdate_list()
      "OK pinned={names.size}"
    }
    :trial(age, only) => @trial(@version(age), only)
    :check(age) => @check(@version(age))
    :list_changes(age) => @list_changes(@version(age), code)
    :activate => @activate()
    :activate_with_wrong_code | :activate_wrong_version => "ERR not_previewed"
  }
}

fn fetched(text: Str) -> Text { "* {text.replace("\n", "\n* ")}".trim_suffix("* ") + "OK" }

fn Account.names(self) -> List<Text> { @samples.keys().sorted() }

fn Account.outdate_list(edit self) {
  if edit @last_list is some(list) { list.is_stale = true }
}

fn Account.trial(self, version: Int, only: Word?) -> Text {
  rules = @scripts.get(version) else return "ERR no_version"
  names = @names().filter(name => only is none or only?.name == name)
  if only is not none and names.is_empty() { return "ERR no_sample" }

  names.map(name => @samples[name].trial_lines(name, rules) + @verdict(name, rules)).join("") + "OK"
}

fn Account.verdict(self, name: Str, rules: [Rule]) -> Text {
  expected = @expectations.get(name) else return ""
  is_met = model.is_met(expected, @samples[name].outcome_text(rules))
  "*   expected {expected}: {if is_met { "met" } else { "not met" }}\n"
}

fn Account.check(self, version: Int) -> Text {
  rules = @scripts.get(version) else return "ERR no_version"
  var lines = List<Text>()
  for name in @names() {
    outcome = @samples[name].outcome_text(rules)
    if @complaint(name, outcome) is some(ending) { lines.push("* {name}: {outcome}{ending}\n") }
  }

  "{lines.join("")}OK unmet={lines.size} expected={@expectations.size} samples={@samples.size}"
}

// Returns the end of a sample's line, if this outcome misses its expectation.
fn Account.complaint(self, name: Str, outcome: Str) -> Text? {
  expected = try @expectations.get(name)
  if model.is_met(expected, outcome) { none } else { ", but expected {expected}" }
}

fn Account.list_changes(edit self, version: Int, code: Str) -> Text {
  proposed = @scripts.get(version) else return "ERR no_version"
  var lines = List<Text>()
  for name in @names() {
    before = @samples[name].outcome_text(@scripts[@active])
    after = @samples[name].outcome_text(proposed)
    ending = @complaint(name, after) else ""
    if before != after { lines.push("* {name}: {before} -> {after}{ending}\n") }
  }

  @last_list = LastList { version, code }
  "{lines.join("")}OK changed={lines.size} samples={@samples.size} code={code}"
}

fn Account.activate(edit self) -> Text {
  list = @last_list else return "ERR not_previewed"
  if list.is_stale { return "ERR stale" }
  proposed = @scripts.get(list.version) else return "ERR no_version"
  for name, mail in @samples {
    after = mail.outcome_text(proposed)
    moves = after != mail.outcome_text(@scripts[@active])
    if list.version != 0 and moves and @complaint(name, after) is not none { return "ERR unmet" }
  }

  @active = list.version
  @outdate_list()
  "OK"
}
