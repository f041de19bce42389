// Parses a client's lines. README.md lists the commands.
import ./expectation { Expectation }
import ./outcome { Outcome }
import ./parser
import ./refusal { Refusal }
import ./sample { SampleName }
import ./script { Version }

// If a verb has a `max_upload`, its line is followed by at most that many bytes, and then by a line
// with just a dot.
pub table Verb | max_upload: Size? {
  putsample    | sample.max_message_size
  getsample    | none
  delsample    | none
  samples      | none
  putscript    | script.max_source_size
  getscript    | none
  delscript    | none
  scripts      | none
  expect       | none
  unexpect     | none
  expects      | none
  pin          | none
  trial        | none
  check        | none
  changes      | none
  activate     | none
  quit         | none
}

pub type Request =
  | update(Update)
  | lookup(Lookup)
  | list_expectations
  | pin
  | trial(version: Version, only: SampleName?)
  | check(version: Version)
  | list_changes(version: Version)
  | quit

// A request that changes what's stored, and runs no script.
pub type Update =
  | put_sample(name: SampleName)
  | delete_sample(name: SampleName)
  | set_expectation(name: SampleName, expected: Expectation?)
  | put_script
  | delete_script(version: Version)
  | activate(version: Version, code: Text)

// A request that shows what's stored, and runs no script.
pub type Lookup =
  | get_sample(name: SampleName)
  | list_samples
  | get_script(version: Version)
  | list_scripts

// Returns the token from an AUTH line, or none for any other line.
pub fn parse_auth(line: Str) -> Str? {
  [verb, token] = line.words().list() else return none
  if verb.equals_no_case_ascii("auth") { token } else { none }
}

pub fn parse_verb(word: Str) -> Verb? { Verb.from_name(word.lower_ascii()) }

// Returns the first word, and all that follows it, without outer spaces.
pub fn cut_word(line: [u8]) -> ([u8], [u8]) {
  trimmed = line.trim()
  word = trimmed.words().first() else trimmed
  (word, trimmed[word.size..].trim_start())
}

pub fn parse_request(verb: Verb, arguments: [u8]) -> Request {
  text = arguments.utf8_lossy()
  words = text.words().list()
  match (verb, words[..]) {
    (:putsample, [name]) => :update(:put_sample(parse_name(name)))
    (:getsample, [name]) => :lookup(:get_sample(parse_name(name)))
    (:delsample, [name]) => :update(:delete_sample(parse_name(name)))
    (:samples, []) => :lookup(:list_samples)
    (:putscript, []) => :update(:put_script)
    (:getscript, [version]) => :lookup(:get_script(parse_version(version)))
    (:delscript, [version]) => :update(:delete_script(parse_version(version)))
    (:scripts, []) => :lookup(:list_scripts)
    (:expect, [name, _, ..]) =>
      :update(:set_expectation(parse_name(name), parse_expectation(cut_word(arguments).1)))
    (:unexpect, [name]) => :update(:set_expectation(parse_name(name), none))
    (:expects, []) => :list_expectations
    (:pin, []) => :pin
    (:trial, [version]) => :trial(parse_version(version), none)
    (:trial, [version, name]) => :trial(parse_version(version), parse_name(name))
    (:check, [version]) => :check(parse_version(version))
    (:changes, [version]) => :list_changes(parse_version(version))
    (:activate, [version, code]) => :update(:activate(parse_version(version), code))
    (:quit, []) => :quit
    else => fail Refusal.usage
  }
}

fn parse_name(word: Str) -> SampleName { SampleName.of(word) else fail Refusal.bad_name }

fn parse_version(word: Str) -> Version {
  Version(word.parse_digits(10) else fail Refusal.no_version)
}

// This takes the bytes as they were sent, since a folder's spaces and its encoding both matter.
fn parse_expectation(written: [u8]) -> Expectation {
  text = written.utf8() else fail Refusal.bad_outcome
  if text.equals_no_case_ascii("delivered") { return :delivered }
  if text.equals_no_case_ascii("discarded") { return expectation.of(Outcome()) }

  folders = parser.parse_folders(text) else fail Refusal.bad_outcome
  if folders.is_empty() { fail Refusal.bad_outcome }
  expectation.of(folders)
}
