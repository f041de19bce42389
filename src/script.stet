// A script after it has been parsed. README.md describes the language.
import ./folder { Folder }

pub const max_source_size = 64 << 10

// Each user's scripts are numbered from 1, and no number is used twice.
pub type Version = distinct Int

// The empty script, which every user has. It leaves all mail in the inbox.
pub const no_rules = Version(0)

pub type Script = List<Statement>

pub type Statement =
  | act(line: Int, action: Action)
  | choose(branches: List<Branch>)  // An `if`, along with each `else if` and `else` after it.

// A plain `else` has no condition.
pub data Branch { line: Int, condition: Condition?, block: List<Statement> }

pub type Action = file(Folder) | keep | discard | stop

pub type Condition =
  | check(line: Int, test: Test)
  | negated(Condition)
  | all_of(List<Condition>)
  | any_of(List<Condition>)

pub type Test =
  | compare(field: Field, comparison: Comparison, text: Text)
  | exists(Field)
  | size_over(Int)
  | size_under(Int)

pub type Field = addresses(AddressField) | subject | body | header(name: Text)
pub type AddressField = from | to | cc

pub table Comparison | words: Str {
  equals             | "is"
  contains           | "contains"
  starts_with        | "starts with"
  ends_with          | "ends with"
}
