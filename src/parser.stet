// Parses a script. Every mistake that a script can have is found here, so running one can't fail.
import scan { ParseError, Scanner }
import ./folder { Folder }
import ./script {
  Action, AddressField, Branch, Comparison, Condition, Field, Script, Statement, Test,
}

// These bound the stack and the time that a run takes.
const max_nesting = 32
const max_tests_and_actions = 1_000

const word_bytes = ascii_set_where(c => c is 'a'..='z' | 'A'..='Z' | '0'..='9' | '_')
const digits = ascii_set("0123456789")

type Parser {
  input: Scanner,
  lines: scan.LineIndex,
  tests_and_actions: Int = 0,

  // The first mistake so far that only an upload is refused for.
  objection: ParseError? = none,
}

fn Parser.new(source: Str) -> Parser {
  Parser { input: scan.new(source, scan.Comments { line: "#" }), lines: scan.LineIndex.new(source) }
}

// A saved script is parsed again at each use, so this must go on accepting all that it ever has.
// A stricter rule belongs in an objection.
pub fn parse(source: Str) -> Script fails ParseError {
  var parser = Parser(source)
  parser.script()
}

spec fn can_be_run(source: Str) -> Bool {
  _ = parse(source) catch _ { return false }
  true
}

// Fails at a new script's first mistake.
pub fn check_upload(source: Str) fails ParseError {
  claim if succeeds { can_be_run(source) }

  at = find_lone_cr(source) else return check_statements(source)

  // Reading on as the writer meant shows whether there's an earlier mistake. Otherwise a comment
  // could hide a `}`, and its `{` would get the blame.
  as_meant = source[..at] + source[at..].replace("\r", "\n")
  check_statements(as_meant) catch mistake {
    if mistake.offset < at { fail mistake }
  }

  fail scan.new(source).error_at(at, "a CR needs an LF after it, so end each line with LF or CR LF")
}

fn find_lone_cr(source: Str) -> Size? { source.replace("\r\n", " \n").find('\r') }

fn check_statements(source: Str) fails ParseError {
  var parser = Parser(source)
  _ = parser.script() catch mistake {
    // A `{` that's never closed is found last, but may come first.
    if parser.objection is some(earlier) and earlier.offset < mistake.offset { fail earlier }
    fail mistake
  }

  if parser.objection is some(mistake) { fail mistake }
}

// Whether a script may be saved today.
pub fn is_valid(source: Str) -> Bool {
  claim if result { can_be_run(source) }

  check_upload(source) catch _ { return false }
  true
}

// Reads quoted folders with spaces between them. Returns none if the text has anything else, or a
// folder that an upload would be refused for.
pub fn parse_folders(text: Str) -> Set<Folder>? {
  // This scanner skips no comments.
  var parser = Parser { input: scan.new(text), lines: scan.LineIndex.new(text) }
  var folders = Set<Folder>()
  while parser.input.skip_to_token() is not none {
    folders.add(parser.folder() catch _ { return none })
    if parser.input.peek_byte() is some(next) and not next.is_space() { return none }
  }

  if parser.objection is none { folders } else { none }
}

fn Parser.object(edit self, at: Size, message: Str) {
  if @objection is none { @objection = @input.error_at(at, message) }
}

// ## Statements

fn Parser.script(edit self) -> Script {
  var statements = List<Statement>()
  while @input.skip_to_token() is not none { statements.push(@statement(0)) }

  statements
}

fn Parser.statement(edit self, depth: Int) -> Statement {
  start = @next_offset()
  if not @eat("if") { return :act(@lines.line_at(start), @action()) }

  // allow(may-not-terminate): each level of recursion goes through `deeper`, which limits it.
  var branches: List<Branch> = [@branch(start, depth)]
  loop {
    else_start = @next_offset()
    if not @eat("else") { break }
    if not @eat("if") {
      branches.push(Branch {
        line: @lines.line_at(else_start),
        condition: none,
        block: @block(depth),
      })

      break
    }

    branches.push(@branch(else_start, depth))
  }

  :choose(branches)
}

fn Parser.branch(edit self, start: Size, depth: Int) -> Branch {
  condition = @condition(depth)
  Branch { line: @lines.line_at(start), condition, block: @block(depth) }
}

fn Parser.block(edit self, depth: Int) -> List<Statement> {
  start = @next_offset()
  if not @input.eat("\{") { fail @input.error("expected \{") }

  inner_depth = @deeper(start, depth)
  var statements = List<Statement>()
  while not @input.eat_token("}") {
    if @input.is_at_end() { fail @input.error_at(start, "this \{ is never closed") }
    statements.push(@statement(inner_depth))
  }

  statements
}

fn Parser.action(edit self) -> Action {
  @count_test_or_action()
  start = @next_offset()
  match @input.eat_word(word_bytes) {
    "file" => :file(@folder())
    "keep" => :keep
    "discard" => :discard
    "stop" => :stop
    else => fail @input.error_at(start, "expected if, file, keep, discard or stop")
  }
}

fn Parser.folder(edit self) -> Folder {
  start = @next_offset()
  name = folder.named(@string()) else fail @input.error_at(
    start,
    "a folder's name has 1 to 255 bytes, and no part of it is empty or has a space at either end",
  )
  if folder.objection_to(name) is some(message) { @object(start, message) }

  name
}

// ## Conditions

// Neither `and` nor `or` binds tighter. A wrong guess about that would misfile mail.
fn Parser.condition(edit self, depth: Int) -> Condition {
  // allow(may-not-terminate): each level of recursion goes through `deeper`, which limits it.
  var parts: List<Condition> = [@operand(depth)]
  while @eat("and") { parts.push(@operand(depth)) }

  has_and = parts.size > 1
  while not has_and and @eat("or") { parts.push(@operand(depth)) }

  end = @next_offset()
  if @eat("and") or @eat("or") {
    fail @input.error_at(end, "use parentheses to mix `and` with `or`")
  }

  if has_and { :all_of(parts) } else if parts.size > 1 { :any_of(parts) } else { parts[0] }
}

fn Parser.operand(edit self, depth: Int) -> Condition {
  start = @next_offset()
  if @eat("not") { return :negated(@operand(@deeper(start, depth))) }
  if not @input.eat("(") { return :check(@lines.line_at(start), @simple_test()) }

  inner = @condition(@deeper(start, depth))
  if not @input.eat_token(")") { fail @input.error("expected )") }

  inner
}

fn Parser.simple_test(edit self) -> Test {
  @count_test_or_action()
  if @eat("size") {
    if @eat("over") { return :size_over(@size()) }
    if @eat("under") { return :size_under(@size()) }
    fail @input.error("expected over or under")
  }

  field = @field()
  if @eat("exists") { return :exists(field) }

  comparison = @comparison()
  start = @next_offset()
  text = @string()
  if text.is_empty() and comparison is not :equals {
    fail @input.error_at(start, "an empty string would match any text")
  }

  if unmatchable_end(comparison, text) is some(end) {
    @object(start, "remove the space at the {end} of this string, or it can never match")
  }

  :compare(field, comparison, text)
}

// A field's text is compared without its outer spaces.
fn unmatchable_end(comparison: Comparison, text: Str) -> Str? {
  chars = text.char_list()
  (first, last) = (try chars.first(), try chars.last())
  if first.is_space() and comparison is :equals | :starts_with { return "start" }
  if last.is_space() and comparison is :equals | :ends_with { return "end" }
  none
}

fn Parser.field(edit self) -> Field {
  start = @next_offset()
  match @input.eat_word(word_bytes) {
    "from" => :addresses(:from)
    "to" => :addresses(:to)
    "cc" => :addresses(:cc)
    "subject" => :subject
    "body" => :body
    "header" => :header(@header_name())
    else => fail @input.error_at(start, "expected from, to, cc, subject, body, header or size")
  }
}

fn Parser.header_name(edit self) -> Text {
  start = @next_offset()
  name = @string()
  if name.is_empty() or not name.bytes.all(c => c is '!'..='~' and c != ':') {
    fail @input.error_at(start, "a header's name is ASCII, with no spaces and no colon")
  }

  name
}

fn Parser.comparison(edit self) -> Comparison {
  start = @next_offset()
  match @input.eat_word(word_bytes) {
    "is" => :equals
    "contains" => :contains
    "starts" if @eat("with") => :starts_with
    "ends" if @eat("with") => :ends_with
    else => fail @input.error_at(start, "expected is, contains, starts with, ends with or exists")
  }
}

// ## Tokens

fn Parser.size(edit self) -> Int {
  start = @next_offset()
  number = @input.eat_while(digits).parse_digits(10)
  unit: Int? = match @input.eat_while(word_bytes) {
    "" => 1
    "K" => 1 << 10
    "M" => 1 << 20
    else => none
  }

  if number is some(count) and unit is some(bytes) and count.checked_mul(bytes) is some(size) {
    return size
  }

  fail @input.error_at(start, "expected a size, such as 500, 20K or 1M")
}

fn Parser.string(edit self) -> Text {
  start = @next_offset()
  if not @input.eat("\"") { fail @input.error("expected a string in double quotes") }

  var text = ""
  loop {
    text.add(@input.eat_chars_while(c => c >= ' ' and c is not '"' | '\\' | '\u{7f}'))
    if @input.eat("\"") { return text }

    if @input.eat(`\"`) {
      text.push('"')
    } else if @input.eat(`\\`) {
      text.push('\\')
    } else {
      fail match @input.peek_byte() {
        none | some('\n' | '\r') => @input.error_at(start, "this string is never closed")
        some('\\') => @input.error(`the only escapes are \" and \\`)
        some(_) => @input.error("a string can't hold a control character")
      }
    }
  }
}

fn Parser.eat(edit self, keyword: Str) -> Bool { @input.eat_keyword(keyword, word_bytes) }

// Skips whitespace and comments, and returns where the next token starts.
fn Parser.next_offset(edit self) -> Size {
  _ = @input.skip_to_token()
  @input.offset()
}

// ## Limits

fn Parser.deeper(self, start: Size, depth: Int) -> Int {
  if depth >= max_nesting {
    fail @input.error_at(start, "a script may nest only {max_nesting} levels deep")
  }

  depth + 1
}

fn Parser.count_test_or_action(edit self) {
  _ = @input.skip_to_token()
  if @tests_and_actions >= max_tests_and_actions {
    fail @input.error("a script may have only {max_tests_and_actions} tests and actions")
  }

  @tests_and_actions += 1
}
