import ./message { Message }

// Returns the script's first mistake as "line:column message".
fn mistake(source: Str) -> Text {
  check_upload(source) catch e { return "{e.line}:{e.column} {e.message}" }
  "none"
}

fn condition_of(text: Str) -> Condition {
  [:choose([branch])] = parse("if {text} \{}") else panic("expected one branch")
  branch.condition else panic("expected a condition")
}

test "statements know their lines, and comments are skipped" {
  expect parse("# first\nfile \"a # b\" # second\r\n\nkeep discard\nstop")
    == [:act(2, :file("a # b")), :act(4, :keep), :act(4, :discard), :act(5, :stop)]
  expect parse(each("", "\n", "# nothing")) == []
}

test "an else belongs to the if just before it" {
  has_cc = Condition.check(1, :exists(:addresses(:cc)))
  inner = Statement.choose([Branch { line: 1, condition: has_cc, block: [] }])
  expect parse("if cc exists \{ if cc exists \{} }\nelse if size over 2K \{}\nelse \{ stop }") == [
    :choose([
      Branch { line: 1, condition: has_cc, block: [inner] },
      Branch { line: 2, condition: :check(2, :size_over(2048)), block: [] },
      Branch { line: 3, condition: none, block: [:act(3, :stop)] },
    ]),
  ]
}

test "not applies to just the test or the parentheses after it" {
  small = Condition.check(1, :size_under(1 << 20))
  quoted = Condition.check(1, :compare(:header("X-A"), :ends_with, `"\`))
  expect condition_of(`not size under 1M and header "X-A" ends with "\"\\"`)
    == :all_of([:negated(small), quoted])
  expect condition_of("not (size under 1M or size under 1M)") == :negated(:any_of([small, small]))
}

test "a mistake is reported where it is" {
  for (source, expected) in [
    ("keep\n  dsicard", "2:3 expected if, file"),
    ("keep }", "1:6 expected if, file"),
    ("keeps", "1:1 expected if, file"),
    ("else \{}", "1:1 expected if, file"),
    (`if cc exists {} else {} else {}`, "1:25 expected if, file"),
    ("file Work", "1:6 expected a string"),
    ("file \"Work\nkeep", "1:6 this string is never closed"),
    (`file "a\n"`, "1:8 the only escapes"),
    ("file \"a\tb\"", "1:8 a string can't hold"),
    (`file "Work/"`, "1:6 a folder's name"),
    (`if cc exists keep`, "1:14 expected \{"),
    ("if cc exists \{\n keep\n", "1:14 this \{ is never closed"),
    (`if { keep }`, "1:4 expected from, to"),
    (`if (cc exists {}`, "1:15 expected )"),
    (`if cc exists and to exists or body exists {}`, "1:28 use parentheses"),
    (`if cc exists or to exists and body exists {}`, "1:27 use parentheses"),
    (`if subject starts "a" {}`, "1:12 expected is, contains"),
    (`if subject contains "" {}`, "1:21 an empty string"),
    (`if header "From:" exists {}`, "1:11 a header's name"),
    (`if size is 5 {}`, "1:9 expected over or under"),
    (`if size over 5G {}`, "1:14 expected a size"),
    (`if size over -5 {}`, "1:14 expected a size"),
    (`if size over 9000000000000000000K {}`, "1:14 expected a size"),
    (`if size over 99999999999999999999 {}`, "1:14 expected a size"),
  ] {
    expect mistake(source).first_bytes(expected.size) == expected
  }
}

test "a script may nest 32 deep, and have 1,000 tests and actions" {
  expect mistake("if cc exists \{".repeat(32) + "}".repeat(32)) == "none"
  expect mistake("if cc exists \{".repeat(33) + "}".repeat(33)).contains("32 levels")
  expect mistake("if " + each("(", "not ").repeat(10_000)).contains("32 levels")
  expect mistake("if cc exists \{ keep } else ".repeat(499) + "\{ keep stop }") == "none"
  expect mistake("keep\n".repeat(1_001)) == "1001:1 a script may have only 1000 tests and actions"
}

test "any text is parsed or refused, without a panic" (before: Text, after: Text) {
  _ = mistake(before + each("", "file \"", "if size over ", "if not (header \"") + after)
}

// ## Mistakes that only an upload is refused for

// Expects the script to be refused at this column of its first line, and to still be read if it was
// saved earlier.
fn expect_only_upload_refused(source: Str, column: Int) {
  expect mistake(source).starts_with("1:{column} ")
  expect parse(source) succeeds
}

fn expect_saved_if_it_can_pass(comparison: Comparison, text: Str) {
  can_pass = ["{text}", "x{text}", "{text}x", "x{text}x"].any(subject => {
    Message.read("Subject: {subject}\n\n").passes(:compare(:subject, comparison, text))
  })

  start = "if {each("subject", "body", "from", `header "X"`)} {comparison.words} "
  source = "{start}\"{text}\" \{}"
  if can_pass {
    expect is_valid(source)
  } else {
    expect_only_upload_refused(source, start.size + 1)
  }
}

type Letter = Int where 0 <= it < 6

test "a comparison is saved exactly when some message can pass it" (
  first: Letter,
  rest: List<Letter>,
) {
  letters = ["a", " ", "\u{a0}", "\u{3000}", "\u{200b}", "\u{301}"]
  text = ([first] + rest.first_items(5)).map(letter => letters[letter]).join("")
  expect_saved_if_it_can_pass(each(Comparison.all), text)
}

test "a space is whatever comparisons treat as one" {
  spaced = Message.read("Subject: a b\n\n")
  for code in 0x80..=0xffff {
    c = Char.of(u32(code)) else continue
    is_space = spaced.passes(:compare(:subject, :equals, "a{c}b"))
    expect is_valid("if subject is \"{c}a\" \{}") == not is_space
    expect is_valid("if subject is \"a{c}\" \{}") == not is_space
  }
}

test "a CR with no LF is a mistake wherever it is, and in a string it's the same one as ever" {
  for (source, expected) in [
    ("keep\r", "1:5 a CR needs"),
    ("keep\r\n# é\r\r\nstop", "2:4 a CR needs"),
    ("if cc exists \{ # c\r}\n", "1:19 a CR needs"),
    ("if cc starts # c\rwith \"a\" \{}\n", "1:17 a CR needs"),
    ("# \"a\rb\"", "1:5 a CR needs"),
    ("if cc starts\r\"a\" \{}", "1:7 expected is, contains"),
    ("file \"a\rb\"", "1:6 this string is never closed"),
    ("file \"a\\\rb\"", "1:8 the only escapes"),
  ] {
    expect mistake(source).first_bytes(expected.size) == expected
  }
}

type Level = Int where 0 <= it < 7

test "a folder is saved exactly when its name, read as a path, goes down at every level" (
  first: Level,
  rest: List<Level>,
) {
  levels =
    ([first] + rest.first_items(5)).map(at => ["a", ".", "..", "...", ".a", "a..", "inbox"][at])
  var depth = 0
  for level in levels {
    depth += match level {
      "." => 0
      ".." => -1
      else => 1
    }
  }

  source = "file \"{levels.join("/")}\""
  if depth == levels.size { expect is_valid(source) } else { expect_only_upload_refused(source, 6) }
}

test "a folder's name may have any character but these" {
  refused =
    range_of(0x80, 0x9f) + [0x200b] + range_of(0x2028, 0x202e) + range_of(0x2066, 0x2069) + [0xfeff]
  for code in 0x80..=0xffff {
    c = Char.of(u32(code)) else continue
    source = "file \"a/b{c}c\""
    if refused.has(code) { expect_only_upload_refused(source, 6) } else { expect is_valid(source) }
  }

  expect not is_valid("file \"{each("\u{feff}a", "a\u{200b}", "\u{202e}")}\"")
}

fn range_of(first: Int, last: Int) -> List<Int> { List.filled_by(last - first + 1, i => first + i) }

test "a \{ that's never closed comes before the silent mistakes in its block" {
  inside = each(`file ".."`, `if cc is " a" {}`, "\rkeep")
  expect mistake("if cc exists \{ {inside}\n") == "1:14 this \{ is never closed"
}

// Where a line has a mistake, `column` says where.
table Line    | text: Str                     | column: Int? | statements: Int {
  blank       | ""                            | none         | 0
  comment     | `# "é`                        | none         | 0
  action      | `file "#" # c`                | none         | 1
  branch      | `if cc is "a" { stop }`       | none         | 1
  misspelled  | "dsicard"                     | 1            | 0
  open_string | `file "a`                     | 6            | 0
  outer_space | `if cc is "a " {}`            | 10           | 0
  dots        | `file "." file "/"`           | 6            | 0
  two_at_once | `if cc is " a" or cc is "" {` | 10           | 0
}

table LineEnding | text: Str {
  lf             | "\n"
  cr_lf          | "\r\n"
  cr             | "\r"
}

// This many stay within the limit on tests and actions.
type Lines = List<(Line, LineEnding)> where it.size <= 100

test "an upload is refused at its first mistake, or else has every rule that an editor shows" (
  lines: Lines,
) {
  // The space keeps one line's CR apart from the next one's LF.
  source = lines.map(((line, ending)) => " {line.text}{ending.text}").join("")
  if lines.find_where(((line, ending)) => line.column is not none or ending is :cr) is some(at) {
    line = lines[at].0
    column = 1 + (line.column else line.text.char_count() + 1)
    expect mistake(source).starts_with("{at + 1}:{column} ")
  } else {
    expect is_valid(source) and parse(source).size == lines.sum(((line, _)) => line.statements)
  }
}
