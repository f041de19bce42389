// What a part's header says about it, read as leniently as real mail needs.
import extra/mime { Headers }

const quotes_and_spaces = ascii_set("\"' \t\r")
const brackets_and_spaces = ascii_set("<> \t")
const word_bytes = ascii_set_where(c => c is '!'..='~' and not `()<>@,;:\"/[]?=`.has(c))

// Whether the first word of its Content-Disposition is "attachment", even in quotes.
pub fn is_attachment(headers: Headers) -> Bool {
  disposition = before_parameters(headers.get("content-disposition") else return false)
  start = disposition.skip(0, quotes_and_spaces)
  disposition[start..disposition.skip(start, word_bytes)].equals_no_case_ascii("attachment")
}

// Returns a value up to its first semicolon, without comments. A comment is in parentheses, outside
// any double quotes, and may hold other comments.
fn before_parameters(value: [u8]) -> List<u8> {
  var kept = List<u8>(), depth = 0, is_quoted = false, is_escaped = false
  for c in value {
    if is_escaped {
      is_escaped = false
    } else if c == '(' and not is_quoted {
      depth += 1
    } else if depth > 0 {
      is_escaped = c == '\\'
      if c == ')' { depth -= 1 }
    } else {
      if c == ';' { break }
      if c == '"' { is_quoted = not is_quoted }
      kept.push(c)
    }
  }

  kept
}

// A name counts even if it's empty or can't be decoded.
pub fn has_file_name(headers: Headers) -> Bool {
  [("content-type", "name"), ("content-disposition", "filename")].any(((field, name)) => {
    (headers.param_strict(field, name) catch _ { return true }) is not none
  })
}

// Returns the ID by which a multipart/related names its main part, if it does.
pub fn start_id(headers: Headers) -> List<u8>? {
  bare_id(try headers.param_lossy("content-type", "start"))
}

// A missing ID counts as empty. It's converted from the part's charset, unless `as_sent` is true.
pub fn content_id(headers: Headers, as_sent: Bool) -> List<u8> {
  id = if as_sent {
    headers.fields().first_where(it => it.name.equals_no_case_ascii("content-id"))?.unfolded_value()
  } else {
    headers.get("content-id")
  }

  bare_id(id else [])
}

// Senders differ on whether an ID has angle brackets.
fn bare_id(id: [u8]) -> List<u8> { id.trim_chars(brackets_and_spaces) }

pub fn has_parameter(headers: Headers, name: Str, value: Str) -> Bool {
  headers.param_lossy("content-type", name) is some(given) and given.equals_no_case_ascii(value)
}
