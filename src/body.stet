// Finds a message's own text, without its attachments.
//
// mime's `body_parts` cuts out whatever resembles a uuencoded file, and copies the part's whole
// header for every piece that's left, which can take gigabytes. So it never gets a sender's text.
import extra/mime { Part }
import ./flowed
import ./html_text

// `text` is none if every part is blank.
pub data Body { text: Text?, is_damaged: Bool }

// Decodes what it can of the text of `root`, which was parsed from `bytes`.
pub fn of(root: Part, bytes: [u8]) -> Body {
  var has_damaged_blank = false
  outline = outline_of(root, is_in_version: false, edit has_damaged_blank)
  parts = outline.body_parts("text/plain")
    .map(part => Part { ..part, body: bytes[part.body_start..part.end] })
  texts = parts.map(part => text_in(part)).filter(text => not text.is_blank())
  Body {
    text: if texts.is_empty() { none } else { texts.join(" ") },
    is_damaged: has_damaged_blank or parts.any(part => is_damaged(part)),
  }
}

fn is_damaged(part: Part) -> Bool {
  _ = part.text_strict() catch _ { return true }
  false
}

// Keeps just enough of each body to show whether it's blank. Where a message has several versions,
// their blank parts don't count as text, so that blank plain text is never chosen over HTML. One
// that's damaged may have had text, so that's noted. An attached multipart becomes one file.
fn outline_of(part: Part, is_in_version: Bool, edit has_damaged_blank: Bool) -> Part {
  is_passed_over = is_in_version and is_blank(part)
  if is_passed_over and is_damaged(part) { has_damaged_blank = true }

  has_versions = is_in_version or part.headers.content_type() == "multipart/alternative"
  Part {
    ..part,
    headers: if is_passed_over { as_file(part.headers) } else { part.headers },
    body: part.body.trim().first_items(1),
    parts: part.parts.map(inner => if inner.is_multipart and is_attachment(inner.headers) {
      Part { ..inner, headers: as_file(inner.headers), is_multipart: false, parts: [] }
    } else {
      outline_of(inner, has_versions, edit has_damaged_blank)
    }),
  }
}

// `body_parts` heeds a disposition only on a single part, so this tries it on one.
fn is_attachment(headers: mime.Headers) -> Bool {
  disposition = headers.get("content-disposition") else return false
  single = concat(["Content-Disposition: ", disposition, "\n\ntext"])
  mime.parse(single, mime.Limits {}).0.body_parts("text/plain").is_empty()
}

// A part that's left out keeps its place and its name, which decide what else is an attachment.
fn as_file(headers: mime.Headers) -> mime.Headers {
  mime.Headers.parse(concat(["Content-Type: application/octet-stream\n", headers.raw]))
}

fn is_blank(part: Part) -> Bool {
  part.headers.content_type().starts_with("text/") and text_in(part).is_blank()
}

fn text_in(part: Part) -> Text {
  text = part.text_lossy()
  match part.headers.content_type() {
    "text/plain" if has_parameter(part.headers, "format", "flowed") =>
      flowed.joined(text, deletes_spaces: has_parameter(part.headers, "delsp", "yes"))
    "text/html" => html_text.of(text)
    else => text
  }
}

fn has_parameter(headers: mime.Headers, name: Str, value: Str) -> Bool {
  headers.param_lossy("content-type", name) is some(given) and given.equals_no_case_ascii(value)
}
