// Finds a message's own text: which of its parts count, which version wins, and what they say.
//
// mime's `body_parts` can't be used for this. It lets a blank version win, looks inside an attached
// multipart, and cuts out whatever resembles a uuencoded file, which can take gigabytes.
import extra/mime { Part }
import ./flowed
import ./html_text
import ./part_header { content_id, has_file_name, has_parameter, is_attachment, start_id }

// `text` is none if every part is blank.
pub data Body { text: Text?, is_damaged: Bool }

// Decodes what it can of the message's text.
pub fn of(root: Part) -> Body {
  // A multipart that's the whole message counts, even if it's marked as an attachment.
  counts = root.is_multipart or (is_plain_or_html(root) and not is_attachment(root.headers))
  if not counts { return Body { text: none, is_damaged: false } }

  // Blank text in a version is passed over, so that it never wins over text that says something.
  // If it's damaged, it may have had words, so that still counts as damage to the body.
  blanks = blank_text_in_versions(root, is_in_version: false)
  parts = own_parts(root, passed_over: Set.of(blanks.map(blank => blank.start)))
  texts = parts.map(part => text_in(part)).filter(text => not text.is_blank())
  Body {
    text: if texts.is_empty() { none } else { texts.join(" ") },
    is_damaged: (parts + blanks).any(part => is_damaged(part)),
  }
}

// ## Which parts count

// Given a part that counts, returns the plain and HTML parts in it that count, in order. Those that
// start at an offset in `passed_over` never do. Nor does anything in an attached message.
fn own_parts(part: Part, passed_over: Set<Size>) -> List<read Part> {
  if not part.is_multipart { return [part] }

  layout = Layout.of(part, passed_over)
  var found = List<List<read Part>>()
  for at, inner in part.parts {
    is_meant_to_be_read = inner.is_multipart
      or (is_plain_or_html(inner) and layout.shows(at, inner) and not passed_over.has(inner.start))
    if is_meant_to_be_read and not is_attachment(inner.headers) {
      found.push(own_parts(inner, passed_over))
    }
  }

  if layout is :versions { winning_version(found) } else { found.flat_map(parts => parts) }
}

fn is_plain_or_html(part: Part) -> Bool {
  part.headers.content_type() is "text/plain" | "text/html"
}

// How the parts of a multipart belong together.
type Layout =
  | sequence         // They follow one another.
  | versions         // They say the same thing in different ways.
  | page(main: Int)  // One is the page, and the others are its images and styles.
  | slide_show       // The main one is media, and any text is beside it.

fn Layout.of(multipart: Part, passed_over: Set<Size>) -> Layout {
  match multipart.headers.content_type() {
    "multipart/alternative" => :versions
    "multipart/related" => {
      main = main_part_of(multipart, passed_over)
      if multipart.parts.get(main) is some(part) and is_media(part) {
        :slide_show
      } else {
        :page(main)
      }
    }
    else => :sequence
  }
}

// Whether the text at this position is shown as part of the message, and isn't just a file.
fn Layout.shows(self, at: Int, text: Part) -> Bool {
  match self {
    :sequence => at == 0 or not has_file_name(text.headers)
    :page(main) => at == main
    :versions | :slide_show => true
  }
}

// Returns the position of the part that `start` names, or else of the first. A part that's passed
// over can still be named, but only by its ID as it was sent.
fn main_part_of(related: Part, passed_over: Set<Size>) -> Int {
  id = start_id(related.headers) else return 0
  related.parts.find_where(part => {
    content_id(part.headers, as_sent: passed_over.has(part.start)) == id
  }) else 0
}

// SMIL is what lays out a phone's multimedia message.
fn is_media(part: Part) -> Bool {
  content_type = part.headers.content_type()
  content_type.cut('/').0 is "image" | "audio" | "video" or content_type == "application/smil"
}

// ## Which version wins

// The last that has any plain text wins, or else the last that has any text.
fn winning_version(versions: [List<read Part>]) -> List<read Part> {
  versions.last_where(parts => parts.any(part => part.headers.content_type() == "text/plain"))
    else versions.last_where(parts => not parts.is_empty())
    else []
}

// Returns each blank part, of any type of text, that's somewhere in a version. It looks everywhere
// but in an attached multipart, and so finds some that wouldn't have counted anyway.
fn blank_text_in_versions(part: Part, is_in_version: Bool) -> List<read Part> {
  content_type = part.headers.content_type()
  if content_type.starts_with("text/") {
    return if is_in_version and text_in(part).is_blank() { [part] } else { [] }
  }

  has_versions = is_in_version or content_type == "multipart/alternative"
  var blanks = List<read Part>()
  for inner in part.parts {
    if inner.is_multipart and is_attachment(inner.headers) { continue }
    blanks.append(blank_text_in_versions(inner, has_versions))
  }

  blanks
}

// ## What a part says

fn text_in(part: Part) -> Text {
  text = part.text_lossy()
  match part.headers.content_type() {
    "text/plain" if has_parameter(part.headers, "format", "flowed") =>
      flowed.joined(text, deletes_spaces: has_parameter(part.headers, "delsp", "yes"))
    "text/html" => html_text.of(text)
    else => text
  }
}

fn is_damaged(part: Part) -> Bool {
  _ = part.text_strict() catch _ { return true }
  false
}
