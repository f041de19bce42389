// Finds a message's own text, without its attachments.
//
// mime's `body_parts` cuts plain text at each uuencoded file, and copies the part's whole header
// for every piece, which can take gigabytes. So it never gets a sender's header and text at once.
import extra/mime { Part }

// Returns the decoded text of `root`, which was parsed from `bytes`.
pub fn texts(root: Part, bytes: [u8]) -> List<Text> {
  outline = outline_of(root)
  outline.body_parts("text/plain")
    .flat_map(part => texts_in(Part { ..part, body: bytes[part.body_start..part.end] }))
}

// Keeps just enough of each body to show whether it's blank.
fn outline_of(part: Part) -> Part {
  Part {
    ..part,
    body: part.body.trim().first_items(1),
    parts: part.parts.map(inner => outline_of(inner)),
  }
}

// A part has several texts if there are uuencoded files between them.
fn texts_in(part: Part) -> List<Text> {
  text = part.text_lossy()
  if part.headers.content_type() != "text/plain" { return [text] }

  alone = "Content-Type: text/plain; charset=utf-8\n\n{text}"
  (root, _) = mime.parse(alone, mime.Limits {})
  root.body_parts("text/plain").map(piece => piece.text_lossy())
}
