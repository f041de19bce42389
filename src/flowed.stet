// Joins the lines of format=flowed text, as RFC 3676 says.

// One line, whose `text` comes after its quote marks and any space that was stuffed in.
type Line { depth: Size, text: Str, is_signature_separator: Bool }

fn Line.of(written: Str) -> Line {
  depth = written.skip(0, ">")
  text = written[depth..].trim_prefix(" ")
  Line { depth, text, is_signature_separator: written == "-- " or (depth > 0 and text == "-- ") }
}

fn Line.flows_into(self, next: Line) -> Bool {
  @text.ends_with(" ")
    and @depth == next.depth
    and not @is_signature_separator
    and not next.is_signature_separator
}

// A quoted paragraph keeps the quote marks of its first line.
pub fn joined(source: Str, deletes_spaces: Bool) -> Text {
  var text = "", previous: Line? = none
  for written in source.lines() {
    line = Line.of(written)
    if previous is some(earlier) and earlier.flows_into(line) {
      if deletes_spaces { _ = text.pop() }
      text.add(line.text)
    } else {
      text.add("\n{written}")
    }

    previous = line
  }

  text
}
