import ./mail { expect_body, mail_of, passes }

test "flowed lines are joined" {
  for (parameters, text) in [
    ("format=flowed; delsp=yes", "your invoice"),
    ("format=flowed", "your invo ice"),
    ("delsp=yes", "your invo ice"),
  ] {
    expect passes(mail_of("text/plain; {parameters}", "Your invo \nice\n"), "body is \"{text}\"")
  }
}

table Piece | text: Str {
  word      | "ab"
  space     | " "
  quote     | ">"
  dashes    | "--"
}

type QuoteDepth = Int where 0 <= it <= 2

// A paragraph, and how its sender wraps it.
type Paragraph {
  depth: QuoteDepth,
  lines: List<List<Piece>>,
  stuffs_every_line: Bool,

  // A sender shouldn't leave the last line flowed, but some do where the paragraph has to end.
  ends_flowed: Bool,
  has_signature_after: Bool,
}

// Returns the lines that a sender writes, as in section 4.2 of RFC 3676, and what they stand for.
fn sent_and_meant(paragraphs: [Paragraph], adds_spaces: Bool) -> (List<Text>, Text) {
  var sent = List<Text>(), meant = ""
  for at, paragraph in paragraphs {
    marks = ">".repeat(paragraph.depth)
    must_end = paragraph.has_signature_after or paragraphs.get(at + 1)?.depth != paragraph.depth
    lines = paragraph.lines.map(pieces => pieces.map(piece => piece.text).join("")) + ["end"]
    for number, line in lines {
      // This can only be written unquoted and stuffed, or it would begin a signature.
      is_dashes = line == "--"
      if is_dashes and paragraph.depth > 0 { continue }

      is_flowed = number < lines.size - 1 or (paragraph.ends_flowed and must_end)
      is_stuffed = paragraph.stuffs_every_line or is_dashes or line.get(0) is none | some(' ' | '>')
      stuffing = if is_stuffed { " " } else { "" }
      sent.push("{marks}{stuffing}{line}{if is_flowed { " " } else { "" }}")

      if meant.is_empty() or meant.ends_with("\n") { meant.add("\n{marks}{stuffing}") }
      meant.add(line)
      if not adds_spaces { meant.add(" ") }
    }

    meant.add("\n")
    if paragraph.has_signature_after {
      separator =
        "{marks}{if paragraph.depth > 0 and paragraph.stuffs_every_line { " " } else { "" }}-- "
      sent.push(separator)
      meant.add("{separator}\n")
    }
  }

  (sent, meant)
}

test "flowed text reads as its sender meant it, however it's wrapped and quoted" (
  paragraphs: List<Paragraph>,
) {
  (parameters, adds_spaces) = each(
    ("format=flowed; delsp=yes", true),
    (`DelSp="Yes"; Format=Flowed`, true),
    ("format=flowed; delsp=no", false),
    ("format=flowed", false),
  )
  (lines, meant) = sent_and_meant(paragraphs, adds_spaces)
  expect_body(mail_of("text/plain; {parameters}", lines.join(each("\n", "\r\n"))), meant)
}

test "no other text has its lines joined" (paragraphs: List<Paragraph>) {
  content_type =
    each("text/plain; delsp=yes", "text/plain; format=fixed", "text/html; format=flowed; delsp=yes")
  text = sent_and_meant(paragraphs, adds_spaces: true).0.join("\n")
  expect_body(mail_of(content_type, text), text)
}

test "a flowed line's first space is stuffing" {
  flowed = "text/plain; format=flowed; delsp=yes"
  expect_body(mail_of(flowed, "blue \n blue"), "blueblue")
  expect_body(mail_of(flowed, "blue \n  blue"), "blue blue")
}

test "lines are joined after they're decoded, even in uuencoded text" {
  flowed = "text/plain; format=flowed; delsp=yes"
  expect_body(
    mail_of("{flowed}\nContent-Transfer-Encoding: quoted-printable", "in=20\nvo=\nice"),
    "invoice",
  )
  expect_body(
    mail_of(flowed, "in \nvoice \nbegin 644 a\n!80  \n \nend\npa \nid"),
    "invoicebegin 644 a !80 end paid",
  )
}
