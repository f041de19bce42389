import codec
import extra/mime
import ./mail { expect_body, mail_of, multipart_of, passes, uuencoded_text }
import ./message { Message }

// ## Plain text

test "plain text counts as it's written" {
  expect passes(mail_of("text/plain", "a <b> &amp; c"), `body is "a <b> &amp; c"`)
}

test "text that only looks uuencoded is part of the body" {
  mail = """
    Subject: Rent

    The new rates will
    begin 2027 for all tenants.
    $1,500.00
    Your invoice is due by the month's
    {each("end\n", "")}
    """
  expect passes(mail, each(`body contains "invoice"`, `body contains "tenants"`))
}

test "so is text that really is uuencoded, which is decoded only if its part says so" {
  cat = "begin 644 cat.txt\n#0V%T\n`\nend\n"
  expect passes("Subject: Cat\n\nSee this.\n{cat}", `body contains "See this. begin 644 cat.txt"`)
  expect passes("Content-Transfer-Encoding: x-uuencode\n\n{cat}", `body is "Cat"`)
}

test "no other type of text counts" {
  expect not passes(mail_of("text/enriched", "words"), "body exists")
}

// Lines that some mail program takes for more than text.
table Lookalike | line: Str {
  uuencode      | "begin 644 cat.txt\n#0V%T"
  dated         | "begin 2027 for all tenants.\n$1,500.00"
  last_line     | "`"
  end           | "end"
  base64        | "begin-base64 644 cat.txt\nQ2F0\n===="
  yenc          | "=ybegin line=128 size=3 name=cat.txt"
  binhex        | "(This file must be converted with BinHex 4.0)"
  armor         | "-----BEGIN PGP SIGNATURE-----"
  header        | "Content-Disposition: attachment"
  signature     | "-- "
  markup        | "<html><style>a &amp; b"
  prose         | "Your invoice"
  empty         | ""
}

test "no line of plain text goes missing, whatever it looks like" (lines: List<Lookalike>) {
  text = lines.map(it => it.line).join(each("\n", "\r\n"))
  part: Text = each("\n{text}", "Content-Transfer-Encoding: base64\n\n{codec.base64(text)}")
  html: Text = "Content-Type: text/html\n\n<p>rich"
  expect_body(part, text)
  expect_body(multipart_of("mixed", [part, html]), "{text} rich")
  expect_body(
    multipart_of("alternative", [part, html]),
    if text.is_blank() { "rich" } else { text },
  )
}

// ## Several parts

test "a piece of the body isn't taken for all of it" {
  (start, end) =
    each(("Content-Type: text/plain\n\n", ""), ("Content-Type: text/html\n\n<p>", "</p>"))
  message = multipart_of("mixed", [
    "{start}Your invoice is due.{end}",
    "Content-Type: image/png\n\nPNG",
    "{start}Sent from my phone{end}",
  ])
  expect not passes(message, `body is "sent from my phone"`)
  expect not passes(message, `body starts with "sent from"`)
  expect not passes(message, `body ends with "is due."`)
  expect not passes(message, `body contains "due.Sent"`)
  expect passes(message, `body is "Your invoice is due. Sent from my phone"`)
  expect passes(message, `body contains "due. Sent"`)
}

// A part that holds no others, and what a reader sees of it. A Word takes the place of "words".
table Leaf     | written: Str                                  | seen: Str                     | is_plain: Bool {
  no_header    | "\nwords"                                     | "words"                       | true
  plain        | "Content-Type: text/plain\n\nwords"           | "words"                       | true
  uuencoded    | "\n{uuencoded_text}"                          | "begin 644 words !80`` ` end" | true
  html         | "Content-Type: text/html\n\n<p>words"         | "words"                       | false
  no_tags      | "Content-Type: text/html\n\nwords"            | "words"                       | false
  blank        | "\n "                                         | ""                            | true
  blank_plain  | "Content-Type: text/plain\n\n \n"             | ""                            | true
  blank_base64 | "Content-Transfer-Encoding: base64\n\nDQo="   | ""                            | true
  blank_html   | "Content-Type: text/html\n\n"                 | ""                            | false
  only_markup  | "Content-Type: text/html\n\n<p id=words>&nbsp;" | ""                          | false
  image        | "Content-Type: image/png\n\nPNG"              | ""                            | false
  attachment   | "Content-Disposition: attachment\n\nattached" | ""                            | false
}

type Word = red | green | blue
type Contents = List<Content> where 1 <= it.size <= 3

type Content =
  | leaf(Leaf, Word)
  | mixed(Contents)
  | alternative(Contents)
  | shown_inline(Contents)
  | attached(Content)

fn written(contents: [Content]) -> List<Text> { contents.map(content => content.written()) }

fn Content.written(self) -> Text {
  match self {
    :leaf(leaf, word) => leaf.written.replace("words", word.name)
    :mixed(inner) => multipart_of("mixed", written(inner))
    :alternative(inner) => multipart_of("alternative", written(inner))
    :shown_inline(inner) => "Content-Disposition: inline\n{multipart_of("mixed", written(inner))}"
    :attached(inner) => "Content-Disposition: attachment\n{inner.written()}"
  }
}

// A slow model of the body, which returns the leaves whose text is in it.
fn Content.own_leaves(self) -> List<(Leaf, Word)> {
  match self {
    :leaf(leaf, word) => if leaf.seen.is_empty() { [] } else { [(leaf, word)] }
    :mixed(inner) | :shown_inline(inner) => inner.flat_map(it => it.own_leaves())
    :alternative(inner) => {
      var best = List<(Leaf, Word)>()
      for version in inner {
        leaves = version.own_leaves()
        is_worse = leaves.is_empty() or (has_plain(best) and not has_plain(leaves))
        if not is_worse { best = leaves }
      }

      best
    }
    :attached(_) => []
  }
}

fn has_plain(leaves: [(Leaf, Word)]) -> Bool { leaves.any(((leaf, _)) => leaf.is_plain) }

fn Content.own_text(self) -> Text {
  @own_leaves().map(((leaf, word)) => leaf.seen.replace("words", word.name)).join(" ")
}

test "every comparison applies to all of a message's own text, in order" (contents: Contents) {
  mail = Content.mixed(contents)
  (message, whole) = (mail.written(), mail.own_text())
  expect_body(message, whole)
  for first in Word.all {
    for wanted in Word.all.map(second => "{first.name} {second.name}") + [first.name] {
      expect passes(message, "body is \"{wanted}\"") == (whole == wanted)
      expect passes(message, "body contains \"{wanted}\"") == whole.contains(wanted)
      expect passes(message, "body starts with \"{wanted}\"") == whole.starts_with(wanted)
      expect passes(message, "body ends with \"{wanted}\"") == whole.ends_with(wanted)
    }
  }
}

// This knows nothing of which version wins.
fn Content.has_text(self, is_whole_message: Bool = false) -> Bool {
  match self {
    :leaf(leaf, _) => not leaf.seen.is_empty()
    :mixed(inner) | :alternative(inner) | :shown_inline(inner) => inner.any(it => it.has_text())
    :attached(inner) =>
      is_whole_message and inner is not :leaf(_, _) and inner.has_text(is_whole_message)
  }
}

test "a message has a body exactly when it has text outside its attachments" (content: Content) {
  (mail, has_text) = (content.written(), content.has_text(is_whole_message: true))
  expect passes(mail, "body exists") == has_text
  expect Word.all.any(word => passes(mail, "body contains \"{word.name}\"")) == has_text
  expect not passes(mail, `body contains "attached"`)
}

// ## Attachments

test "the body is the decoded text, without attachments" {
  mail = """
    Content-Type: multipart/mixed; boundary=b

    --b
    Content-Transfer-Encoding: base64

    aW52b2ljZQ==
    --b
    Content-Type: application/pdf

    secret
    --b--
    """
  expect passes(mail, `body is "invoice"`)
  expect not passes(mail, `body contains "secret"`)
  expect not passes("Subject: a\n\n \n", "body exists")
}

test "an attached message isn't part of the body" {
  mail = """
    Content-Type: multipart/mixed; boundary=a

    --a
    Content-Type: text/plain

    See below.
    --a
    Content-Type: message/rfc822

    Subject: Bill

    Your invoice
    --a--
    """
  expect passes(mail, `body is "See below."`) and not passes(mail, `body contains "invoice"`)
}

fn saved_page(kind: Str, disposition: Str) -> Text {
  """
    Content-Type: multipart/{kind}; boundary=b
    {disposition}
    --b
    Content-Type: text/html

    <p>Summer sale</p>
    --b--
    """
}

const invoice: Text = "Content-Type: text/plain\n\nYour invoice is due."
const as_attachment = "Content-Disposition: attachment; filename=\"page.mht\"\n"

test "a saved web page that's attached isn't part of the body" {
  page = saved_page(each("related", "mixed"), as_attachment)
  message = multipart_of("mixed", each([invoice, page], [page, invoice]))
  expect not passes(message, `body contains "sale"`)
  expect_body(message, "Your invoice is due.")
  expect_body(multipart_of("mixed", [page]), "")
}

test "a multipart counts if it's inline or isn't marked, or if it's the whole message" {
  disposition = each(as_attachment.replace("attachment", "inline"), "")
  mail = multipart_of("mixed", [invoice, saved_page("related", disposition)])
  expect_body(mail, "Your invoice is due. Summer sale")
  expect_body(saved_page("related", as_attachment), "Summer sale")
}

test "what's inside an attachment makes no difference, wherever it is" (
  inside: Contents,
  other: Content,
) {
  (outer, inner) = (each("mixed", "related", "alternative"), each("related", "alternative"))
  damaged: Text = "Content-Transfer-Encoding: base64\n\n****"
  page = multipart_of(inner, written(inside) + [damaged])
  is_first = each(true, false)
  [with_page, with_file] = [page, "Content-Type: application/pdf\n\nPDF"].map(file => {
    parts: List<Text> = [as_attachment + file, other.written()]
    Message.read(multipart_of(outer, if is_first { parts } else { parts.reversed() }))
  }) else panic("there are two")

  expect with_page.values(:body).texts == with_file.values(:body).texts
  expect with_page.flaws == with_file.flaws
}

test "a multipart is an attachment however a single part would be marked as one" {
  (value, is_attached) = each(
    ("ATTACHMENT", true),
    ("\n attachment ; size=1", true),
    ("(saved) attachment", true),
    (`"attachment"`, true),
    ("attachment filename=a", true),
    ("inline; filename=attachment", false),
    ("attachments", false),
    ("", false),
  )
  content = each(Content.leaf(:no_header, :red), :mixed([:leaf(:no_header, :red)]))
  mail = multipart_of("mixed", ["Content-Disposition: {value}\n{content.written()}"])
  expect_body(mail, if is_attached { "" } else { "red" })
}

table Scrap    | text: Str {
  attachment   | "attachment"
  capitals     | "ATTACH"
  rest         | "ment"
  open         | "("
  close        | ")"
  comment      | "(a)"
  backslash    | "\\"
  double_quote | "\""
  single_quote | "'"
  space        | " \t"
  parameter    | "; a=b"
  dash         | "-"
}

type Scraps = List<Scrap> where it.size <= 5

test "a part is marked as an attachment exactly when the mime library says so" (scraps: Scraps) {
  value = scraps.map(scrap => scrap.text).join("") + each("", "attachment")
  header = "Content-Disposition: {value}\n"
  is_attached = mime.parse("{header}\nred", mime.Limits {}).0.body_parts("text/plain").is_empty()
  part = header + each("\nred", multipart_of("mixed", ["\nred"]))
  expect_body(multipart_of("mixed", [part]), if is_attached { "" } else { "red" })
}

test "text with a file name is an attachment, unless it's the first part" {
  named = each(
    "Content-Type: text/plain; name=a.txt",
    "Content-Type: text/html; name=\"\"",
    "Content-Type: text/plain; name*=x-unknown''a",
    "Content-Disposition: inline; filename=a.txt",
  ) + "\n\nnamed"
  expect_body(multipart_of("mixed", ["\nred", named]), "red")
  expect_body(multipart_of("mixed", [named, "\nred"]), "named red")
}

// ## Related parts

// Returns a multipart/related with these parameters.
fn related(parameters: Str, parts: [Text]) -> Text {
  multipart_of("related", parts).replace("multipart/related", "multipart/related{parameters}")
}

test "of related parts, the text is the one that `start` names, or else the first" {
  (parameters, text) = each(
    ("", "red"),
    (`; start="<b@x>"`, "green"),
    ("; start=b@x", "green"),
    (`; start="<c@x>"`, "red"),
  )
  expect_body(related(parameters, ["\nred", "Content-ID: <b@x>\n\ngreen"]), text)
}

test "a multipart among related parts counts too" {
  expect_body(related("", ["\nred", "\ngreen", multipart_of("mixed", ["\nblue"])]), "red blue")
}

test "all the text among related parts counts if the main one is media" {
  (content_type, text) = each(
    ("image/png", "red green"),
    ("audio/amr", "red green"),
    ("video/mp4", "red green"),
    ("application/smil", "red green"),
    ("application/pdf", ""),
  )
  named = mail_of("text/plain; name=a.txt", "green")
  expect_body(related("", [mail_of(content_type, "data"), "\nred", named]), text)
}

test "an ID may be in its part's charset, unless that's blank text in a version" {
  (text, is_named) = each(("green", true), ("", false))
  latin_1: [u8; 1] = [0xe9]
  main = mail_of("text/plain; charset=latin1\nContent-ID: <?>", text)
  mail = multipart_of("alternative", [related("; start=é", ["\nred", main])])
  expect passes(
    mail.bytes.replace("?", latin_1),
    if is_named { `body is "green"` } else { `body is "red"` },
  )
}

// ## Versions

test "the body is the plain text if there is one, and otherwise the HTML's text" {
  html = "Content-Type: text/html\n\n<b>rich</b>\n"
  both = "Content-Type: multipart/alternative; boundary=b\n\n--b\n\nplain\n--b\n{html}--b--\n"
  expect passes(both, `body is "plain"`) and not passes(both, `body contains "rich"`)
  expect passes(html, `body is "rich"`)
}

test "of two versions of one type, the last wins" {
  content_type = each("text/plain", "text/html")
  versions = [mail_of(content_type, "red"), mail_of(content_type, "green")]
  expect_body(multipart_of("alternative", versions), "green")
}

test "blank plain text doesn't hide the HTML" {
  mail = """
    Content-Type: multipart/alternative; boundary=b

    --b
    Content-Type: text/plain

    --b
    Content-Type: text/html

    <p>Your invoice</p>
    --b--
    """
  expect passes(mail, each("body exists", `body contains "invoice"`))
}

test "a file that follows blank text is still an attachment" {
  mail = """
    Content-Type: multipart/alternative; boundary=b

    --b
    Content-Type: text/html

    <p>Your invoice</p>
    --b
    Content-Type: multipart/mixed; boundary=c

    --c

    --c
    Content-Type: text/plain; name=terms.txt

    small print
    --c--
    --b--
    """
  expect passes(mail, `body is "Your invoice"`)
}

test "of the invisible characters, only the zero-width ones are blank" {
  (text, is_blank) = each(("\u{200b}", true), ("\u{ad}", false))
  expect passes("\n{text}", each("body exists", `body is ""`)) == not is_blank

  versions: List<Text> = ["\n{text}", "Content-Type: text/html\n\nwords"]
  expect passes(multipart_of("alternative", versions), `body is "words"`) == is_blank
}

test "a message reads the same when it's offered as the only version" (contents: Contents) {
  // Whether these are attachments depends on where they are.
  last = each("Content-Type: text/plain; name=a.txt\n\nnamed", "Content-ID: <a@x>\n\nlinked")
  mail = multipart_of(each("mixed", "related"), written(contents) + [last])

  (alone, offered) = (Message.read(mail), Message.read(multipart_of("alternative", [mail])))
  expect offered.values(:body).texts == alone.values(:body).texts
}

test "damage to a version that loses is a flaw only if it left the text blank" {
  (text, flaw_count) = each(("****", 1), ("cmVk*", 0))
  damaged = mail_of("{each("text/html", "text/calendar")}\nContent-Transfer-Encoding: base64", text)
  expect Message.read(multipart_of("alternative", ["\nred", damaged])).flaws.size == flaw_count
}

test "whatever a body holds, it has the same flaws when it's the only version" (text: Text) {
  encoding = each("8bit", "base64", "quoted-printable", "x-uuencode")
  part = "Content-Transfer-Encoding: {encoding}\n\n{text}"
  expect Message.read(multipart_of("alternative", [part])).flaws
    == Message.read(multipart_of("mixed", [part])).flaws
}
