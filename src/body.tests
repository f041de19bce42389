import codec
import ./mail { expect_body, mail_of, multipart_of, passes }
import ./message { Message }

// ## HTML

test "an HTML part counts as its text" {
  html = `<style>.unsubscribe{color:gray}</style>`
    + `<p>Your <b>state</b>ment is&nbsp;ready. AT&amp;T paid &euro;5.</p>`
    + `<a href="https://bank.example/?c=sale">Open</a>`
  statement = mail_of("text/html", html)
  expect passes(statement, `body is "your statement is ready. AT&T paid €5. open"`)
  expect not passes(statement, each(`body contains "sale"`, `body contains "unsubscribe"`))
}

test "text that only styling hides still counts, and a reference is decoded once" {
  html = `<title>Bill</title><div style="display:none">preview</div>`
    + `<table><tr><td>total</td><td>due</td></tr></table>pay<br>now<!-- secret --> &amp;lt;`
  bill = mail_of("text/html", html)
  expect passes(bill, `body is "preview total due pay now &lt;"`)
}

test "an HTML part with no text is blank" {
  picture = mail_of("text/html", `<p><img src="a.png" alt="sale">&nbsp;</p>`)
  expect not passes(picture, "body exists") and not passes(picture, `body contains "sale"`)
}

// Every piece of markup below has the word "sale" in it, and no text does.

table Snippet   | written: Str       | seen: Str {
  letters       | "ab"               | "ab"
  space         | "\r\n"             | " "
  no_break      | "&nbsp;"           | " "
  named         | "&euro;"           | "€"
  numbered      | "&#233;&#xE9;"     | "éé"
  escaped_twice | "&amp;lt;"         | "&lt;"
  escaped_tag   | "&lt;i&gt;"        | "<i>"
  bare_signs    | "1 < 2 & 3 > 2"    | "1 < 2 & 3 > 2"
  line_break    | "<BR class=sale>"  | " "
  rule          | "<hr id='sale' />" | " "
}

const only_markup: List<Text> = [
  `<img alt="sale" src="sale.png">`,
  `<input title='>sale'>`,
  `<!-- <p>sale</p> -->`,
  `<!--[if mso]>sale<![endif]-->`,
  `<!DOCTYPE sale>`,
  `<?xml sale?>`,
  `</sale>`,
  `<title>sale <b>sale</b></title>`,
  `<STYLE>p > .sale {}</STYLE >`,
  `<style/>sale</style>`,
  `<script>if (a < b) write("</p>sale")</script>`,
  `<svg><style><![CDATA[.sale {}]]></style><script href="sale"/></svg>`,
  `<svg><title>sale<p>sale</p><title>sale</title><svg></svg>sale</title></svg>`,
  `<svg><style>.sale {}</svg>`,
]

table Element | separates_words: Bool {
  a           | false
  b           | false
  span        | false
  font        | false
  sale        | false
  p           | true
  h1          | true
  h6          | true
  div         | true
  li          | true
  td          | true
  th          | true
}

type MarkupIndex = Int where 0 <= it < only_markup.size

type Node = text(Snippet) | markup(MarkupIndex) | element(Element, is_closed: Bool, List<Node>)

fn written(nodes: [Node]) -> Text {
  nodes
    .map(node => match node {
      :text(snippet) => "{snippet.written}"
      :markup(index) => only_markup[index]
      :element(element, is_closed, inner) => {
        end: Text = if is_closed { "</{element.name}>" } else { "" }
        "<{element.name} href=\"/?a>sale\" class=sale>{written(inner)}{end}"
      }
    })
    .join("")
}

fn seen(nodes: [Node]) -> Text {
  nodes
    .map(node => match node {
      :text(snippet) => "{snippet.seen}"
      :markup(_) => ""
      :element(element, is_closed, inner) => {
        gap = if element.separates_words { " " } else { "" }
        "{gap}{seen(inner)}{if is_closed { gap } else { "" }}"
      }
    })
    .join("")
}

test "the body of any HTML is just what a reader sees" (nodes: List<Node>) {
  expect_body(mail_of("text/html", written(nodes)), seen(nodes))
}

test "each kind of markup adds nothing to a word, and each kind of element does as it should" {
  letters = Node.text(:letters)
  node = each(
    Node.text(each(Snippet.all)),
    :markup(each(0..only_markup.size)),
    :element(each(Element.all), true, [letters]),
  )
  expect_body(mail_of("text/html", written([letters, node, letters])), "ab{seen([node])}ab")
}

test "what's offered in place of a frame is HTML too" (nodes: List<Node>) {
  name = each("iframe", "noframes", "noembed")
  html = "before<{name} src=sale>{written(nodes)}</{name}>after"
  expect_body(mail_of("text/html", html), "before {seen(nodes)} after")
}

test "HTML that's cut off anywhere keeps its text so far, and shows no markup" (
  before: List<Node>,
  last: Node,
) {
  (start, rest) = (written(before), written([last]))
  text = "ab{seen(before)}".words().list().join(" ")
  for size in 0..min(rest.size, 200) {
    message = mail_of("text/html", "ab{start}{rest[..size]}")
    expect passes(message, "body starts with \"{text}\"")
      and not passes(message, `body contains "sale"`)
  }
}

// ## SVG and MathML

test "a picture that's left open neither hides the text nor shows a script" {
  (html, text) = each(
    (
      `<div><svg><path d="M0 0"/></div><script>if(a<b){}</script><p>Your invoice</p>`,
      "Your invoice",
    ),
    (`<svg><style>a{}<p>Your invoice</p>`, "Your invoice"),
    (`<svg><g><title/></g><style>a{}</style></svg><p>Your invoice</p>`, "Your invoice"),
    (`<div><svg></div><script>s="</svg>sale"</script>`, ""),
  )
  expect_body(mail_of("text/html; charset=utf-8", html), text)
}

// Each of these is misread if it's taken for part of a picture.
const only_in_html: List<Text> = [
  `<script>if(a<b){}</script>`,
  `<script>s="</svg></math></span><p>sale"</script>`,
  `<style/>sale</style>`,
  `<title/><b>sale</title>`,
]

// And each of these if it's taken for HTML.
const only_in_picture: List<Text> = [
  `<style/>`,
  `<script href="sale"/>`,
  `<iframe/>`,
  `<style><![CDATA[</style><p>sale]]></style>`,
  `<g><style>.sale {}</g>`,
  `<script></sale>sale</script>`,
  `<path/></path>`,
]

type HtmlIndex = Int where 0 <= it < only_in_html.size
type PictureIndex = Int where 0 <= it < only_in_picture.size

table Holder | root: Str | start: Str                              | end: Str            | is_seen: Bool {
  object     | "svg"     | "<foreignObject>"                       | "</foreignObject>"  | true
  title      | "svg"     | "<title>"                               | "</title>"          | false
  math_text  | "math"    | "<mtext>"                               | "</mtext>"          | true
  annotation | "math"    | `<annotation-xml encoding="Text/HTML">` | "</annotation-xml>" | true
}

type Ending = own_end_tag | inline_parent | block_parent | inline_tag | block_tag | p_end | br_end
type LeftOpen = g | a | style | script

type Drawings = List<Drawing> where it.size <= 3
type Drawing = word | quoted | markup(PictureIndex) | group(Drawings) | holding_html(Items)

// The picture is an `svg` or a `math`, whichever has that holder.
type Picture { holder: Holder, drawings: Drawings, left_open: List<LeftOpen>, ending: Ending }

type Items = List<Item> where it.size <= 3
type Item = word | line_break | markup(HtmlIndex) | picture(Picture)

type Page { html: Text = "", seen: Text = "" }

fn Page.add(edit self, html: Str, seen: Str = "") {
  @html.add(html)
  @seen.add(seen)
}

fn Page.add_items(edit self, items: [Item]) {
  for item in items {
    match item {
      :word => @add("ab", "ab")
      :line_break => @add("<br></br>", " ")
      :markup(index) => @add(only_in_html[index])
      :picture(picture) => @add_picture(picture)
    }
  }
}

fn Page.add_picture(edit self, picture: Picture) {
  root = picture.holder.root
  (before, after, gap_before, gap_after): (Text, Text, Text, Text) = match picture.ending {
    :own_end_tag => ("", "</{root}>", "", "")
    :inline_parent => ("<span>", "</span>", "", "")
    :block_parent => ("<div>", "</div>", " ", " ")
    :inline_tag => ("", "<b></b>", "", "")
    :block_tag => ("", "<hr>", "", " ")
    :p_end => ("", "</p>", "", " ")
    :br_end => ("", "</br>", "", " ")
  }

  @add("{before}<{root}>", gap_before)
  @add_drawings(picture.drawings, picture.holder)
  for element in picture.left_open {
    @add("<{element.name}>{if element is :style | :script { "sale" } else { "" }}")
  }

  @add(after, gap_after)
}

fn Page.add_drawings(edit self, drawings: [Drawing], holder: Holder) {
  for drawing in drawings {
    match drawing {
      :word => @add("c&#100;", "cd")
      :quoted => @add("<![CDATA[<p>&lt;]]>", "<p>&lt;")
      :markup(index) => @add(only_in_picture[index])
      :group(inner) => {
        @add("<g>")
        @add_drawings(inner, holder)
        @add("</g>")
      }
      :holding_html(items) => {
        var inner = Page {}
        inner.add_items(items)
        @add("{holder.start}{inner.html}{holder.end}", if holder.is_seen { inner.seen } else { "" })
      }
    }
  }
}

// Whatever is read in the wrong way after the items spoils the last word.
fn expect_seen(items: [Item]) {
  var page = Page {}
  page.add_items(items)
  page.add("{only_in_html.join("")}end", "end")
  expect_body(mail_of("text/html", page.html), page.seen)
}

test "a picture ends where a browser ends it, whatever is in it or left open" (items: List<Item>) {
  expect_seen(items)
}

test "each way to end a picture ends just that one, even inside another" {
  (holder, ending) = (each(Holder.all), each(Ending.all))
  all_markup = List.filled_by(only_in_picture.size, index => Drawing.markup(index))
  for markup in all_markup {
    for element in LeftOpen.all {
      inner =
        Item.picture(Picture { holder, drawings: [markup, :quoted], left_open: [element], ending })
      drawings: Drawings = [:holding_html([inner, :markup(1), :line_break]), markup, :word]
      expect_seen([inner, :picture(Picture { holder, drawings, left_open: [], ending })])
    }
  }
}

test "what holds HTML depends on the kind of picture" {
  (html, text) = each(
    (`<math><title>sale<p>ab`, "ab"),
    (`<svg><mtext><style/>ab`, "ab"),
    (`<math><annotation-xml><style/>ab`, "ab"),
    (`<math><annotation-xml><svg><title><p>sale</p></title></svg>ab`, "ab"),
    (`<svg><g><desc></g><style/>ab`, "ab"),
    (`<svg><svg></svg><style/>ab`, "ab"),
    (`<svg/><style/>sale</style>ab`, "ab"),
    (`<svg></svg><![CDATA[sale]]>ab`, "ab"),
  )
  expect_body(mail_of("text/html", html), text)
}

test "a picture keeps a U+FEFF in its text, for a rule that looks for one" {
  html = each("a<svg>\u{feff}b", "a<svg><![CDATA[]]>\u{feff}b")
  expect passes(mail_of("text/html", html), "body is \"a\u{feff}b\"")
}

// ## Plain text

test "plain text counts as it's written" {
  expect passes(mail_of("text/plain", "a <b> &amp; c"), `body is "a <b> &amp; c"`)
}

// Lines that some mail program takes for more than text.
table Lookalike | line: Str {
  uuencode      | "begin 644 cat.txt\n#0V%T"
  dated         | "begin 2027 for all tenants.\n$1,500.00"
  last_line     | "`"
  end           | "end"
  base64        | "begin-base64 644 cat.txt\nQ2F0\n===="
  yenc          | "=ybegin line=128 size=3 name=cat.txt"
  binhex        | "(This file must be converted with BinHex 4.0)"
  armor         | "-----BEGIN PGP SIGNATURE-----"
  header        | "Content-Disposition: attachment"
  signature     | "-- "
  markup        | "<html><style>a &amp; b"
  prose         | "Your invoice"
  empty         | ""
}

test "no line of plain text goes missing, whatever it looks like" (lines: List<Lookalike>) {
  text = lines.map(it => it.line).join(each("\n", "\r\n"))
  part: Text = each("\n{text}", "Content-Transfer-Encoding: base64\n\n{codec.base64(text)}")
  html: Text = "Content-Type: text/html\n\n<p>rich"
  expect_body(part, text)
  expect_body(multipart_of("mixed", [part, html]), "{text} rich")
  expect_body(
    multipart_of("alternative", [part, html]),
    if text.is_blank() { "rich" } else { text },
  )
}

// ## Flowed text

test "flowed lines are joined" {
  for (parameters, text) in [
    ("format=flowed; delsp=yes", "your invoice"),
    ("format=flowed", "your invo ice"),
    ("delsp=yes", "your invo ice"),
  ] {
    expect passes(mail_of("text/plain; {parameters}", "Your invo \nice\n"), "body is \"{text}\"")
  }
}

table Piece | text: Str {
  word      | "ab"
  space     | " "
  quote     | ">"
  dashes    | "--"
}

type QuoteDepth = Int where 0 <= it <= 2

// A paragraph, and how its sender wraps it.
type Paragraph {
  depth: QuoteDepth,
  lines: List<List<Piece>>,
  stuffs_every_line: Bool,

  // A sender shouldn't leave the last line flowed, but some do where the paragraph has to end.
  ends_flowed: Bool,
  has_signature_after: Bool,
}

// Returns the lines that a sender writes, as in section 4.2 of RFC 3676, and what they stand for.
fn sent_and_meant(paragraphs: [Paragraph], adds_spaces: Bool) -> (List<Text>, Text) {
  var sent = List<Text>(), meant = ""
  for at, paragraph in paragraphs {
    marks = ">".repeat(paragraph.depth)
    must_end = paragraph.has_signature_after or paragraphs.get(at + 1)?.depth != paragraph.depth
    lines = paragraph.lines.map(pieces => pieces.map(piece => piece.text).join("")) + ["end"]
    for number, line in lines {
      // This can only be written unquoted and stuffed, or it would begin a signature.
      is_dashes = line == "--"
      if is_dashes and paragraph.depth > 0 { continue }

      is_flowed = number < lines.size - 1 or (paragraph.ends_flowed and must_end)
      is_stuffed = paragraph.stuffs_every_line or is_dashes or line.get(0) is none | some(' ' | '>')
      stuffing = if is_stuffed { " " } else { "" }
      sent.push("{marks}{stuffing}{line}{if is_flowed { " " } else { "" }}")

      if meant.is_empty() or meant.ends_with("\n") { meant.add("\n{marks}{stuffing}") }
      meant.add(line)
      if not adds_spaces { meant.add(" ") }
    }

    meant.add("\n")
    if paragraph.has_signature_after {
      separator =
        "{marks}{if paragraph.depth > 0 and paragraph.stuffs_every_line { " " } else { "" }}-- "
      sent.push(separator)
      meant.add("{separator}\n")
    }
  }

  (sent, meant)
}

test "flowed text reads as its sender meant it, however it's wrapped and quoted" (
  paragraphs: List<Paragraph>,
) {
  (parameters, adds_spaces) = each(
    ("format=flowed; delsp=yes", true),
    (`DelSp="Yes"; Format=Flowed`, true),
    ("format=flowed; delsp=no", false),
    ("format=flowed", false),
  )
  (lines, meant) = sent_and_meant(paragraphs, adds_spaces)
  expect_body(mail_of("text/plain; {parameters}", lines.join(each("\n", "\r\n"))), meant)
}

test "no other text has its lines joined" (paragraphs: List<Paragraph>) {
  content_type =
    each("text/plain; delsp=yes", "text/plain; format=fixed", "text/html; format=flowed; delsp=yes")
  text = sent_and_meant(paragraphs, adds_spaces: true).0.join("\n")
  expect_body(mail_of(content_type, text), text)
}

test "a flowed line's first space is stuffing" {
  flowed = "text/plain; format=flowed; delsp=yes"
  expect_body(mail_of(flowed, "blue \n blue"), "blueblue")
  expect_body(mail_of(flowed, "blue \n  blue"), "blue blue")
}

test "lines are joined after they're decoded, even in a uuencoded file" {
  flowed = "text/plain; format=flowed; delsp=yes"
  expect_body(
    mail_of("{flowed}\nContent-Transfer-Encoding: quoted-printable", "in=20\nvo=\nice"),
    "invoice",
  )
  expect_body(
    mail_of(flowed, "in \nvoice \nbegin 644 a\n!80  \n \nend\npa \nid"),
    "invoicebegin 644 a !80 end paid",
  )
}

// ## Parts

test "a piece of the body isn't taken for all of it" {
  (start, end) =
    each(("Content-Type: text/plain\n\n", ""), ("Content-Type: text/html\n\n<p>", "</p>"))
  message = multipart_of("mixed", [
    "{start}Your invoice is due.{end}",
    "Content-Type: image/png\n\nPNG",
    "{start}Sent from my phone{end}",
  ])
  expect not passes(message, `body is "sent from my phone"`)
  expect not passes(message, `body starts with "sent from"`)
  expect not passes(message, `body ends with "is due."`)
  expect not passes(message, `body contains "due.Sent"`)
  expect passes(message, `body is "Your invoice is due. Sent from my phone"`)
  expect passes(message, `body contains "due. Sent"`)
}

type Word = red | green | blue
type Contents = List<Content> where 1 <= it.size <= 3

type Content =
  | plain(Word)
  | html(Word)
  | blank
  | picture
  | mixed(Contents)
  | shown_inline(Contents)
  | attached(Content)

fn Content.written(self) -> Text {
  match self {
    :plain(word) => "\n{word.name}"
    :html(word) => "Content-Type: text/html\n\n{word.name}"
    :blank => "\n "
    :picture => "Content-Type: image/png\n\nPNG"
    :mixed(inner) => multipart_of("mixed", inner.map(it => it.written()))
    :shown_inline(inner) => "Content-Disposition: inline\n{Content.mixed(inner).written()}"
    :attached(inner) => "Content-Disposition: attachment\n{inner.written()}"
  }
}

fn Content.words(self) -> List<Text> {
  match self {
    :plain(word) | :html(word) => [word.name]
    :blank | :picture | :attached(_) => []
    :mixed(inner) | :shown_inline(inner) => inner.flat_map(it => it.words())
  }
}

test "every comparison applies to all of a message's own text, in order" (contents: Contents) {
  mail = Content.mixed(contents)
  (message, whole) = (mail.written(), mail.words().join(" "))
  expect_body(message, whole)
  for first in Word.all {
    for wanted in Word.all.map(second => "{first.name} {second.name}") + [first.name] {
      expect passes(message, "body is \"{wanted}\"") == (whole == wanted)
      expect passes(message, "body contains \"{wanted}\"") == whole.contains(wanted)
      expect passes(message, "body starts with \"{wanted}\"") == whole.starts_with(wanted)
      expect passes(message, "body ends with \"{wanted}\"") == whole.ends_with(wanted)
    }
  }
}

fn saved_page(kind: Str, disposition: Str) -> Text {
  """
    Content-Type: multipart/{kind}; boundary=b
    {disposition}
    --b
    Content-Type: text/html

    <p>Summer sale</p>
    --b--
    """
}

const invoice: Text = "Content-Type: text/plain\n\nYour invoice is due."
const as_attachment = "Content-Disposition: attachment; filename=\"page.mht\"\n"

test "a saved web page that's attached isn't part of the body" {
  page = saved_page(each("related", "mixed"), as_attachment)
  message = multipart_of("mixed", each([invoice, page], [page, invoice]))
  expect not passes(message, `body contains "sale"`)
  expect_body(message, "Your invoice is due.")
  expect_body(multipart_of("mixed", [page]), "")
}

test "a multipart counts if it's inline or isn't marked, or if it's the whole message" {
  disposition = each(as_attachment.replace("attachment", "inline"), "")
  mail = multipart_of("mixed", [invoice, saved_page("related", disposition)])
  expect_body(mail, "Your invoice is due. Summer sale")
  expect_body(saved_page("related", as_attachment), "Summer sale")
}

test "what's inside an attachment makes no difference, wherever it is" (
  inside: Contents,
  other: Content,
) {
  (outer, inner) = (each("mixed", "related", "alternative"), each("related", "alternative"))
  damaged: Text = "Content-Transfer-Encoding: base64\n\n****"
  page = multipart_of(inner, inside.map(it => it.written()) + [damaged])
  is_first = each(true, false)
  [with_page, with_file] = [page, "Content-Type: application/pdf\n\nPDF"].map(file => {
    parts: List<Text> = [as_attachment + file, other.written()]
    Message.read(multipart_of(outer, if is_first { parts } else { parts.reversed() }))
  }) else panic("there are two")

  expect with_page.values(:body).texts == with_file.values(:body).texts
  expect with_page.flaws == with_file.flaws
}

test "a multipart is an attachment however a single part would be marked as one" {
  (value, is_attached) = each(
    ("ATTACHMENT", true),
    ("\n attachment ; size=1", true),
    ("(saved) attachment", true),
    (`"attachment"`, true),
    ("attachment filename=a", true),
    ("inline; filename=attachment", false),
    ("attachments", false),
    ("", false),
  )
  content = each(Content.plain(:red), :mixed([:plain(:red)]))
  mail = multipart_of("mixed", ["Content-Disposition: {value}\n{content.written()}"])
  expect_body(mail, if is_attached { "" } else { "red" })
}
