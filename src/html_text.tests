import ./mail { expect_body, mail_of, passes }

// ## HTML

test "an HTML part counts as its text" {
  html = `<style>.unsubscribe{color:gray}</style>`
    + `<p>Your <b>state</b>ment is&nbsp;ready. AT&amp;T paid &euro;5.</p>`
    + `<a href="https://bank.example/?c=sale">Open</a>`
  statement = mail_of("text/html", html)
  expect passes(statement, `body is "your statement is ready. AT&T paid €5. open"`)
  expect not passes(statement, each(`body contains "sale"`, `body contains "unsubscribe"`))
}

test "text that only styling hides still counts, and a reference is decoded once" {
  html = `<title>Bill</title><div style="display:none">preview</div>`
    + `<table><tr><td>total</td><td>due</td></tr></table>pay<br>now<!-- secret --> &amp;lt;`
  bill = mail_of("text/html", html)
  expect passes(bill, `body is "preview total due pay now &lt;"`)
}

test "an HTML part with no text is blank" {
  mail = mail_of("text/html", `<p><img src="a.png" alt="sale">&nbsp;</p>`)
  expect not passes(mail, "body exists") and not passes(mail, `body contains "sale"`)
}

// Every piece of markup below has the word "sale" in it, and no text does.

table Snippet   | written: Str       | seen: Str {
  letters       | "ab"               | "ab"
  space         | "\r\n"             | " "
  no_break      | "&nbsp;"           | " "
  named         | "&euro;"           | "€"
  numbered      | "&#233;&#xE9;"     | "éé"
  escaped_twice | "&amp;lt;"         | "&lt;"
  escaped_tag   | "&lt;i&gt;"        | "<i>"
  bare_signs    | "1 < 2 & 3 > 2"    | "1 < 2 & 3 > 2"
  line_break    | "<BR class=sale>"  | " "
  rule          | "<hr id='sale' />" | " "
}

const only_markup: List<Text> = [
  `<img alt="sale" src="sale.png">`,
  `<input title='>sale'>`,
  `<!-- <p>sale</p> -->`,
  `<!--[if mso]>sale<![endif]-->`,
  `<!DOCTYPE sale>`,
  `<?xml sale?>`,
  `</sale>`,
  `<title>sale <b>sale</b></title>`,
  `<STYLE>p > .sale {}</STYLE >`,
  `<style/>sale</style>`,
  `<script>if (a < b) write("</p>sale")</script>`,
  `<svg><style><![CDATA[.sale {}]]></style><script href="sale"/></svg>`,
  `<svg><title>sale<p>sale</p><title>sale</title><svg></svg>sale</title></svg>`,
  `<svg><style>.sale {}</svg>`,
]

table Element | separates_words: Bool {
  a           | false
  b           | false
  span        | false
  font        | false
  sale        | false
  p           | true
  h1          | true
  h6          | true
  div         | true
  li          | true
  td          | true
  th          | true
}

type MarkupIndex = Int where 0 <= it < only_markup.size

type Node = text(Snippet) | markup(MarkupIndex) | element(Element, is_closed: Bool, List<Node>)

fn written(nodes: [Node]) -> Text {
  nodes
    .map(node => match node {
      :text(snippet) => "{snippet.written}"
      :markup(index) => only_markup[index]
      :element(element, is_closed, inner) => {
        end: Text = if is_closed { "</{element.name}>" } else { "" }
        "<{element.name} href=\"/?a>sale\" class=sale>{written(inner)}{end}"
      }
    })
    .join("")
}

fn seen(nodes: [Node]) -> Text {
  nodes
    .map(node => match node {
      :text(snippet) => "{snippet.seen}"
      :markup(_) => ""
      :element(element, is_closed, inner) => {
        gap = if element.separates_words { " " } else { "" }
        "{gap}{seen(inner)}{if is_closed { gap } else { "" }}"
      }
    })
    .join("")
}

test "the body of any HTML is just what a reader sees" (nodes: List<Node>) {
  expect_body(mail_of("text/html", written(nodes)), seen(nodes))
}

test "each kind of markup adds nothing to a word, and each kind of element does as it should" {
  letters = Node.text(:letters)
  node = each(
    Node.text(each(Snippet.all)),
    :markup(each(0..only_markup.size)),
    :element(each(Element.all), true, [letters]),
  )
  expect_body(mail_of("text/html", written([letters, node, letters])), "ab{seen([node])}ab")
}

test "what's offered in place of a frame is HTML too" (nodes: List<Node>) {
  name = each("iframe", "noframes", "noembed")
  html = "before<{name} src=sale>{written(nodes)}</{name}>after"
  expect_body(mail_of("text/html", html), "before {seen(nodes)} after")
}

test "what looks like a tag in a textarea or an xmp is text" {
  html = each("<textarea><b>a</b></textarea>", "<xmp><b>a</b></xmp>")
  expect passes(mail_of("text/html; charset=utf-8", html), `body is "<b>a</b>"`)
}

test "what's offered in place of a frame is left out if it's inside another such offer" {
  html = "<iframe>a<noframes>b</noframes> c</iframe>"
  expect passes(mail_of("text/html; charset=utf-8", html), `body is "a c"`)
}

test "HTML that's cut off anywhere keeps its text so far, and shows no markup" (
  before: List<Node>,
  last: Node,
) {
  (start, rest) = (written(before), written([last]))
  text = "ab{seen(before)}".words().list().join(" ")
  for size in 0..min(rest.size, 200) {
    message = mail_of("text/html", "ab{start}{rest[..size]}")
    expect passes(message, "body starts with \"{text}\"")
      and not passes(message, `body contains "sale"`)
  }
}

// ## Pictures
// As in html_reader.stet, a picture is an `svg` or a `math`, and never an image.

test "a picture that's left open neither hides the text nor shows a script" {
  (html, text) = each(
    (
      `<div><svg><path d="M0 0"/></div><script>if(a<b){}</script><p>Your invoice</p>`,
      "Your invoice",
    ),
    (`<svg><style>a{}<p>Your invoice</p>`, "Your invoice"),
    (`<svg><g><title/></g><style>a{}</style></svg><p>Your invoice</p>`, "Your invoice"),
    (`<div><svg></div><script>s="</svg>sale"</script>`, ""),
  )
  expect_body(mail_of("text/html; charset=utf-8", html), text)
}

// Each of these is misread if it's taken for part of a picture.
const only_in_html: List<Text> = [
  `<script>if(a<b){}</script>`,
  `<script>s="</svg></math></span><p>sale"</script>`,
  `<style/>sale</style>`,
  `<title/><b>sale</title>`,
]

// And each of these if it's taken for HTML.
const only_in_picture: List<Text> = [
  `<style/>`,
  `<script href="sale"/>`,
  `<iframe/>`,
  `<style><![CDATA[</style><p>sale]]></style>`,
  `<g><style>.sale {}</g>`,
  `<script></sale>sale</script>`,
  `<path/></path>`,
]

type HtmlIndex = Int where 0 <= it < only_in_html.size
type PictureIndex = Int where 0 <= it < only_in_picture.size

table Holder | root: Str | start: Str                              | end: Str            | is_seen: Bool {
  object     | "svg"     | "<foreignObject>"                       | "</foreignObject>"  | true
  title      | "svg"     | "<title>"                               | "</title>"          | false
  math_text  | "math"    | "<mtext>"                               | "</mtext>"          | true
  annotation | "math"    | `<annotation-xml encoding="Text/HTML">` | "</annotation-xml>" | true
}

type Ending = own_end_tag | inline_parent | block_parent | inline_tag | block_tag | p_end | br_end
type LeftOpen = g | a | style | script

type Drawings = List<Drawing> where it.size <= 3
type Drawing = word | quoted | markup(PictureIndex) | group(Drawings) | holding_html(Items)

// The picture is an `svg` or a `math`, whichever has that holder.
type Picture { holder: Holder, drawings: Drawings, left_open: List<LeftOpen>, ending: Ending }

type Items = List<Item> where it.size <= 3
type Item = word | line_break | markup(HtmlIndex) | picture(Picture)

type Page { html: Text = "", seen: Text = "" }

fn Page.add(edit self, html: Str, seen: Str = "") {
  @html.add(html)
  @seen.add(seen)
}

fn Page.add_items(edit self, items: [Item]) {
  for item in items {
    match item {
      :word => @add("ab", "ab")
      :line_break => @add("<br></br>", " ")
      :markup(index) => @add(only_in_html[index])
      :picture(picture) => @add_picture(picture)
    }
  }
}

fn Page.add_picture(edit self, picture: Picture) {
  root = picture.holder.root
  (before, after, gap_before, gap_after): (Text, Text, Text, Text) = match picture.ending {
    :own_end_tag => ("", "</{root}>", "", "")
    :inline_parent => ("<span>", "</span>", "", "")
    :block_parent => ("<div>", "</div>", " ", " ")
    :inline_tag => ("", "<b></b>", "", "")
    :block_tag => ("", "<hr>", "", " ")
    :p_end => ("", "</p>", "", " ")
    :br_end => ("", "</br>", "", " ")
  }

  @add("{before}<{root}>", gap_before)
  @add_drawings(picture.drawings, picture.holder)
  for element in picture.left_open {
    @add("<{element.name}>{if element is :style | :script { "sale" } else { "" }}")
  }

  @add(after, gap_after)
}

fn Page.add_drawings(edit self, drawings: [Drawing], holder: Holder) {
  for drawing in drawings {
    match drawing {
      :word => @add("c&#100;", "cd")
      :quoted => @add("<![CDATA[<p>&lt;]]>", "<p>&lt;")
      :markup(index) => @add(only_in_picture[index])
      :group(inner) => {
        @add("<g>")
        @add_drawings(inner, holder)
        @add("</g>")
      }
      :holding_html(items) => {
        var inner = Page {}
        inner.add_items(items)
        @add("{holder.start}{inner.html}{holder.end}", if holder.is_seen { inner.seen } else { "" })
      }
    }
  }
}

// Whatever is read in the wrong way after the items spoils the last word.
fn expect_seen(items: [Item]) {
  var page = Page {}
  page.add_items(items)
  page.add("{only_in_html.join("")}end", "end")
  expect_body(mail_of("text/html", page.html), page.seen)
}

test "a picture ends where a browser ends it, whatever is in it or left open" (items: List<Item>) {
  expect_seen(items)
}

test "each way to end a picture ends just that one, even inside another" {
  (holder, ending) = (each(Holder.all), each(Ending.all))
  all_markup = List.filled_by(only_in_picture.size, index => Drawing.markup(index))
  for markup in all_markup {
    for element in LeftOpen.all {
      inner =
        Item.picture(Picture { holder, drawings: [markup, :quoted], left_open: [element], ending })
      drawings: Drawings = [:holding_html([inner, :markup(1), :line_break]), markup, :word]
      expect_seen([inner, :picture(Picture { holder, drawings, left_open: [], ending })])
    }
  }
}

test "what holds HTML depends on the kind of picture" {
  (html, text) = each(
    (`<math><title>sale<p>ab`, "ab"),
    (`<svg><mtext><style/>ab`, "ab"),
    (`<math><annotation-xml><style/>ab`, "ab"),
    (`<math><annotation-xml><svg><title><p>sale</p></title></svg>ab`, "ab"),
    (`<svg><g><desc></g><style/>ab`, "ab"),
    (`<svg><svg></svg><style/>ab`, "ab"),
    (`<svg/><style/>sale</style>ab`, "ab"),
    (`<svg></svg><![CDATA[sale]]>ab`, "ab"),
  )
  expect_body(mail_of("text/html", html), text)
}

test "a picture keeps a U+FEFF in its text, for a rule that looks for one" {
  html = each("a<svg>\u{feff}b", "a<svg><![CDATA[]]>\u{feff}b")
  expect passes(mail_of("text/html", html), "body is \"a\u{feff}b\"")
}
