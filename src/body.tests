import ./message { Message }
import ./script { Comparison }

fn mail_of(content_type: Str, body: Str) -> Message {
  Message.read("Content-Type: {content_type}\n\n{body}")
}

fn Message.body_passes(self, comparison: Comparison, text: Str) -> Bool {
  @passes(:compare(:body, comparison, text))
}

// ## HTML

test "an HTML part counts as its text" {
  html = `<style>.unsubscribe{color:gray}</style>`
    + `<p>Your <b>state</b>ment is&nbsp;ready. AT&amp;T paid &euro;5.</p>`
    + `<a href="https://bank.example/?c=sale">Open</a>`
  statement = mail_of("text/html", html)
  expect statement.body_passes(:equals, "your statement is ready. AT&T paid €5. open")
  expect not statement.body_passes(:contains, each("sale", "unsubscribe"))
}

test "text that only styling hides still counts, and a reference is decoded once" {
  html = `<title>Bill</title><div style="display:none">preview</div>`
    + `<table><tr><td>total</td><td>due</td></tr></table>pay<br>now<!-- secret --> &amp;lt;`
  bill = mail_of("text/html", html)
  expect bill.body_passes(:equals, "preview total due pay now &lt;")
}

test "an HTML part with no text is blank" {
  picture = mail_of("text/html", `<p><img src="a.png" alt="sale">&nbsp;</p>`)
  expect not picture.passes(:exists(:body)) and not picture.body_passes(:contains, "sale")
}

test "plain text counts as it's written" {
  expect mail_of("text/plain", "a <b> &amp; c").body_passes(:equals, "a <b> &amp; c")
}

// Every piece of markup below has the word "sale" in it, and no text does.

table Snippet   | written: Str       | seen: Str {
  letters       | "ab"               | "ab"
  space         | "\r\n"             | " "
  no_break      | "&nbsp;"           | " "
  named         | "&euro;"           | "€"
  numbered      | "&#233;&#xE9;"     | "éé"
  escaped_twice | "&amp;lt;"         | "&lt;"
  escaped_tag   | "&lt;i&gt;"        | "<i>"
  bare_signs    | "1 < 2 & 3 > 2"    | "1 < 2 & 3 > 2"
  line_break    | "<BR class=sale>"  | " "
  rule          | "<hr id='sale' />" | " "
}

const only_markup: List<Text> = [
  `<img alt="sale" src="sale.png">`,
  `<input title='>sale'>`,
  `<!-- <p>sale</p> -->`,
  `<!--[if mso]>sale<![endif]-->`,
  `<!DOCTYPE sale>`,
  `<?xml sale?>`,
  `</sale>`,
  `<title>sale <b>sale</b></title>`,
  `<STYLE>p > .sale {}</STYLE >`,
  `<style/>sale</style>`,
  `<script>if (a < b) write("</p>sale")</script>`,
  `<svg><style><![CDATA[.sale {}]]></style><script href="sale"/></svg>`,
  `<svg><title>sale<p>sale</p><title>sale</title><svg></svg>sale</title></svg>`,
  `<svg><style>.sale {}</svg>`,
]

table Element | separates_words: Bool {
  a           | false
  b           | false
  span        | false
  font        | false
  sale        | false
  p           | true
  h1          | true
  h6          | true
  div         | true
  li          | true
  td          | true
  th          | true
}

type MarkupIndex = Int where 0 <= it < only_markup.size

type Node = text(Snippet) | markup(MarkupIndex) | element(Element, is_closed: Bool, List<Node>)

fn written(nodes: [Node]) -> Text {
  nodes
    .map(node => match node {
      :text(snippet) => "{snippet.written}"
      :markup(index) => only_markup[index]
      :element(element, is_closed, inner) => {
        end: Text = if is_closed { "</{element.name}>" } else { "" }
        "<{element.name} href=\"/?a>sale\" class=sale>{written(inner)}{end}"
      }
    })
    .join("")
}

fn seen(nodes: [Node]) -> Text {
  nodes
    .map(node => match node {
      :text(snippet) => "{snippet.seen}"
      :markup(_) => ""
      :element(element, is_closed, inner) => {
        gap = if element.separates_words { " " } else { "" }
        "{gap}{seen(inner)}{if is_closed { gap } else { "" }}"
      }
    })
    .join("")
}

fn expect_body(message: Message, text: Str) {
  words = text.words().list()
  expect message.passes(:exists(:body)) == not words.is_empty()
  expect message.body_passes(:equals, words.join(" ")) == not words.is_empty()
}

test "the body of any HTML is just what a reader sees" (nodes: List<Node>) {
  expect_body(mail_of("text/html", written(nodes)), seen(nodes))
}

test "each kind of markup adds nothing to a word, and each kind of element does as it should" {
  letters = Node.text(:letters)
  node = each(
    Node.text(each(Snippet.all)),
    :markup(each(0..only_markup.size)),
    :element(each(Element.all), true, [letters]),
  )
  expect_body(mail_of("text/html", written([letters, node, letters])), "ab{seen([node])}ab")
}

test "what's offered in place of a frame is HTML too" (nodes: List<Node>) {
  name = each("iframe", "noframes", "noembed")
  html = "before<{name} src=sale>{written(nodes)}</{name}>after"
  expect_body(mail_of("text/html", html), "before {seen(nodes)} after")
}

test "HTML that's cut off anywhere keeps its text so far, and shows no markup" (
  before: List<Node>,
  last: Node,
) {
  (start, rest) = (written(before), written([last]))
  text = "ab{seen(before)}".words().list().join(" ")
  for size in 0..min(rest.size, 200) {
    message = mail_of("text/html", "ab{start}{rest[..size]}")
    expect message.body_passes(:starts_with, text) and not message.body_passes(:contains, "sale")
  }
}

// ## Flowed text

test "flowed lines are joined" {
  for (parameters, text) in [
    ("format=flowed; delsp=yes", "your invoice"),
    ("format=flowed", "your invo ice"),
    ("delsp=yes", "your invo ice"),
  ] {
    expect mail_of("text/plain; {parameters}", "Your invo \nice\n").body_passes(:equals, text)
  }
}
