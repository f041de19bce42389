import ./message { Message }
import ./script { Comparison }

fn mail_of(content_type: Str, body: Str) -> Message {
  Message.read("Content-Type: {content_type}\n\n{body}")
}

fn Message.body_passes(self, comparison: Comparison, text: Str) -> Bool {
  @passes(:compare(:body, comparison, text))
}

// ## HTML

test "an HTML part counts as its text" {
  html = `<style>.unsubscribe{color:gray}</style>`
    + `<p>Your <b>state</b>ment is&nbsp;ready. AT&amp;T paid &euro;5.</p>`
    + `<a href="https://bank.example/?c=sale">Open</a>`
  statement = mail_of("text/html", html)
  expect statement.body_passes(:equals, "your statement is ready. AT&T paid €5. open")
  expect not statement.body_passes(:contains, each("sale", "unsubscribe"))
}

test "text that only styling hides still counts, and a reference is decoded once" {
  html = `<title>Bill</title><div style="display:none">preview</div>`
    + `<table><tr><td>total</td><td>due</td></tr></table>pay<br>now<!-- secret --> &amp;lt;`
  bill = mail_of("text/html", html)
  expect bill.body_passes(:equals, "preview total due pay now &lt;")
}

test "an HTML part with no text is blank" {
  picture = mail_of("text/html", `<p><img src="a.png" alt="sale">&nbsp;</p>`)
  expect not picture.passes(:exists(:body)) and not picture.body_passes(:contains, "sale")
}

test "plain text counts as it's written" {
  expect mail_of("text/plain", "a <b> &amp; c").body_passes(:equals, "a <b> &amp; c")
}
