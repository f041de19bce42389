# Reviews

## 2027-01-07, of commit 0348695
I found three bugs, all in what `body` sees. Each takes an unusual message, and gives a wrong answer with no warning. I found none in saving, dropping, activating or keeping users apart.

### What I tried
All of it ran on the built server.
- **Storage:** 85,000 random uploads, deletions and expectations by three users at once, against a model of my own, with 31,000 drops and 60 kills. Also twelve connections of one user uploading at the quota, a disk that refuses writes, a second server on the same folder, and damaged store files.
- **The protocol:** strangers, odd `TOKENS`, pipelined and cut-off requests, odd scripts, and the edges of the limits on lines, samples and nesting.
- **Mail:** 3,000 generated messages, and about 300 odd ones written by hand (addresses, charsets, parts, HTML and flowed text).
- **Time:** about 60 hostile shapes of message took at most 0.5 s for 1 MB. A `CHANGES` of 40 s held up no other user, even with six at once, or on one core.

### Bugs
**1. Ordinary text that resembles a uuencoded file is left out of `body`.** The script is `if body contains "invoice" { keep } else { discard }`, and the sample is:

    Subject: Rent

    The new rates will
    begin 2027 for all tenants.
    $1,500.00
    Your invoice is due by the month's
    end

- Right: `"INBOX"`. README.md says that plain text counts as it's written, and this message has no attachment.
- Seen: `discarded`, with no warning. Everything from `begin` to `end` is missing from `body`. Without the last line, "invoice" is found, but `body contains "tenants"` still fails.
- The same happens with `#2027` or `"OK"` in place of the amount, but not with `$500`. The two lines `begin 0700 at the depot` and `end` go missing too.

**2. The plain version loses to the HTML one, if that has a plain part beside it.** The script is `if body contains "bank.example" { keep } else { discard }`, and the sample is:

    Content-Type: multipart/alternative; boundary=a

    --a
    Content-Type: text/plain

    Pay at https://bank.example/invoice
    --a
    Content-Type: multipart/mixed; boundary=b

    --b
    Content-Type: text/html

    <a href="https://bank.example/invoice">Pay</a>
    --b
    Content-Type: text/plain

    Sent from my phone
    --b--
    --a--

- Right: `"INBOX"`. README.md says that plain text wins over an HTML version unless it's blank.
- Seen: `discarded`, with no warning. `body` has just "Pay" and "Sent from my phone". Without that footer's part, the outcome is right.

**3. After an `svg` that's closed only by its parent, a script or style can hide the text, or count as text.** The script is as in bug 1, and the sample is:

    Content-Type: text/html

    <div><svg><path d="M0 0"/></div><script>if(a<b){}</script><p>Your invoice</p>

- Right: `"INBOX"`. NOTES.md says that broken HTML is split as a browser would split it. By the HTML standard, `</div>` ends the `svg`, so the script ends at `</script>` and "Your invoice" is shown. I had no browser to compare with.
- Seen: `discarded`, with no warning, and the trial says that the message has no body. With `</svg>` before `</div>`, the outcome is right.
- The other way round, `body contains "sale"` passes on `<div><svg></div><script>s="</svg>sale"</script>`, against rule 9.

### For the owner to decide
These are as README.md or NOTES.md describes, or are left open there, but each could hurt a user.
- **A `PIN` stops recent mail from making room.** This is the open question in NOTES.md. With 200 recent samples, `PIN` and then an upload gives `ERR samples_full`. After an `UNEXPECT` of just the newest, each upload drops the one before it, and the 199 oldest stay.
- **A `<title/>` or a `<script src=x />` hides all that follows,** with no warning. A browser does the same, but XHTML mail may be written that way. `<title/><p>Your invoice</p>` has no body.
- **Some text that no reader sees counts toward `body`:** what's in a `template`, or in an `svg`'s `desc` or `metadata`. So a rule that discards "sale" discards `<template>sale</template>Your invoice`.
- **A soft hyphen or a zero-width character splits a word,** so `body is "hi"` fails on `h&shy;i`.
- **Ignoring case doesn't allow for Turkish.** `subject contains "indirim"` fails on `İNDİRİM`, and `subject is "kapalı"` fails on `KAPALI`.
- **Some malformed headers are misread with no warning.** `To: Ann <a@x.example> Bob <b@y.example>` has only Bob's address, and `To: Ann <3 <a@x.example>` has `3 <a@x.example`. A subject in an unknown charset is compared undecoded. A header in the body's charset is garbled if it's past the 28 that NOTES.md allows for.
- **Some invisible characters are still allowed in a folder's name,** such as U+200E, U+2060 and U+00AD. `file "INBOX"` with U+200E at the name's end takes mail out of the inbox, and its change reads as `"INBOX" -> "INBOX"`.
- **A store file that's cut short is taken for a crash.** With `state.1` cut to half, the server started without the later, confirmed uploads, and logged only that it removed 98 bytes. That's the store's way. It refused to start on an empty file or a changed byte.

## 2027-01-07, second review, of commit 56432d2
I found three more bugs, all in reading a message. Each takes an unusual message, and can get it discarded with no warning. I found no panic, no slow input and nothing wrong in saving or dropping. The code hasn't changed since the first review, so its bugs are still open.

### What I tried
All of it ran on the built server, and aimed at what the first review doesn't list.
- **Mail, against Python's `email` package:** its 48 test messages, and 1,300 headers that it encoded in 13 charsets. Also about 200 messages written by hand: kinds of multipart, attachments, charsets, addresses and HTML.
- **Panics:** 267,000 scrambled messages, with `CHANGES` compared with `TRIAL`, and 31,000 scrambled scripts and `EXPECT` lines.
- **Storage:** 10,000 uploads of up to 1 MiB by three users at the quota of bytes, with 50 kills or shutdowns and 22 rewrites of the store's log. Also a data folder that's a link, or is removed or replaced while in use, and a `PIN` of 35 MB of folder names.
- **Time and memory:** long runs of accents, deep nesting, and 1,000 searches for the slowest string, of which the worst took 3 ms for 1 MB. Eight users' slow `TRIAL`s or `CHANGES` at once delayed a ninth by under a second. Sixteen large `CHANGES` at once fit in 1 GiB.
- **Connections:** one that's half closed with requests waiting, an upload that trickles in, and 300 strangers who never finish a line.

### Bugs
**4. The text of an attachment counts toward `body`, if the attachment is a multipart.** A saved web page is one. The script is `if body contains "sale" { discard }`, and the sample is:

    Content-Type: multipart/mixed; boundary=a

    --a
    Content-Type: text/plain

    Your invoice is due.
    --a
    Content-Type: multipart/related; boundary=b
    Content-Disposition: attachment; filename="page.mht"

    --b
    Content-Type: text/html

    <p>Summer sale</p>
    --b--
    --a--

- Right: `"INBOX"`. README.md says that `body` is the text without attachments, and by RFC 2183, section 2.9, a multipart's disposition applies to all of it.
- Seen: `discarded`, with no warning. The same happens with an attached multipart/mixed. With the page attached as one text/html part, the outcome is right.

**5. A header in the body's charset is garbled if an attachment comes before the text.** The script is `if subject is "счет" { keep } else { discard }`, and the sample is this, sent in KOI8-R:

    Subject: счет
    Content-Type: multipart/mixed; boundary=a

    --a
    Content-Type: text/csv; charset=iso-8859-1
    Content-Disposition: attachment; filename=a.csv

    1,2
    --a
    Content-Type: text/plain; charset=koi8-r

    Привет
    --a--

- Right: `"INBOX"`. NOTES.md says that a subject may be written in the body's charset, and the body's is KOI8-R.
- Seen: `discarded`, with no warning, and the trial says that the subject is "ÓÞÅÔ". With the two parts swapped, the outcome is right. An attachment with `charset=us-ascii` does the same harm.

**6. A valid subject in UTF-16 or UTF-7 is misread where two encoded words meet.** The script is `if subject contains "invoice" { keep } else { discard }`, and the sample is:

    Subject: =?utf-16?B?//5ZAG8AdQByACAAaQBuAHYA?=
     =?utf-16?B?//5vAGkAYwBlAA==?=

- Right: `"INBOX"`. By RFC 2047, section 5, each encoded word stands alone. These are "Your inv" and "oice", each after its own byte order mark, which is how Python writes any long subject in UTF-16.
- Seen: `discarded`, with no warning. The subject has a U+FEFF in the middle of "invoice".
- Likewise, `Subject: =?utf-7?Q?caf+AOk?= =?utf-7?Q?s?=` is "cafés", but is read as "café" and U+FFFD.

**One more input for bug 3.** The HTML `<svg><style>a{}<p>Your invoice</p>` has no body. By the HTML standard, `<p>` ends the `svg`, and NOTES.md says that a `style` ends with it. I had no browser either.

### For the owner to decide
- **Each piece of a body is compared by itself,** which neither README.md nor NOTES.md says. On a message with "Your invoice is due.", a picture and then "Sent from my phone", `if body is "sent from my phone" { discard }` discards it. `starts with` and `ends with` are tried on each piece too.
- **Only `TRIAL` shows a warning.** With `From: Ann <a@x.example`, whose trial warns that the sender can't be read, `CHANGES` has just `"INBOX" -> discarded`.
- **Some text that a reader may be shown is left out of `body`,** with no warning:
  - A message/rfc822 part marked `inline`, even if it's all that the message has.
  - The HTML in a multipart/related whose first part is blank plain text.
  - Both versions in a multipart/alternative that ends with a `text/plain; name=terms.txt` part. That file becomes the body.
- **ISO-2022-JP text that names no charset is compared undecoded,** with no warning, in a plain body or a header.
- **A rule with a display name is saved, but doesn't match.** `from is "Ann <a@x.example>"` fails on `From: Ann <a@x.example>`. README.md says so, but other strings that can't match are refused.
- **An upload has to arrive within 10 minutes,** which neither README.md nor NOTES.md says. I sent a script at a line every 20 seconds, as someone typing into `nc` might. At 10 minutes the connection closed with no `ERR`, and nothing was saved.
- **A deleted sample stays readable in the data folder.** Its text was still in `state.1` after `DELSAMPLE` and a clean stop. The store's manual says that it's erased within a day, and README.md says nothing.
- **Swapping the data folder under a running server can lose a confirmed upload.** I renamed the folder and put a copy in its place. The next upload got `OK`, but was missing after a restart on the copy. Three seconds later, uploads were being refused. That's the store's way.
