# Reviews

## 2027-01-07, of commit 0348695
I found three bugs, all in what `body` sees. Each takes an unusual message, and gives a wrong answer with no warning. I found none in saving, dropping, activating or keeping users apart.

### What I tried
All of it ran on the built server.
- **Storage:** 85,000 random uploads, deletions and expectations by three users at once, against a model of my own, with 31,000 drops and 60 kills. Also twelve connections of one user uploading at the quota, a disk that refuses writes, a second server on the same folder, and damaged store files.
- **The protocol:** strangers, odd `TOKENS`, pipelined and cut-off requests, odd scripts, and the edges of the limits on lines, samples and nesting.
- **Mail:** 3,000 generated messages, and about 300 odd ones written by hand (addresses, charsets, parts, HTML and flowed text).
- **Time:** about 60 hostile shapes of message took at most 0.5 s for 1 MB. A `CHANGES` of 40 s held up no other user, even with six at once, or on one core.

### Bugs
**1. Ordinary text that resembles a uuencoded file is left out of `body`.** The script is `if body contains "invoice" { keep } else { discard }`, and the sample is:

    Subject: Rent

    The new rates will
    begin 2027 for all tenants.
    $1,500.00
    Your invoice is due by the month's
    end

- Right: `"INBOX"`. README.md says that plain text counts as it's written, and this message has no attachment.
- Seen: `discarded`, with no warning. Everything from `begin` to `end` is missing from `body`. Without the last line, "invoice" is found, but `body contains "tenants"` still fails.
- The same happens with `#2027` or `"OK"` in place of the amount, but not with `$500`. The two lines `begin 0700 at the depot` and `end` go missing too.

**2. The plain version loses to the HTML one, if that has a plain part beside it.** The script is `if body contains "bank.example" { keep } else { discard }`, and the sample is:

    Content-Type: multipart/alternative; boundary=a

    --a
    Content-Type: text/plain

    Pay at https://bank.example/invoice
    --a
    Content-Type: multipart/mixed; boundary=b

    --b
    Content-Type: text/html

    <a href="https://bank.example/invoice">Pay</a>
    --b
    Content-Type: text/plain

    Sent from my phone
    --b--
    --a--

- Right: `"INBOX"`. README.md says that plain text wins over an HTML version unless it's blank.
- Seen: `discarded`, with no warning. `body` has just "Pay" and "Sent from my phone". Without that footer's part, the outcome is right.

**3. After an `svg` that's closed only by its parent, a script or style can hide the text, or count as text.** The script is as in bug 1, and the sample is:

    Content-Type: text/html

    <div><svg><path d="M0 0"/></div><script>if(a<b){}</script><p>Your invoice</p>

- Right: `"INBOX"`. NOTES.md says that broken HTML is split as a browser would split it. By the HTML standard, `</div>` ends the `svg`, so the script ends at `</script>` and "Your invoice" is shown. I had no browser to compare with.
- Seen: `discarded`, with no warning, and the trial says that the message has no body. With `</svg>` before `</div>`, the outcome is right.
- The other way round, `body contains "sale"` passes on `<div><svg></div><script>s="</svg>sale"</script>`, against rule 9.

### For the owner to decide
These are as README.md or NOTES.md describes, or are left open there, but each could hurt a user.
- **A `PIN` stops recent mail from making room.** This is the open question in NOTES.md. With 200 recent samples, `PIN` and then an upload gives `ERR samples_full`. After an `UNEXPECT` of just the newest, each upload drops the one before it, and the 199 oldest stay.
- **A `<title/>` or a `<script src=x />` hides all that follows,** with no warning. A browser does the same, but XHTML mail may be written that way. `<title/><p>Your invoice</p>` has no body.
- **Some text that no reader sees counts toward `body`:** what's in a `template`, or in an `svg`'s `desc` or `metadata`. So a rule that discards "sale" discards `<template>sale</template>Your invoice`.
- **A soft hyphen or a zero-width character splits a word,** so `body is "hi"` fails on `h&shy;i`.
- **Ignoring case doesn't allow for Turkish.** `subject contains "indirim"` fails on `İNDİRİM`, and `subject is "kapalı"` fails on `KAPALI`.
- **Some malformed headers are misread with no warning.** `To: Ann <a@x.example> Bob <b@y.example>` has only Bob's address, and `To: Ann <3 <a@x.example>` has `3 <a@x.example`. A subject in an unknown charset is compared undecoded. A header in the body's charset is garbled if it's past the 28 that NOTES.md allows for.
- **Some invisible characters are still allowed in a folder's name,** such as U+200E, U+2060 and U+00AD. `file "INBOX"` with U+200E at the name's end takes mail out of the inbox, and its change reads as `"INBOX" -> "INBOX"`.
- **A store file that's cut short is taken for a crash.** With `state.1` cut to half, the server started without the later, confirmed uploads, and logged only that it removed 98 bytes. That's the store's way. It refused to start on an empty file or a changed byte.
