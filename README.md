# Mail Filter Workbench

People who write their own mail filters often find their mistakes by losing mail. This server lets you find them first. You upload sample messages and a script of sorting rules, and it explains where each sample would go. Before a new version of your script becomes active, it shows you every sample that would go somewhere else. You can also say where a sample belongs, and it then refuses a version that would move that sample to the wrong place.

The server keeps each user's scripts and knows which version is active. It doesn't deliver mail.

## Trying a script and activating it
You talk to the server over TCP, in lines of text. The job has four steps:
1. Upload sample messages with `PUTSAMPLE`, and if you like, say where they belong with `EXPECT`.
2. Upload a script with `PUTSCRIPT`, which gives it a version number. `TRIAL` explains what it does to each sample.
3. Ask for its change list with `CHANGES`. The list ends with a random code.
4. If you like the list, send that code back with `ACTIVATE` on the same connection.

In this example, Ann wants to discard mail from no-reply addresses. Her first script would discard her payslip too, so it's refused, and she mends it. Run it in bash, from the project's folder.

```bash
stet build
TOKENS=ann:choose-a-long-random-token tmp/main --listen 127.0.0.1:4190 --data "$(mktemp -d)" &
until exec 3<>/dev/tcp/127.0.0.1/4190; do sleep 0.1; done 2>/dev/null

# Sends each argument as a line, prints the reply, and leaves its last line in $last.
ask() {
  printf '%s\n' "$@" >&3
  while read -r last <&3; do echo "$last"; [[ $last == '* '* ]] || break; done
}

ask 'AUTH choose-a-long-random-token'
ask 'PUTSAMPLE payslip' 'From: Payroll <no-reply@work.example>' 'Subject: Your payslip' .
ask 'EXPECT payslip delivered'

ask PUTSCRIPT 'if from starts with "no-reply@" { discard }' .
ask 'CHANGES 1'
ask "ACTIVATE 1 ${last#*code=}"

ask PUTSCRIPT \
  'if from starts with "no-reply@" {' \
  '  if from ends with "@work.example" { file "Work" } else { discard }' \
  '}' .
ask 'TRIAL 2'
ask 'CHANGES 2'
ask "ACTIVATE 2 ${last#*code=}"
ask SCRIPTS
ask QUIT
kill $!
```

Apart from what the build and the server log, it prints these replies. Only the two codes will differ, and the example passes them on for you.

```text
OK ann
OK
OK
OK 1
* payslip: "INBOX" -> discarded, but expected delivered
OK changed=1 samples=1 code=5be0c1d7
ERR unmet that would move a sample to where it isn't expected, so mend the script or change the expectation
OK 2
* payslip: "Work"
*   line 1: from starts with "no-reply@"? yes, it has "no-reply@work.example"
*   line 1: this branch is taken
*   line 2: from ends with "@work.example"? yes, it has "no-reply@work.example"
*   line 2: this branch is taken
*   line 2: file "Work"
*   expected delivered: met
OK
* payslip: "INBOX" -> "Work"
OK changed=1 samples=1 code=9a41f20c
OK
* 0
* 1
* 2 active
OK
OK
```

To keep your work, give `--data` a lasting folder. `TOKENS` has a `name:token` pair for each user, with commas between them. You can also type the same lines into `nc 127.0.0.1 4190`. There's no TLS, so listen on this machine only, or put a tunnel in front.

## What's proved, and what's only tested
These are proved for every script and every sample, so long as the server doesn't panic and Stet's libraries work:
- A script that fails the check for errors is never saved, so it can't become active.
- A message that no action claims stays in the inbox, and one is lost only if a `discard` ran on it. None is filed twice in one folder.
- The change list has exactly the samples whose outcomes differ.
- A version becomes active only with the code from its change list, and only if your samples, expectations and active version are as they were when the list was made.
- No version but 0, the empty script, can be activated if it would move a sample to where it isn't expected.
- Your requests don't change other users' data, and their data makes no difference to your answers, apart from timing and an overloaded or failing server.

The proofs take a parsed script and the answers to its tests as given. Parsing a script, finding its mistakes, reading a message and comparing its text are only tested, and have some [known limits](#known-limits). Reading requests, wording replies, all that `TRIAL` shows, races between connections and surviving a crash are only tested too. [The proofs in detail](#the-proofs-in-detail) says just where each proof stops.

`stet prove` checks the proofs, and `stet test --scripts` runs the tests.

## The protocol
A request is a line of words. Its reply is any number of lines that begin with `* `, and then `OK …` or `ERR reason message`. The reasons are in src/refusal.stet, and `bad_script` gives the line and column of a script's first mistake. An upload ends at a line with just a dot, so double a dot that begins any other line.

| Request | What it does |
|-|-|
| `AUTH token` | Signs in. It has to come first |
| `PUTSAMPLE name`, then a message | Saves or replaces a sample, and drops recent samples if it needs their room |
| `SAMPLES`, `GETSAMPLE name`, `DELSAMPLE name` | Lists the samples and their sizes, fetches one, or deletes one |
| `PUTSCRIPT`, then a script | Saves it as a new version, unless it has errors |
| `SCRIPTS`, `GETSCRIPT version`, `DELSCRIPT version` | Lists the versions, fetches one, or deletes one that isn't active |
| `EXPECT name expectation` | Sets or replaces a sample's expectation |
| `EXPECTS`, `UNEXPECT name` | Lists the expectations, or removes one |
| `PIN` | Gives each sample that has no expectation its outcome under the active version |
| `CHECK version` | Lists the samples whose expectations it misses |
| `TRIAL version [name]` | Explains the outcome for every sample, or for one |
| `CHANGES version` | Lists the samples that it and the active version treat differently, and ends with a code |
| `ACTIVATE version code` | Activates it, given the code from this connection's last `CHANGES` |
| `QUIT` | Closes the connection |

A code goes stale when you save or delete a sample, activate a version, or succeed with an `EXPECT`, `UNEXPECT` or `PIN`. Everyone starts on version 0, the empty script, so activate that to turn filtering off. An outcome is `discarded`, or a list of folders as JSON strings.

Each user may have 16 connections, 100 scripts of 64 KiB each, and 200 samples of up to 1 MiB each and 16 MiB in all. A script may have 1,000 tests and actions, and nest 32 deep. At those limits, a script and samples that were made to be slow to search took about 40 seconds for a `TRIAL` or `CHANGES`, without holding up other users. `CHECK` and `PIN` run scripts in the same way. Saving a `PIN` of 200 samples with 1,000 folders each made other users' writes wait for about a tenth of a second.

### Recent samples
A sample is recent if its name begins with `recent-`, in lower case. When an upload of any name wouldn't fit your quota, by count or by total size, the server drops your recent samples until it does, and names each one:

    > PUTSAMPLE recent-20270106-0915
    > Subject: Lunch?
    > .
    * dropped recent-20261201-0800
    OK

They go in the order that `SAMPLES` lists them, so `recent-10` goes before `recent-9`. Name them by a date of fixed width, and the oldest go first. The sample that an upload replaces is never dropped, and its old bytes don't count.

**A recent sample that has an expectation is never dropped,** and the next one goes instead. `PIN` gives every sample an expectation, so `UNEXPECT` the recent ones that may go.

The drops and the upload are saved together or not at all. If room can't be made, the upload gets `ERR samples_full`, nothing is dropped, and your code stays good.

### Expectations
An expectation is `discarded`, `delivered` (any outcome but discarded), or exactly the folders that you list, as in `EXPECT payslip "Work" "INBOX"`. Folders are quoted as in a script, and follow the rules for an upload. Replacing a sample keeps its expectation, and deleting it removes it.

`PIN` records what the active version does now, and `CHECK` lists what a version would miss. If Ann went on by typing the lines marked `>`, she would see this:

    > UNEXPECT payslip
    OK
    > PIN
    OK pinned=1
    > EXPECTS
    * payslip: "Work"
    OK
    > CHECK 1
    * payslip: discarded, but expected "Work"
    OK unmet=1 expected=1 samples=1

`ACTIVATE` gets `ERR unmet` if it would change a sample's outcome to one that misses its expectation. A miss on a sample that doesn't move is no obstacle, and version 0 is never refused for one.

`PIN` saves all or nothing, and gets `ERR stale` if your samples, expectations or active version change while it works.

Data from before expectations opens with none. An earlier build refuses data that this one has written, so keep a backup if you may go back.

## The rule language
    # Statements run from top to bottom.
    if header "List-Id" exists and not (to is "ann@home.example" or cc is "ann@home.example") {
      file "Lists"
      stop
    }

    if subject contains "invoice" {
      file "Money/Invoices"
      if size under 100K { keep }
    } else if body contains "you have won" {
      discard
    }

| Action | What it does |
|-|-|
| `file "Folder"` | Puts the message in that folder, in place of the inbox |
| `keep` | Puts it in the inbox, even if it's filed too. It's the same as `file "INBOX"` |
| `discard` | Drops it, unless another action files or keeps it |
| `stop` | Ends the script |

A message that no action files, keeps or discards stays in the inbox.

- **A test** is a field followed by `exists`, or by `is`, `contains`, `starts with` or `ends with` and a string. Or it's `size over` or `size under` a number of bytes, which may end in `K` or `M`.
- **The fields** are `from`, `to` and `cc` (the addresses, without display names), `subject`, `body` (the decoded text, without attachments) and `header "Name"`. If a field has several values, a test passes if any of them does.
- **Comparisons** ignore case, and treat any run of spaces and line breaks as one space. A string's only escapes are `\"` and `\\`. The [known limits](#known-limits) list the addresses and charsets that are misread.
- **Invisible characters** are U+00AD, U+034F, U+200B to U+200F, U+2060 and U+FEFF. `body`, `subject` and `header` are compared without them, and spaces are merged and trimmed after that. They still count if your string has one, so a rule can look for them, and they always count in `from`, `to` and `cc`.
- **Conditions** join tests with `not`, `and` and `or`. Mixing `and` with `or` takes parentheses.

An upload is also refused for these, though a version that was saved with one still works as it did:
- A string that begins with a space after `is` or `starts with`, or ends with one after `is` or `ends with`. A field's outer spaces are dropped, so it could never match. Any Unicode space counts.
- A CR that no LF follows. Lines end in LF or CR LF.
- A folder's name with a level that's `.` or `..`, or with any of U+0080 to U+009F, U+200B, U+2028 to U+202E, U+2066 to U+2069 and U+FEFF. Joiners are allowed.

### What `body` sees
The body is one text: the message's own pieces of text in order, with a space between them. Every comparison applies to all of it. The [known limits](#known-limits) list the messages whose text is misjudged.

Nothing inside a part with `Content-Disposition: attachment` counts, at any depth. A multipart does count if it's marked `inline` or isn't marked, or if it's the whole message.

An HTML part counts as its text, and one with no text is blank.
- Tags, attributes, comments and the contents of `title`, `style` and `script` don't count. So **a link's address in HTML can't be tested,** and nor can an image's `alt`.
- Character references are decoded once, so `AT&amp;T` is `AT&T`.
- Inline tags such as `b`, `span` and `a` don't split a word. Paragraphs, headings, `div`, `br`, `hr`, list items and table cells separate words.
- An `svg` or a `math` ends where a browser ends it: at its own end tag, at that of an element around it, or at an HTML tag such as `<p>` outside the elements that hold HTML, such as `foreignObject`. For broken HTML there's one rule: **an end tag closes the nearest open element of its name, with any `svg` or `math` in it, and is ignored if there's none.** An element outside them is open from its start tag until its own end tag.
- Styling is ignored, so **text that only styling hides still counts.**

Plain text counts as it's written, except that `format=flowed` lines are joined as RFC 3676 says, with or without `delsp=yes`. **Even uuencoded text counts,** since nobody can always tell it from ordinary text. A part's declared transfer encoding is still decoded. Plain text wins over an HTML version, unless it's blank or one of the [known limits](#known-limits) applies.

## Known limits
Reviews found these, and they haven't been fixed. None of the misreadings gets a warning in `TRIAL`.

**`body` can miss text, or have text that a reader doesn't see.**
- The plain version loses to a later HTML one that has a plain part beside it, such as a footer. Both lose to a text file that's offered as the last version.
- Plain text that's only soft hyphens, U+034F or direction marks isn't blank, so it wins over an HTML version.
- A forwarded message is left out even if it's marked `inline`. So is the HTML in a multipart/related whose first part is blank plain text.
- A `<title/>` or a `<script src=x />` hides all that follows, as it does in a browser.
- The text in a `template`, or in an `svg`'s `desc` or `metadata`, counts.

**Some headers and charsets are misread.**
- A header that's written in the body's charset is garbled if an attachment with another charset comes before the text. Apart from Subject, From, To and Cc, only 28 names in one message can be read in that charset.
- A header in UTF-7 can be garbled where two encoded words meet. One in UTF-16 can gain a U+FEFF there, which matters only to a string that has an invisible character.
- An encoded word in an unknown charset is compared undecoded, and so is ISO-2022-JP text that names no charset.
- `Ann <a@x> Bob <b@y>` has only Bob's address, and `Ann <3 <a@x>` has the address `3 <a@x`.
- Ignoring case doesn't allow for Turkish, so "indirim" doesn't match `İNDİRİM`.

**Some mistakes are easy to overlook.**
- Only `TRIAL` warns of a malformed message. `CHANGES` just gives its outcomes.
- `from is "Ann <a@x>"` is saved, but doesn't match Ann's mail, since `from` has no display names.
- A folder's name may have some invisible characters, such as U+00AD, U+200E and U+2060. So a folder can look like "INBOX" and be another.
- After a `PIN`, no recent sample can be dropped to make room until you `UNEXPECT` it.
- An upload that takes over 10 minutes isn't saved, and its connection is closed with no `ERR`.

**The data folder needs care.**
- A deleted sample can stay readable there for a day.
- After a crash, a store file that has been cut short is opened without the writes that it lost, even confirmed ones.
- Replacing the folder while the server runs can lose a confirmed write.

## The proofs in detail
The proofs don't rule out a panic, and they assume that the store and Stet's other libraries work. They also stop short of the connection, so **for every request, these are only tested:**
- Your line and your upload are read as you sent them, and the request is then carried out as the right action.
- The reply is worded rightly, including its names, outcomes and counts, and has no extra lines.
- Races between connections end well, and a confirmed change survives a crash or a failing disk in one piece. The [known limits](#known-limits) say how damage to the data folder can still lose one.

**Scripts with errors**
- It's proved that a script is saved only if it passes the check for errors, and such a script parses. A saved version never changes, and the active version is always a saved one or version 0.
- Only tests show that the check finds every mistake, that the parser reads a script as described above, and that it still reads the versions that an earlier build saved.

**Where a message goes**
- It's proved that, given the answers to its tests, a script takes just the actions that it calls for. The message goes to just the folders that those actions name, or to the inbox if none claims it. It's lost only if a `discard` ran. No outcome has a folder twice, even as "inbox" and "INBOX" or with an accent encoded in two ways.
- Reading the message, answering the tests, and working out which folder a name means are only tested. So only tests show that `body` is all of the message's own text in order, that attachments and HTML markup never match, that invisible characters are ignored, and that reading takes time and memory in proportion to a sample's size. The [known limits](#known-limits) are exceptions.

**The change list**
- It's proved that the list has exactly those of your samples whose outcomes differ between the active version and the one that you asked about, each once. A line is sent for each of them before the code is made.

**Expectations**
- It's proved that `CHECK` finds exactly those of your samples whose expectations the version misses, and a line is sent for each. An expectation changes only by your `EXPECT`, `UNEXPECT` or `DELSAMPLE` of that sample, or by your `PIN`. A `PIN` saves all that it worked out, or else changes nothing.
- Each `PIN` is checked as it's saved, to see that it replaces no expectation.
- Only tests show that `PIN` works out the right expectations.

**Activation**
- It's proved that only `ACTIVATE` changes your active version. It needs the version and the code of a change list that the same connection was sent. Your samples, expectations and active version mustn't have changed since that list was made.
- It's proved that any version but 0 is refused if it would move one of your samples to an outcome that misses its expectation. Apart from these rules, the list that the connection remembers is refused only if its version has been deleted.
- Only tests show that the connection remembers its last list, and that each list has a new code. Nothing can show that you read the list.

**Saving and deleting**
- It's proved that a sample is refused for lack of room only if it wouldn't fit even after dropping all your recent samples that have no expectation. Otherwise those are dropped in the order of their names, just until it fits, and it's saved. The reply is written from the list of those that were dropped.
- It's proved that a script that passes the check for errors is accepted exactly when it fits your quota. Any sample of yours can be deleted, and so can any saved version but the active one.
- It's proved that none of these touches any other sample or script, and one that's refused changes nothing.
- The limit on each upload's size is only tested.

**Other users**
- It's proved that a request acts only for the user whose token was verified, and leaves everyone else's data as it was. Nothing that another user has stored makes any difference to what it does or to its answer, including a count, a version number or a refusal.
- That doesn't cover timing, `ERR busy` and `ERR down`, since users share one machine and one disk.
- Checking a token and the limit on each user's connections are only tested. Only tests show that an answer goes to the right connection, and that a slow script holds up nobody else.

The store also checks five rules at each write, and saves nothing if one is broken:
- A saved script is valid, and is never edited.
- The active version is a saved one.
- Only a saved sample has an expectation.
- A change to samples, expectations or the active version makes earlier codes stale.
- Switching versions takes a code that's still good. Except for version 0, its list mustn't miss an expectation.

**All that `TRIAL` shows is only tested,** including that it runs the version that you asked for. So are the replies that list or fetch samples, scripts and expectations. Replies are compared with a plain model, on generated scripts that use every field, test and action, and in generated sessions of two users with power failures. Uploads near the quota are compared with a model of their own.
