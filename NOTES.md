# Notes

## What must always hold
1. A script with errors never replaces my active one.
2. A message that no action claims stays in my inbox, and I lose a message only if a `discard` ran on it.
3. No message is filed twice in one folder.
4. The change list has exactly the samples whose outcomes differ, and `CHECK` lists exactly those whose expectations are missed.
5. A version becomes active only after I was sent its change list, and only while that list is still true.
6. Activating any version but 0 never changes a sample's outcome to one that misses its expectation, whatever my other connections are doing. Version 0 is never refused for an expectation.
7. A version that I saved can always be fetched and tried, even if its upload would be refused today, and only an expectation can keep it from being activated. It's parsed again at each use, so a stricter rule may apply only to new uploads.
8. An expectation changes only by my `EXPECT`, `UNEXPECT` or `DELSAMPLE` of that sample, or by my `PIN` if it had none.
9. A sample is dropped only if it's mine, it's recent, it has no expectation, and my upload didn't yet fit. The reply names every one.
10. What the server has confirmed survives a crash, apart from the [known limits](README.md#known-limits) on the data folder. An upload and its drops are saved together or not at all, even in a crash.
11. Nobody else can see or change my scripts, samples and expectations.
12. However slow my script is, none of my requests holds up other users.
13. Reading a sample takes time and memory in proportion to its size, however its HTML is nested or broken.
14. `body` is all of the message's own text, in order. It has nothing from an attachment, and no word that's only in HTML markup. The only exceptions are the [known limits](README.md#known-limits).
15. The invisible characters that README.md lists never keep a body or a subject from matching a string that has none of them. The one exception is plain text that's only soft hyphens, U+034F or direction marks, which isn't blank and so wins over an HTML version. It's among the [known limits](README.md#known-limits).

## Other rules

### Connections and requests
- Commands may be in any case, and a blank line between requests is skipped.
- A request's line may have 1,024 bytes, and a longer one gets `ERR too_long`. A connection may be idle for 30 minutes.
- An unknown command, a failed sign-in, or a line or an upload that's over its limit closes the connection, so that a message's text is never run as commands.
- A connection counts toward its user's limit from when it signs in until the server sees it close. One too many gets `ERR crowded`, and a client of a full server gets `ERR busy`. Both are then closed.
- A user's `TRIAL`, `CHANGES`, `CHECK` and `PIN` requests run one at a time. One that has waited a minute for its turn gets `ERR busy`. No script is refused or stopped for being slow.

### Samples, expectations and codes
- A sample's name is 1 to 64 ASCII letters, digits, dots, dashes and underscores, and its case matters.
- Recent samples are dropped strictly in order, so an empty one goes in its turn even if only bytes are short. A sample named just `recent-` is recent.
- `GETSAMPLE` returns a sample's exact bytes, even ones that control a terminal. `TRIAL` escapes those.
- The folders of an `EXPECT` are separated as a request's words are, so a tab will do, but `"a""b"` and a `#` comment are faults.
- Two outcomes are the same if they have the same folders, whatever actions led there.
- A user with no samples may activate a version. Its change list is empty, and says that it compared no samples.
- An edit makes codes stale even if it changes nothing, as when a sample is saved with the same bytes. It does the same to a `PIN`, from when that gets its turn until it has saved. A stale `PIN` has a message of its own.

### Scripts
- The rule language's words are in lower case.
- A comparison on a field that the message lacks fails, even `is ""`.
- An empty string is an error after `contains`, `starts with` and `ends with`, since it would match any text.
- Of several mistakes, the first is reported. But the parser stops at one that even a saved script can't have, such as a misspelled word or a tab in a string, so that's reported ahead of a fault in the block or the string around it.
- A folder's name has up to 255 bytes, with `/` between levels. No level may be empty, or have a space at either end. Names that differ only in how an accent is encoded are one folder. Only INBOX ignores case, so "Work" and "work" are two.
- Blocks, parentheses and `not` each count toward the nesting limit. An `else if` doesn't.

### Reading a message
- Any bytes can be a sample, and a malformed message is read as far as it can be. Its trial begins with a warning if its header or its parts are broken, if an address has a `<` with no `>`, or if its body can't be decoded exactly. The [known limits](README.md#known-limits) list the faults that get no warning.
- A header may be written in the body's charset. That's allowed for in Subject, From, To, Cc and up to 28 other names in one message, within the [known limits](README.md#known-limits).
- Only plain text and HTML count toward `body`, and no other type of text, such as text/enriched. Nor does an attached message.
- Text that has a file name counts as an attachment, unless it's the first part of its multipart, a version or a related part. Of related parts, the main one and any multiparts count, and the other text does only if the main one is media. Of several versions, the last that has plain text wins, or else the last that has any.
- Broken HTML is split into tags and text as a browser would split it. So a tag, a comment, a `title`, a `style` or a `script` that's never closed hides all that follows (in an `svg` or a `math`, the last three end with the element that they're in), and what looks like a tag in a `textarea` or an `xmp` is text.
- What's inside `iframe`, `noframes` or `noembed` is read as HTML, except for one of those that's inside another.
- A quoted paragraph of flowed text keeps the `>` marks of its first line, and loses the others.
- Invisible characters are ignored only in comparing, after the text has been decoded and its flowed lines joined. `TRIAL` quotes them.
- Text is blank if it has only spaces, U+200B to U+200D, U+2060 and U+FEFF. A body that's just the other invisible characters `exists`, and passes `is ""`.
