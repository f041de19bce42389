# Notes

## Open questions
- **Does `discard` beat `file`?** The spec doesn't say. Here it doesn't: a message that a script both files and discards is filed, since that's the reading that loses no mail.
- **May a user with no samples activate a script?** Here they may. The change list is empty, and says that it compared no samples.
- **Are "Work" and "work" one folder?** Mail stores disagree. Here they're two. Only INBOX is the same folder in any case.
- **Who uses the active script?** The spec has no delivery of mail, so the server only keeps the script and says which one it is.

## What must always hold
1. A script with errors never replaces my active one.
2. A message that no action claims stays in my inbox, and I lose a message only if a `discard` ran on it.
3. No message is filed twice in one folder.
4. The change list has exactly the samples whose outcomes differ.
5. A version becomes active only after I was sent its change list, and only while that list is still true.
6. Nobody else can see or change my scripts and samples.
7. What the server has confirmed survives a crash.

## Other rules
- Commands may be in any case. The rule language's words are in lower case.
- A blank line between requests is skipped. A request's line may have 1,024 bytes, and a connection may be idle for 30 minutes.
- An unknown command, a failed sign-in or an upload that's over its limit closes the connection, so that a message's text is never run as commands.
- A sample's name is 1 to 64 ASCII letters, digits, dots, dashes and underscores, and its case matters.
- Any bytes can be a sample, and a malformed message is read as far as it can be. Its trial begins with a warning if its header or its parts are broken, if an address has a `<` with no `>`, or if its body can't be decoded exactly.
- If a message has both a plain and an HTML version, `body` is the plain one, unless that's blank. Other HTML counts as it's written, with its markup and entities. No other type of text counts, such as text/enriched.
- A header may be written in the body's charset. That's allowed for in Subject, From, To, Cc and up to 28 other names in one message.
- A comparison on a field that the message lacks fails, even `is ""`.
- An empty string is an error after `contains`, `starts with` and `ends with`, since it would match any text.
- A folder's name has up to 255 bytes, with `/` between levels. No level may be empty, or have a space at either end. Names that differ only in how an accent is encoded are one folder.
- Two outcomes are the same if they have the same folders, whatever actions led there.
- Blocks, parentheses and `not` each count toward the nesting limit. An `else if` doesn't.
- Saving a sample makes codes stale even if its bytes are the same as before.
- A user's `TRIAL` and `CHANGES` requests run one at a time. One that has waited a minute for its turn gets `ERR busy`.
