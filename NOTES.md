# Notes

## Open questions
- **Does `discard` beat `file`?** The spec doesn't say. Here it doesn't: a message that a script both files and discards is filed, since that's the reading that loses no mail.
- **May a user with no samples activate a script?** Here they may. The change list is empty, and says that it compared no samples.
- **Are "Work" and "work" one folder?** Mail stores disagree. Here they're two. Only INBOX is the same folder in any case.
- **Who uses the active script?** The spec has no delivery of mail, so the server only keeps the script and says which one it is.

## What must always hold
1. A script with errors never replaces my active one.
2. A message that no action claims stays in my inbox, and I lose a message only if a `discard` ran on it.
3. No message is filed twice in one folder.
4. The change list has exactly the samples whose outcomes differ.
5. A version becomes active only after I was sent its change list, and only while that list is still true.
6. Nobody else can see or change my scripts and samples.
7. What the server has confirmed survives a crash.
