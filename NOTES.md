# Notes

## Open questions
None.

## Rules that must always hold
1. Every request of mine gets exactly one reply, even if I cancel it, its id is refused, its document is renamed, however often, or a helper dies, hangs or is reassigned.
2. I'm never offered a fix for text that has changed since the helper saw it. A reply's fixes are right for the version that it names, and my editor must check that version.
3. Fixes that overlap are never combined.
4. One helper's new warnings never erase another's.
5. A late warning points at the text that it was about.
6. A helper that crashes comes back with my current text of the documents that it covers, and no helper can put my reply off for ever. Time in which the go-between is busy or paused never counts against a helper. The reply is late instead, by no more than README.md's limit.
7. A helper's bad item never costs me its good ones, and I'm never offered part of a fix.
8. A helper that's idle, or that keeps writing between its misses, is never taken for hung.
9. A helper is sent a document's text, changes and questions only if it covers that document when they're queued for it. I'm given its warnings and suggestions only on documents that it covers when the list or the reply is made.
10. Reassigning one helper never costs me another's warnings or suggestions.
11. A rename never alters its document's text, and disturbs no document but the two that it names. Even if it fails, I get no more fixes for the text that it was to replace.
12. A line of mine never closes a document that it doesn't name.
13. Once things are quiet, my last list of warnings for each open document is the right one.

## Other rules

### Warnings and fixes
- Warnings are duplicates if they have the same span and message, and the gravest severity wins. Fixes are duplicates if they make the same edits, and the first title wins. Plain advice goes by its title.
- Text that's replaced counts as changed, even if the same text is put back. A change that removes nothing and adds nothing touches no fix. Typing beside a fix keeps it, so one for `teh` survives the word growing into `tehran`, but a fix that only inserts is dropped by any change that touches its place.
- Two insertions at one place overlap. A fix is dropped whole if two of its edits overlap, or if one is stale, malformed, outside the text or cuts a character in two.
- A warning that was outside its text, or cut a character in two, is dropped. But a late one stays on the rest of its text if that character has gone before it's first shown.
- A warning with an empty span stays with the character after it, or else with the one before, and goes when both have. The top and the end of the text never go.
- A helper's warnings are ignored if their version is older than that of its last, or isn't one that the document has had since it was last opened, renamed or gained by that helper. Getting an old name back is a rename too.
- A crashed helper's warnings stay, and follow the text, until it replaces them or loses the document.

### Requests
- A request is refused if its id is still waiting, its document isn't open or its span doesn't fit. So is any invalid message with an integer id, unless its type is open, change, close, cancel, assign or rename. Neither a string nor 1e2 is an integer id, on any line from the editor. A refusal's id has U+FFFD for any bytes that aren't UTF-8.
- Closing a document, or opening it again, cancels its requests and clears its warnings. A cancel that finds no request waiting does nothing.
- A request waits for a helper that's starting, unless its last hello left the topic out. Meanwhile its span moves as a warning does, and if that goes, the helper is missing. It doesn't wait for a helper that's down, and one that crashes isn't asked that question again.
- A question that's already queued for a helper keeps its document's old name, and comes before the rename's `close`.
- A large answer is used whole, however long it takes to merge. A reply isn't revised once it's made, even while it waits for a slow editor.

### Reading lines
- A name, topic or text from the editor is invalid unless it's all whole characters, so one with half a surrogate pair is too. Anywhere in a helper's line, such a half is read as U+FFFD.
- An invalid name names no document, and nor does a line that isn't JSON, so nothing is closed and the error has no `doc`. A valid name counts whatever else is wrong with its message, and if that repeats `doc` or `to`, the last counts. Blank lines are skipped.
- A helper's line is skipped if it isn't JSON, is invalid outside its items or is over 64 MiB. Otherwise just its malformed items are dropped, even if that leaves none. Those include one with bytes that aren't UTF-8, or whose severity isn't a string. Either way the line is garbled, even if it would have been ignored, and the editor is told of the first in each run.
- Only a pattern's first `!` is special, so `!!a` leaves out the name `!a`. A character, for `?`, is one Unicode code point.

### Restarts
- A helper that ends, or can't be started, is tried again after 0.1 s. That doubles each time, up to 10 s, and starts over after a run of 10 s. The processes that it started are killed with it. These times go by the real clock, as do the waits before a signal.
- A helper is also restarted if a message finds that it has closed its input, or if it falls too far behind in reading it. It may take any time over its queue, which holds 1 MiB, or more if that's sent at once, as the open documents are after a hello. But once another 1 MiB is waiting, even if an `assign` or a rename sent it, it has 30 s to empty the queue.
- When a request reaches its deadline, just the helpers that it's still waiting for have a miss, even one that hasn't said hello. A restart clears a helper's misses, and so does any line from it, even a blank, garbled or ignored one, but not part of a line.
- A helper is hung when it gets its third or later miss at least 30 s after its first. It's `down` at once, with "it stopped answering", and what it writes after that is ignored. It gets SIGTERM, and SIGKILL within 1 s, and is restarted as after a crash. Each such restart doubles its 30 s, until it answers a request that's still waiting for it, which makes it 30 s again.

### The go-between's process
- Helpers share the go-between's standard error.
- When the editor's input ends, waiting requests are finished, and the helpers then have 1 s to exit before SIGTERM, and 1 s more before SIGKILL. SIGINT, SIGTERM and SIGHUP cancel the waiting requests instead. The helpers then get SIGTERM at once, and the go-between ends by the signal that it got.
- The exit code is 0 when the input ends, 1 if the editor can't be read from or written to, and 2 for a wrong command line.
