# Notes

## Open questions
None.

## Rules that must always hold
1. Every request of mine gets exactly one reply, even if I cancel it, its id is refused, its document is renamed, however often, or a helper dies, hangs or is reassigned.
2. I'm never offered a fix for text that has changed since the helper saw it. A reply's fixes are right for the version that it names, and my editor must check that version.
3. Fixes that overlap are never combined.
4. One helper's new warnings never erase another's.
5. A late warning points at the text that it was about.
6. A helper that crashes comes back with my current text of the documents that it covers, and no helper can put my reply off for ever. Time in which the go-between is busy or paused never counts against a helper. The reply is late instead, by no more than README.md's limit.
7. A helper's bad item never costs me its good ones, and I'm never offered part of a fix.
8. A helper that's idle, or that keeps writing between its misses, is never taken for hung.
9. A helper is sent a document's text, changes and questions only if it covers that document when they're queued for it. I'm given its warnings and suggestions only on documents that it covers when the list or the reply is made.
10. Reassigning one helper never costs me another's warnings or suggestions.
11. A rename never alters its document's text, and disturbs no document but the two that it names. Even if it fails, I get no more fixes for the text that it was to replace.
12. A line of mine never closes a document that it doesn't name.
13. Once things are quiet, my last list of warnings for each open document is the right one.

## Other rules
- Warnings are duplicates if they have the same span and message, and the gravest severity wins. Fixes are duplicates if they make the same edits, and the first title wins. Plain advice goes by its title.
- A warning whose text is partly changed stays on what's left of it, and goes when none is left. Text that's typed inside it is covered only while some of its own is on both sides.
- A warning with an empty span stays with the character after it, or else with the one before, and goes when both have. The top and the end of the text never go.
- The span of a question that waits for a helper to start moves as a warning does. If it goes, that helper is listed as missing.
- Text that's replaced counts as changed, even if the same text is put back. A change that removes nothing and adds nothing touches no fix.
- Typing beside a fix keeps it, so one for `teh` survives the word growing into `tehran`. A fix that only inserts covers no text, and is dropped by any change that touches its place.
- A reply isn't revised once it's made, even while it waits for a slow editor. A line from the editor that isn't JSON closes nothing.
- A large answer is used whole, however long it takes to merge.
- A fix with several edits is dropped whole if one is stale, or if two of them overlap.
- Fixes that only touch don't overlap, but two insertions at one place do.
- A warning or a fix that's outside the text, or cuts a character in two, is dropped. A warning on the current version is checked as it arrives. One on an older version stays on the rest of its text if that character has gone before it's first shown.
- A helper's warnings on an older version than its last are ignored, and so are those from before the version at which it gained the document.
- A crashed helper's warnings stay, and follow the text, until it replaces them or loses the document.
- A request is refused if its id is still waiting, its document isn't open or its span doesn't fit. So is any invalid message with an integer id, unless its type is open, change, close, cancel, assign or rename. A string is never an integer id, on any line from the editor.
- An `ask` is also refused if its id is a string or any other number, such as 1.5 or 1e2. The reply has that id, with U+FFFD for any bytes that aren't UTF-8. Other invalid lines get an error, and blank ones are skipped.
- A name, topic or text from the editor is invalid unless it's all whole characters, so one with half a surrogate pair is too. From a helper, such a half is read as U+FFFD.
- An invalid name names no document, so nothing is closed under it, and the error has no `doc`. A valid one counts whatever is wrong with the rest of its line, and if a line repeats `doc` or `to`, the last counts.
- A cancel that finds no request waiting does nothing.
- Closing a document, or opening it again, cancels its requests and clears its warnings.
- A request waits for a helper that's starting, unless its last hello left the topic out, but not for one that's down. One that crashes isn't asked that question again.
- A helper takes part in a request only if it has covered the document ever since the request was read. Otherwise it isn't waited for, is neither answered nor missing, gets no miss, and any answer of its is dropped.
- An `assign` lasts through restarts, and leaves the helper's process, priority and misses alone. What's already queued for the helper is still sent, and the text that it gains counts toward falling behind, as any `open` does.
- A rename's `close` goes only to the helpers that cover the old name, and its `open` to those that cover the new one. All that lose the document leave its requests together, before any reply is made.
- A rename's `open` has a version above any that a helper has had. Warnings on an earlier one are ignored, even if the document has since got its old name back.
- A question that's already queued for a helper keeps the old name, and comes before the rename's `close`. The `open` counts toward falling behind, as any does.
- Warnings on a document that their helper doesn't cover are ignored, and bring no fresh list. Their line still clears its misses, and is still garbled if it's malformed.
- Only a pattern's first `!` is special, so `!!a` leaves out the name `!a`. A character, for `?`, is one Unicode code point.
- A helper that ends, or can't be started, is tried again after 0.1 s. That doubles each time, up to 10 s, and starts over after a run of 10 s. The processes that it started are killed with it.
- A helper is also restarted if a message finds that it has closed its input, or if it falls too far behind in reading it. It may take any time over its queue, which holds 1 MiB, or more if that's sent at once, as the open documents are after a hello. But once another 1 MiB is waiting, it has 30 s to empty the queue.
- When a request reaches its deadline, each helper that it's still waiting for has a miss, even one that hasn't said hello. A canceled request gives none, and nor does one that the limit on lateness cuts short. A restart clears a helper's misses, and so does any line from it, even a blank or garbled one, but not part of a line.
- A deadline, the 30 s to catch up and the 30 s since a first miss count only the time that the go-between spends waiting. So during a flood, a helper that hangs or stops reading is restarted much later. The delays before a restart, and the graces before a signal, go by the real clock.
- A helper is hung when it gets its third or later miss at least 30 s after its first. It's `down` at once, with "it stopped answering", and what it writes after that is ignored. It gets SIGTERM, and SIGKILL within 1 s, and is restarted as after a crash.
- Each such restart doubles that helper's 30 s. It's 30 s again once the helper answers a request that's still waiting for it.
- A malformed warning or suggestion is dropped, and the rest of its line is used, even if no item is left. A fix with a malformed edit goes whole. An item with bytes that aren't UTF-8 is malformed, and so is one whose severity isn't a string.
- A helper's line is skipped if it isn't JSON, is invalid outside its items or is over 64 MiB. Such a line is garbled, as is one with a malformed item, and the editor is told of the first in each run.
- Helpers share the go-between's standard error.
- When the editor's input ends, waiting requests are finished, and the helpers then have 1 s to exit before SIGTERM, and 1 s more before SIGKILL. SIGINT, SIGTERM and SIGHUP cancel the waiting requests instead, and the helpers get SIGTERM at once.
- The exit code is 0 when the input ends, 1 if the editor can't be read from or written to, and 2 for a wrong command line.
