# Notes

## Open questions
- May rule 2 depend on the editor checking a reply's version? Today it does. A reply that has been made isn't revised, so one that waits for a slow editor can hold a fix for text that has changed since. A change that isn't valid JSON names no document, so requests are answered for the old text until the next change closes it. Both replies have the old version. Making replies only as they're written, and closing every document after such a line, would narrow the gap, but a reply can always cross a change in the pipe.
- Should one malformed item cost a helper its whole line? Today a negative position, a span that ends before it starts or an unknown severity does. The request then waits until the deadline, or the helper's old warnings stay. The alternative is to drop just that item, as for one that's past the end of the text.
- Are 64-bit signed ids enough? Today a larger id, or a string, gets an error with no id in place of a reply, so an editor that uses those would wait for ever. The alternative is to echo any id as it was written.
- Should typing right beside a fix drop it? SPEC.md drops a fix when "the text it covers has changed", so today it's kept: a fix for `teh` survives the word growing into `tehran`. A fix that only inserts covers no text, and is dropped by any change that touches its place.
- Should a crashed helper's warnings be cleared? Today they stay, and follow the text, until the restarted helper replaces them. So one that never comes back leaves its last warnings until the document is closed.
- Should a helper that's alive but silent count as crashed? Today it doesn't, since it may just be slow, so each request that it might answer waits until the deadline. That includes one that has hung, or closed its output.
- Should an answer be cut short if it's too large to merge by the deadline? Today it's used whole, so hundreds of thousands of fixes can make a reply a second or two late, against rule 6. A lower limit on a helper's line would bound that, but would lose good fixes.

## Rules that must always hold
1. Every request of mine gets exactly one reply, even if I cancel it or a helper dies.
2. I'm never offered a fix for text that has changed since the helper saw it.
3. Fixes that overlap are never combined.
4. One helper's new warnings never erase another's.
5. A late warning points at the text that it was about.
6. A helper that crashes comes back with my current text, and no helper keeps me waiting past the deadline.

## Other rules
- Warnings are duplicates if they have the same span and message, and the gravest severity wins. Fixes are duplicates if they make the same edits, and the first title wins. Plain advice goes by its title.
- A warning whose text is partly changed stays on what's left of it, and goes when none is left. Text that's typed inside it is covered only while some of its own is on both sides.
- A warning with an empty span stays with the character after it, or else with the one before, and goes when both have. The top and the end of the text never go.
- The span of a question that waits for a helper to start moves as a warning does. If it goes, that helper is listed as missing.
- Text that's replaced counts as changed, even if the same text is put back. A change that removes nothing and adds nothing touches no fix.
- A fix with several edits is dropped whole if one is stale, or if two of them overlap.
- Fixes that only touch don't overlap, but two insertions at one place do.
- A warning or a fix that's outside the text, or cuts a character in two, is dropped, except that a warning stays on the rest of its text if that character has gone before it's first shown.
- A helper's warnings on an older version than its last are ignored.
- A request is refused if its id is still waiting, its document isn't open or its span doesn't fit. So is any invalid message with an integer id, unless its type is open, change, close or cancel. Other invalid lines get an error, and blank ones are skipped.
- A name, topic or text from the editor is invalid unless it's all whole characters, so one with half a surrogate pair is too. From a helper, such a half is read as U+FFFD.
- A cancel that finds no request waiting does nothing.
- Closing a document, or opening it again, cancels its requests and clears its warnings.
- A request waits for a helper that's starting, unless its last hello left the topic out, but not for one that's down. One that crashes isn't asked that question again.
- A helper that ends, or can't be started, is tried again after 0.1 s. That doubles each time, up to 10 s, and starts over after a run of 10 s. The processes that it started are killed with it.
- A helper is also restarted if a message finds that it has closed its input, or if it falls too far behind in reading it. It may take any time over its queue, which holds 1 MiB, or more if that's sent at once, as the open documents are after a hello. But once another 1 MiB is waiting, it has 30 s to empty the queue.
- A helper's line that's invalid or over 64 MiB is skipped, and the editor is told of the first in each run. Helpers share the go-between's standard error.
- When the editor's input ends, waiting requests are finished, and the helpers then have 1 s to exit before SIGTERM, and 1 s more before SIGKILL. SIGINT, SIGTERM and SIGHUP cancel the waiting requests instead, and the helpers get SIGTERM at once.
- The exit code is 0 when the input ends, 1 if the editor can't be read from or written to, and 2 for a wrong command line.
