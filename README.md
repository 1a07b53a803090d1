# advisers
`advisers` lets you use several code checkers with an editor that can talk to only one. It sits between them, so these pages call it **the go-between**, and they call the checkers its **helpers**.

The go-between passes your edits on to the helpers, and shows you all of their warnings in one list. It asks each of your questions of the helpers that know its topic, and merges their answers into one reply by a deadline. If you type in the meantime, it moves their results onto your current text. It restarts a helper that crashes or hangs, and it can keep each helper to one client's documents.

## Running it
Build the go-between, and a sample helper called `wordcheck`:

    stet build -o tmp/advisers
    stet build src/wordcheck -o tmp/wordcheck

The editor starts `advisers`, and talks to it on standard input and output. In this example it opens a document, asks for fixes, and types "so " while two helpers are still thinking:

    tmp/advisers --deadline 2s \
      --helper 'typos=tmp/wordcheck --replace teh=the' \
      --helper 'pets=tmp/wordcheck --delay 200ms --replace cat=dog --replace teh=ten' <<'END'
    {"type":"open","doc":"a.txt","version":1,"text":"teh cat"}
    {"type":"ask","id":1,"doc":"a.txt","topic":"fix","combine":true}
    {"type":"change","doc":"a.txt","version":2,"span":{"start":0,"end":0},"text":"so "}
    END

The go-between writes a line as each helper becomes ready, some lists of warnings, and this reply, which is really all on one line:

    {"type":"reply","id":1,"status":"done","result":{
      "version":2,"answered":["typos","pets"],"missing":[],
      "suggestions":[
        {"title":"write the","edits":[{"span":{"start":3,"end":6},"text":"the"}],"from":["typos"]},
        {"title":"write dog","edits":[{"span":{"start":7,"end":10},"text":"dog"}],"from":["pets"]},
        {"title":"write ten","edits":[{"span":{"start":3,"end":6},"text":"ten"}],"from":["pets"]}],
      "combined":{"used":[0,1],"edits":[
        {"span":{"start":3,"end":6},"text":"the"},
        {"span":{"start":7,"end":10},"text":"dog"}]}}}

It offers three fixes for "so teh cat", and combines the two that don't overlap, which make "so the dog".

Give one `--helper NAME=COMMAND` for each helper. Those that are listed first have priority. A command is split into words as a shell would, but no shell runs it. `--deadline` is how long a request waits for the helpers, and is 1s by default.

## Messages
Each message is one line of JSON, with a `type`. A `?` marks a field that may be left out.

- A **span** is `{"start":0,"end":3}`, in UTF-8 bytes from the top of the text, and leaves out `end`.
- An **edit** has a `span`, and the `text` to put in its place.
- A **warning** has `span`, `message` and `severity?`, which is `hint`, `warning` (the default) or `error`. Any other string counts as `warning`.
- A **suggestion** has `title` and `edits?`. With edits it's a fix, and otherwise it's plain advice. All the edits in a list refer to the same text, so apply them from the bottom of the text up.

| The editor sends | With | |
|-|-|-|
| `open` | `doc`, `version`, `text` | |
| `change` | `doc`, `version`, `span`, `text` | The version is one more than the last. |
| `close` | `doc` | |
| `rename` | `doc`, `to` | Gives an open document the name `to`. It's never a request, even with an id. |
| `ask` | `id`, `doc`, `topic`, `span?`, `combine?` | A request. The id is a 64-bit signed integer. A string or any other number is `refused`, in a reply with that same id. The topic is any name that helpers know. |
| `cancel` | `id` | |
| `assign` | `name`, `docs` | Replaces that helper's patterns. An empty list covers nothing. It's never a request, even with an id. |

| The editor gets | With | |
|-|-|-|
| `reply` | `id`, `status` | `done` comes with a `result`, and `canceled` or `refused` with a `reason`. |
| `warnings` | `doc`, `version`, `warnings` | All the helpers' warnings, which replace the last list. |
| `helper` | `name`, `event`, `reason?` | A helper is `ready` or `down`, has `garbled` a line, or has been `assigned` its documents. |
| `error` | `doc?`, `reason` | A line couldn't be used. If a document is named, it's closed now, so open it again. |

A `result` has the `version` that it's for, the helpers that `answered`, those that are `missing`, and the `suggestions`. After `"combine":true` it also has `combined`, with the indexes of the suggestions that were `used` and their `edits` by position. Each warning and suggestion lists the helpers that it's `from`.

A message can cross a change on its way, so **an editor should apply a fix only if the reply's version is its current one,** and should count on upward when it opens a document again. **It should also ignore a reply whose document it has closed, opened again or replaced since it asked,** because after a rename onto that name, a reply on the old text can carry the current version.

A fresh list of warnings follows every `open`, `change` and `rename`, and an `assign` that takes the document from a helper. A helper's line brings none if that would be just the last one for that document, version included.

| A helper sends | With | |
|-|-|-|
| `hello` | `topics?` | This comes first. It's then sent an `open` for each document that it covers. |
| `warnings` | `doc`, `version`, `warnings` | All of its warnings on that version, however old. |
| `answer` | `id`, `suggestions?` | For the text that it had when it read the `ask`. |

A helper may write any empty list as `null`, but can't leave `warnings` out. It gets the same messages that the editor sends, apart from `assign` and `rename`, but with the go-between's own versions and ids. It should exit when its input ends.

**When several changes are waiting, a helper should report on just the latest version,** as `wordcheck` does, or a "replace all" will keep it and the go-between busy with outdated lists. It still has to answer each question for the text that it had at that point.

**A question is still wanted after its document's `close`, unless it was canceled,** because the document may only have been renamed. Answer it for the text that you had when you read it. Warnings under the new name need the version in the new `open`, or a later one.

## Which documents a helper covers
You can limit a helper to some documents, which it's then said to **cover**:

    tmp/advisers --helper acme=acme-lint --docs 'acme=acme/**' --docs 'acme=!**/*.env' \
      --helper globex=globex-lint --docs 'globex=globex/**'

Each `--docs NAME=PATTERN` adds a pattern to that helper's list, and a helper with none has the list `**`. The last pattern that matches a document's name decides: the document is covered, unless that pattern has `!` in front. If none matches, it isn't covered. A pattern can't be empty or a lone `!`.

The pattern and the whole name are compared part by part, split at each `/`. A part that's exactly `**` matches any number of parts, even none. Within any other part, `*` matches any run of characters, even none, and `?` matches one character. Everything else matches only itself, and case matters. **Names are taken as written, without resolving `..` or links,** so `acme/**` matches `acme/../globex/x`, and not `./acme/x`.

A helper is sent nothing about a document that it doesn't cover. Its warnings on it are ignored, and it has no part in requests on it. A document that nobody covers can still be opened, changed and asked about.

The editor can replace a helper's list at any time, with `{"type":"assign","name":"acme","docs":["acme/**"]}`. That lasts through the helper's restarts, and leaves its process, its priority and its missed deadlines alone.
- For each open document that it **loses**, it gets a `cancel` for each unanswered question, and then a `close`. Its warnings go, and it leaves the waiting requests for good, along with any answers that it gave them.
- For each that it **gains**, it gets an `open`. It has no part in requests that were already waiting, and its warnings on earlier versions are ignored.

This only decides what the go-between sends. A helper runs with your rights, and can still read your files itself.

## Renaming a document
`{"type":"rename","doc":"a.txt","to":"b.txt"}` gives an open document a new name. It keeps its text and its version, and the old name is no longer open.
- Its warnings stay, and follow the text, until their helper replaces them under the new name. The editor gets a fresh list under the new name, and none under the old. Late warnings under the old name are ignored.
- Its requests wait on, with their deadlines and the answers that they have. A question that a helper already has isn't canceled or asked again.
- Each helper that's ready gets a `close` for the old name, and then an `open` for the new one. The others get that `open` after their hello.
- **The new name decides which helpers cover it.** One that covers just the old name loses the document, and one that covers just the new name gains it, as by an `assign`.
- If another document is open under the new name, it's closed first, as by a `close`.

Renaming an open document to its own name does nothing. If the document isn't open, or the message is invalid, the editor gets one `error`. If `to` can be read and names an open document, **that one is closed,** since the editor has replaced its text, and the error names it. Otherwise the error names no document, and nothing changes.

## When the go-between is held up
The go-between does one thing at a time, and a helper shouldn't be blamed for that. So helpers are timed by **the helpers' clock**, which runs only while the go-between is waiting. Time in which it's busy, or paused as by Ctrl-Z, doesn't count, and the reply is late instead.

A helper that hasn't answered by the deadline has a **miss**. It's restarted if it keeps missing and stays silent for 30 s, or if it's far behind in its reading for 30 s. The deadline and both of those times are on the helpers' clock. NOTES.md has the exact rules.

**The limit is 10 s:** the go-between's own work can put a reply off by that much past its deadline. It then finishes the work in hand, reads from the helpers once more, and replies with the answers that it has. That takes up to about a second, or longer for a huge message. A helper that hasn't answered by then is `missing`, but gets no miss.

A pause can be of any length. One that begins during a wait costs a helper 20 ms at most, and takes nothing from the limit. One that begins in the middle of some work looks like more work, so no unbroken stretch takes more than 5 s from the limit.

## Known limits
- Patterns aren't .gitignore's. After `**`, `!acme/secret/**` leaves out `acme/secret/k.env`, but `!acme/secret/`, `!acme/secret` and `!*.env` don't. A list of just `!` patterns covers nothing, and a rename to `.env.bak` gets past `!**/*.env`.
- A helper can still read text that was queued for it before the editor was told `assigned`, and `assigned` can overtake an older reply.
- Fixes that only touch are both combined, even if two that each add a semicolon make `f();;`. Half a surrogate pair in a fix becomes U+FFFD, and a bare `NaN` costs a helper its whole line.
- A frozen helper isn't restarted if each request is canceled before its deadline. A slow one that obeys `cancel` and writes nothing can be taken for hung.
- One text that crashes a helper keeps it down for all documents. Renaming a large folder can get a slow helper restarted.
- During a flood of messages, a request that waits on a silent helper can take 10 s longer, and a broken helper is restarted much later.

## What's proved, and what's only tested
`stet prove` checks the proofs. They're about the hub (src/hub.stet), which is the part of the go-between that takes lines and events in and gives messages out. They're for calls that return, so they don't rule out a panic, and they say nothing of real time.

These jobs are **only tested**, and the proofs below rely on them:
- Passing each `open` and `change` on to the helpers, with the right text and version. A fix or a warning is in the right place only if its helper had the right text.
- Reading and writing messages. That includes which lines are requests, which document an invalid line names, and dropping just the malformed items of a line.
- Everything to do with the event loop and processes.

### Requests
**Proved:**
- Each line that's read as a request, valid or not, has had exactly one reply handed out or queued, or is still waiting. No other line gets one.
- A request isn't refused if its document is open, its span fits and its id is free.
- Its deadline on the helpers' clock, and its limit of 10 s of work, are set when it's read, and are never put off.
- It doesn't wait on once it's canceled, or once that deadline is seen to have passed.

**Only tested:** routing by topic, not replying or canceling too soon, ending the wait at the limit, measuring the waits and the work, and waking up in time.

### Fixes
**Proved:**
- The text that the hub keeps is the one that the editor opened, with each of its changes. A line about one document leaves the others' texts and warnings alone.
- A change that doesn't follow on, doesn't fit or is invalid closes its document, if the name can be read.
- When a reply is made, each fix in it is the whole of one that a helper suggested, and no change has touched it since the version that the helper was asked about.
- That fix is on the very bytes that it covered then, and not on another copy of them. An insertion is between the same two bytes.
- Every suggestion in a recorded answer is offered if it was valid and no change has touched it.
- Combined fixes never overlap and are never taken in part, and a fix is left out only because of an overlap.

**Only tested:** keeping an answer with its request and with the version that was asked about, removing duplicates, priority and order, and naming the right helpers.

### Warnings
**Proved:**
- A ready helper's warnings on a document that it covers are stored, even if they're late. Their version can't be older than that of its last warnings, or from before it gained the document or the document got its name.
- A warning on the current version is dropped if it's outside the text or cuts a character in two.
- Nothing that a helper says, and no crash or restart, changes another's warnings.
- When warnings are sent, each stored one that was valid is shown if any of its own bytes are left, from the first of those to the last. An empty one is beside a byte that it was beside. Every warning that's shown is a stored one, placed in that way.
- A list that's due is handed out unless it's just the one that's recorded as the last for its document, and a list is recorded only as it's handed out.

**Only tested:** that the editor's own messages bring a list even so, that its last list is right once things are quiet, removing duplicates, order, and naming the right helpers.

### Covering documents
**Proved:**
- A document's text, changes and questions are queued for a helper only if it covers that document then.
- No warning or answer of a helper's is kept on a document that it doesn't cover, and no request on one waits for it.
- Only an `assign` changes a helper's list, and just that of the helper that it names.
- An `assign` leaves every text, and every other helper's warnings and answers, as they were. It doesn't disturb the warnings or the requests on a document that the helper keeps.
- A request on a document that the helper loses waits on without it, or has its reply at once if nobody else is awaited.

**Only tested:** which names a list of patterns covers, reading `--docs`, and sending the `cancel`, the `close`, the `open`, the `assigned` and the fresh list of warnings.

### Renames
**Proved:**
- A renamed document has the same text and version, and the same warnings from each helper that covers both names. The old name is no longer open.
- Each of its requests waits on under the new name, with the same deadline and answers, less the helpers that don't cover that name. If that leaves nobody to wait for, it has its reply at once.
- No request waits on the document that it replaced. Every document that the rename doesn't name keeps its text, warnings and requests.
- The go-between's own version for a renamed document is above any that it has given a document. Warnings on a lower one are ignored, since they're about whatever had the name before.
- Renaming an open document to its own name changes nothing.
- A rename that's invalid, or whose document isn't open, closes any document under the `to` that was read, and queues one error that names it. It leaves every other document and its requests alone.

**Only tested:** that the replies on a replaced document say `canceled`, and sending the `cancel`, the `close` and the `open`.

### Restarts
**Proved:**
- When a helper's hello is accepted, the current text of every document that it covers is queued for it.
- A helper is taken for hung only as it misses a deadline, and only if it has a miss from 30 s or more before, both by the helpers' clock.
- Each line that the hub gets from a helper clears its misses.

**Only tested:** counting three misses, giving no miss when the limit ends a wait, doubling the 30 s, and that a hung helper does get restarted.

## The tests
`stet test --scripts` runs them all. These are the main ones:
- src/hub/ has the tests of each of the hub's rules, beside the code for that rule.
- src/model.tests plays generated sessions, and compares every reply, question and list of warnings with a plain model's. They have two documents, three topics, characters of every width, empty spans, fixes with two edits, closes, renames, cancels, crashes, reassignments, and an editor that makes mistakes and stops reading.
- src/coverage.tests compares the matching of patterns with a plain version's, on all short patterns and names made of a few pieces.
- src/hangs.tests compares which helpers are taken for hung, and when, with another plain model. test/hangs.py hangs real ones.
- src/main.tests and src/supervisor.tests run the event loop and the helpers on a simulated machine, and pause the go-between at many points.
- test/held_up.py keeps the real program busy, pauses it and floods it from both sides.
- test/processes.py uses real pipes, signals, broken helpers and large inputs. It checks that 100,000 fixes are combined quickly in any order, and that 100,000 fixes or warnings are moved quickly through 20,000 changes. It also reassigns 50,000 documents that have requests waiting, and renames a document with 100,000 warnings 20,000 times.

## Speed
The go-between's own work holds up other replies. On one machine, an answer of 100,000 fixes took about 0.1 s, and one of 700,000, near the limit for a line, took 1.5 s. A malformed item about doubles that. A change costs more in a longer text: a "replace all" of 100,000 in 10 MB took 6 s, and a request that's sent after it isn't read until then. An `assign` may try each of its patterns on each open document, and 1,000 wildcard patterns on 10,000 documents took about 1 s. A `rename`, like a `close`, looks through all the waiting requests: renaming 10,000 documents that each had one took 0.4 s, and 50,000 took 18 s.
