# Reviews

## 2027-01-08, at b139ad3
One bug was found. It was seen in the built program, with the default deadline of 1 s unless another is given.

### Bug: a helper that answers in time is called missing if the go-between is busy
**Input.** The editor asks on a small document, and then does a "replace all" in a large one that the helper doesn't cover. The helper answers after 0.1 s.

    python3 - <<'END' | tmp/advisers --docs a=d --helper 'a=tmp/wordcheck --delay 100ms --replace teh=the'
    import json, time
    def send(*messages): print("\n".join(map(json.dumps, messages)), flush=True)
    send(dict(type="open", doc="d", version=1, text="teh cat"),
         dict(type="open", doc="big", version=1, text="x" * 100_000_000))
    time.sleep(3)
    send(dict(type="ask", id=1, doc="d", topic="fix"))
    time.sleep(0.05)
    send(*[dict(type="change", doc="big", version=i + 2, text="yy",
                span=dict(start=20 * i, end=20 * i + 1)) for i in range(600)])
    END

**The right answer.** `a` answered, with "the" on 0..3, as it does when there's just one change. The reply may be late: README.md says that the go-between's own work "comes on top" of the deadline, and "holds up other replies". Nothing allows that work to lose an answer.

**What it did.** `"answered":[],"missing":["a"],"suggestions":[]`, in three runs of three. It takes a load that keeps the go-between busy until the deadline, so a faster machine may need a larger text. The same was seen in these forms:
- **A helper that has just answered is killed as hung,** against rule 8. `a` missed two requests, and 30 s later answered a third in 0.05 s, during 600 changes to 50 MB. It was `down` with "it stopped answering". Without the changes, it was left running.
- **A helper gets no time at all.** With the `ask` written right after those 600 changes, the question reached `a` after 2 s. It answered at once, and was missing.
- **One helper's answer costs another's.** While `b`'s 700,000 fixes for another request were merged, `a` answered at 0.5 s, and was missing.
- **Smaller texts do it too.** 600 changes to 10 MB lost a one-fix answer with `--deadline 200ms`. With 1 s, 5,000 changes to 10 MB lost an answer of 5,000 fixes that otherwise takes 0.12 s.

### For the owner to decide
These follow README.md and NOTES.md, but could hurt a user. Each was seen.
1. **After a rename onto an open name, checking the version isn't enough.** `d` is "keep this" and `e` is "teh cat", both at version 1. A reply on `e` is on its way as the editor renames `d` to `e`. It's `done`, for version 1, which is `e`'s current one, and applying it makes "thep this". Should README.md tell an editor to ignore replies on a document that it has replaced?
2. **A helper can read a document after it has lost it.** One that was behind in reading got a document's whole text over a second after the editor was told `assigned` for the list `[]`. Should unsent text be withdrawn? Likewise an unsent question kept its old name after a rename, though the ticket says "One that's yet to be sent has the new name".
3. **A name alone decides who reads a text.** With `acme/**` and `!**/*.env`, the helper was sent `acme/.env` once that was renamed `acme/.env.bak`, and was sent `acme/../globex/x`. Renaming `acme/t` to `globex/t` handed it to the other client's helper, and its waiting request was `done` with nobody answered or missing. See the open question in NOTES.md.
4. **`"warnings":null` leaves outdated warnings showing,** since the line is skipped. That's how Go writes a nil list, and `"suggestions":null` is read as empty. A bare `NaN` or a raw tab in one item also costs the whole line.
5. **Some fixes that are offered would damage the text.** One whose text is half a surrogate pair inserts U+FFFD, with no `garbled`. One for `teh` is offered in `tehran`, which the owner has already accepted.
6. **Renaming a folder can restart a healthy helper.** With 50 documents of 50 KB, and a helper that takes 2 s on each `open`, it was `down` after 30 s with "it stopped reading its input", while it was still reading and reporting.
7. **Renames are slow while many requests wait,** as README.md says: 17 s for 50,000 documents with one each.

### Tried, with nothing found
- 60,000 random steps through real pipes, against a separate model that tracks each character: opens, changes, closes, renames, assigns, late warnings and answers, and crashes. Every reply, list of warnings and helper's copy of the text agreed.
- Odd lines from both sides: ids and versions at their limits, repeated fields, deep nesting, broken UTF-8, CR LF, a byte-order mark, and names that are empty or hold NUL.
- Helpers that flood, close a stream, answer and exit, can't be run, ignore SIGTERM or leave a child behind, and `advisers` as its own helper.
- Signals, including SIGKILL, an editor that doesn't read, full and closed streams, extreme deadlines, and 2,000 requests on 100 MB.

### What's called proved
In a scratch copy, all 226 claims still held with two slips planted: sending helpers the editor's versions in `open` and `change`, and replying `done` in place of `canceled` when a document is closed or replaced. The first would let late warnings land on the wrong text, which README.md called proved never to happen. README.md now names both as only tested.

## 2027-01-08, second review, at 5c758c2
This looked where the first didn't. It found one bug, which needs a rare pair of names. The code hasn't changed, so the first review's bug is still open.

### Bug: a name that isn't UTF-8 closes a different document
**Input.** A document with U+FFFD in its name is open, and has a request waiting. The editor then opens another file, whose name has a Latin-1 `é`, and writes that byte as it is.

    printf '%b\n' '{"type":"open","doc":"caf\\ufffd","version":1,"text":"teh"}' \
      '{"type":"ask","id":1,"doc":"caf\\ufffd","topic":"fix"}' \
      '{"type":"open","doc":"caf\0351","version":1,"text":"other"}' |
      tmp/advisers --helper 'a=tmp/wordcheck --delay 200ms --replace teh=the'

**The right answer.** An error that names no document, and then `done`, with "the" on 0..3. That's what happens if the bad name is written `caf\udce9`. NOTES.md says that such a name is invalid, and README.md that "a line about one document leaves the others' texts and warnings alone".

**What it did.** The error named the first document, which was closed, and the request was `canceled`. A `change` with the bad name does the same. If no such document is open, the error still tells the editor to open that name "again", though it never used it.

### The first review's bug, with no load
Stopping the go-between, as Ctrl-Z in a terminal editor would, also gets a healthy helper blamed.
- It was stopped for 1.5 s, while a helper began an answer of 2,000 fixes at 0.2 s. That helper was missing. An answer of 500 fixes, which fits in the pipe, was used.
- It was stopped for 33 s, just after two opens of 2 MB. A helper that had read all that it was given was then restarted, with "it stopped reading its input".

### For the owner to decide
These follow README.md and NOTES.md, but could hurt a user. Each was seen.
1. **A rename that's refused leaves the wrong text under the new name.** `d` is "keep this", and `e` is "teh cat" at version 2. The editor changes `d` with half a surrogate pair, which closes it, and renames it to `e` before it reads the error. Neither error names `e`, so its version 3 was applied to "teh cat", and "the" was offered on 0..3 of the current version. Should README.md tell an editor to open `to` again after such an error?
2. **A pattern that's written as for .gitignore leaves nothing out.** After `**`, each of `!acme/secret/`, `!acme/secret` and `!*.env` still gave the helper `acme/secret/k.env`. And `!**/*.env` by itself covers nothing at all. There's no warning of either.
3. **Two forms of one fix are both combined.** On `f()`, one helper replaces 0..3 with `f();`, and another inserts `;` at 3. They only touch, so the combined edits make `f();;`.
4. **One document can keep a helper down for all of them.** A helper that crashed on one open text was restarted ten times in 40 s, and answered none of 40 requests on another. Nothing tells the editor which document it is.
5. **The rule for hung helpers can err both ways.** A frozen helper was never restarted in 64 s of typing, since the editor canceled each of 80 requests at 0.8 s, and its warnings just stopped being updated. A healthy one that needs 1.2 s and obeys `cancel` was killed on the third of three requests, though it was idle between them. Should README.md tell a helper's author to answer even a canceled question?
6. **The same list of warnings is sent over and over.** After a "replace all" of 12,000 words in 96 KB, two `wordcheck`s reported on every version. The editor got 17,996 lists, or 19 GB, and all but 14 repeated the one before. For those 108 s the go-between used a whole core, and every request on another document had a helper missing. Much of that is due to `wordcheck`, which doesn't skip outdated versions, and is offered as the helper to copy.
7. **`assigned` can overtake an older reply.** After two `assign`s in one write, the editor was told that `a` had its new list, `[]`, and then got a reply with `a`'s fix.

### Tried, with nothing found
- 4,000 random lists of patterns against a separate matcher, on 456 names with wide characters, backslashes and line breaks.
- Sockets in place of pipes, non-blocking streams, inherited signals that are blocked or ignored, few descriptors, and the program's file and folder deleted while it runs.
- A helper that runs `kill 0`, one's daemon while another crashes, eight that ignore SIGTERM, one that closes its input behind a backlog, and one that answers and crashes during typing.
- In real time, a helper that catches up after 25 s, and the doubling of a hung one's 30 s.
- 53 odd JSON values, in and beside a helper's items and in requests. Each good item was kept, unless bytes outside the items weren't UTF-8, and each request had one reply. The limit of 64 MiB counts the line break, and a version can't be over 2^56.
- 60,000 rounds of open, change, ask and close, and 100 helpers in crash loops, with no growth in memory or descriptors. A text of 130 MiB, and a helper that's 300,000 changes behind.
