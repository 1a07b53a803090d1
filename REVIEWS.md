# Reviews

## 2027-01-08, at b139ad3
One bug was found. It was seen in the built program, with the default deadline of 1 s unless another is given.

### Bug: a helper that answers in time is called missing if the go-between is busy
**Input.** The editor asks on a small document, and then does a "replace all" in a large one that the helper doesn't cover. The helper answers after 0.1 s.

    python3 - <<'END' | tmp/advisers --docs a=d --helper 'a=tmp/wordcheck --delay 100ms --replace teh=the'
    import json, time
    def send(*messages): print("\n".join(map(json.dumps, messages)), flush=True)
    send(dict(type="open", doc="d", version=1, text="teh cat"),
         dict(type="open", doc="big", version=1, text="x" * 100_000_000))
    time.sleep(3)
    send(dict(type="ask", id=1, doc="d", topic="fix"))
    time.sleep(0.05)
    send(*[dict(type="change", doc="big", version=i + 2, text="yy",
                span=dict(start=20 * i, end=20 * i + 1)) for i in range(600)])
    END

**The right answer.** `a` answered, with "the" on 0..3, as it does when there's just one change. The reply may be late: README.md says that the go-between's own work "comes on top" of the deadline, and "holds up other replies". Nothing allows that work to lose an answer.

**What it did.** `"answered":[],"missing":["a"],"suggestions":[]`, in three runs of three. It takes a load that keeps the go-between busy until the deadline, so a faster machine may need a larger text. The same was seen in these forms:
- **A helper that has just answered is killed as hung,** against rule 8. `a` missed two requests, and 30 s later answered a third in 0.05 s, during 600 changes to 50 MB. It was `down` with "it stopped answering". Without the changes, it was left running.
- **A helper gets no time at all.** With the `ask` written right after those 600 changes, the question reached `a` after 2 s. It answered at once, and was missing.
- **One helper's answer costs another's.** While `b`'s 700,000 fixes for another request were merged, `a` answered at 0.5 s, and was missing.
- **Smaller texts do it too.** 600 changes to 10 MB lost a one-fix answer with `--deadline 200ms`. With 1 s, 5,000 changes to 10 MB lost an answer of 5,000 fixes that otherwise takes 0.12 s.

### For the owner to decide
These follow README.md and NOTES.md, but could hurt a user. Each was seen.
1. **After a rename onto an open name, checking the version isn't enough.** `d` is "keep this" and `e` is "teh cat", both at version 1. A reply on `e` is on its way as the editor renames `d` to `e`. It's `done`, for version 1, which is `e`'s current one, and applying it makes "thep this". Should README.md tell an editor to ignore replies on a document that it has replaced?
2. **A helper can read a document after it has lost it.** One that was behind in reading got a document's whole text over a second after the editor was told `assigned` for the list `[]`. Should unsent text be withdrawn? Likewise an unsent question kept its old name after a rename, though the ticket says "One that's yet to be sent has the new name".
3. **A name alone decides who reads a text.** With `acme/**` and `!**/*.env`, the helper was sent `acme/.env` once that was renamed `acme/.env.bak`, and was sent `acme/../globex/x`. Renaming `acme/t` to `globex/t` handed it to the other client's helper, and its waiting request was `done` with nobody answered or missing. See the open question in NOTES.md.
4. **`"warnings":null` leaves outdated warnings showing,** since the line is skipped. That's how Go writes a nil list, and `"suggestions":null` is read as empty. A bare `NaN` or a raw tab in one item also costs the whole line.
5. **Some fixes that are offered would damage the text.** One whose text is half a surrogate pair inserts U+FFFD, with no `garbled`. One for `teh` is offered in `tehran`, which the owner has already accepted.
6. **Renaming a folder can restart a healthy helper.** With 50 documents of 50 KB, and a helper that takes 2 s on each `open`, it was `down` after 30 s with "it stopped reading its input", while it was still reading and reporting.
7. **Renames are slow while many requests wait,** as README.md says: 17 s for 50,000 documents with one each.

### Tried, with nothing found
- 60,000 random steps through real pipes, against a separate model that tracks each character: opens, changes, closes, renames, assigns, late warnings and answers, and crashes. Every reply, list of warnings and helper's copy of the text agreed.
- Odd lines from both sides: ids and versions at their limits, repeated fields, deep nesting, broken UTF-8, CR LF, a byte-order mark, and names that are empty or hold NUL.
- Helpers that flood, close a stream, answer and exit, can't be run, ignore SIGTERM or leave a child behind, and `advisers` as its own helper.
- Signals, including SIGKILL, an editor that doesn't read, full and closed streams, extreme deadlines, and 2,000 requests on 100 MB.

### What's called proved
In a scratch copy, all 226 claims still held with two slips planted: sending helpers the editor's versions in `open` and `change`, and replying `done` in place of `canceled` when a document is closed or replaced. The first would let late warnings land on the wrong text, which README.md called proved never to happen. README.md now names both as only tested.
