# advisers
Presents several code-checking helpers to an editor as one. It sends every edit to all of them, asks each question of those that know its topic, and merges their answers by a deadline. Late results are moved onto the current text, and a helper that crashes is restarted with that text.

## Running it
    stet build -o tmp/advisers
    stet build src/wordcheck -o tmp/wordcheck

The editor starts `advisers`, and talks to it on standard input and output. `wordcheck` is a sample helper. Here the editor types "so " while two helpers are still thinking:

    tmp/advisers --deadline 2s \
      --helper 'typos=tmp/wordcheck --replace teh=the' \
      --helper 'pets=tmp/wordcheck --delay 200ms --replace cat=dog --replace teh=ten' <<'END'
    {"type":"open","doc":"a.txt","version":1,"text":"teh cat"}
    {"type":"ask","id":1,"doc":"a.txt","topic":"fix","combine":true}
    {"type":"change","doc":"a.txt","version":2,"span":{"start":0,"end":0},"text":"so "}
    END

The reply offers three fixes for "so teh cat", and combines the two that don't overlap, which make "so the dog".

A helper's command is split into words as a shell would, but no shell runs it. Helpers that are listed first have priority. The deadline is 1s by default.

## Messages
Each is one line of JSON, with a `type`. A `?` marks a field that may be left out.

- A **span** is `{"start":0,"end":3}`, in UTF-8 bytes from the top of the text, and leaves out `end`.
- An **edit** has a `span`, and the `text` to put in its place.
- A **warning** has `span`, `message` and `severity?`, which is `hint`, `warning` (the default) or `error`.
- A **suggestion** has `title` and `edits?`. With edits it's a fix, and otherwise it's plain advice. All the edits in a list refer to the same text, so apply them from the bottom of the text up.

| The editor sends | With | |
|-|-|-|
| `open` | `doc`, `version`, `text` | |
| `change` | `doc`, `version`, `span`, `text` | The version is one more than the last. |
| `close` | `doc` | |
| `ask` | `id`, `doc`, `topic`, `span?`, `combine?` | A request. The id is an integer, and the topic is any name that helpers know. |
| `cancel` | `id` | |

| The editor gets | With | |
|-|-|-|
| `reply` | `id`, `status` | `done` comes with a `result`, and `canceled` or `refused` with a `reason`. |
| `warnings` | `doc`, `version`, `warnings` | All the helpers' warnings, which replace the last list. |
| `helper` | `name`, `event`, `reason?` | A helper is `ready` or `down`, or has `garbled` a line. |
| `error` | `doc?`, `reason` | A line couldn't be used. If a document is named, it's closed now, so open it again. |

A `result` has the `version` that it's for, the helpers that `answered`, those that are `missing`, and the `suggestions`. After `"combine":true` it also has `combined`, with the indexes of the suggestions that were `used` and their `edits` by position. Each warning and suggestion lists the helpers that it's `from`.

A message can cross a change on its way, so **an editor should apply a fix only if the reply's version is its current one,** and should count on upward when it opens a document again. Fresh warnings follow every change.

| A helper sends | With | |
|-|-|-|
| `hello` | `topics?` | This comes first. It's then sent an `open` for each document. |
| `warnings` | `doc`, `version`, `warnings` | All of its warnings on that version, however old. |
| `answer` | `id`, `suggestions?` | For the text that it had when it read the `ask`. |

A helper gets the same five messages that the editor sends, but with the go-between's own versions and ids. It should exit when its input ends.

## What's proved
- A request that has been read has had exactly one reply, or is still waiting. None is left waiting once it's canceled, or once its deadline is seen to have passed.
- When a reply is made, each fix in it is the whole of one that a helper suggested, on the same bytes that it covered at the version that the helper was asked about.
- Combined fixes never overlap and are never taken in part, and a fix is left out only because of an overlap.
- Storing one helper's warnings leaves every other's as they were, and the merged list shows every stored warning.

The rest is only tested: reading and writing messages, routing, recording which version a helper was asked about, keeping the fixes that are still good, removing duplicates, where a moved warning lands, waking up on time, and everything to do with processes. src/model.tests plays generated sessions against the rules in NOTES.md, and test/processes.py uses real pipes, signals, broken helpers and large inputs.
