# Notes

## Open questions
- Should typing right beside a fix drop it? SPEC.md drops a fix when "the text it covers has changed", so today it's kept: a fix for `teh` survives the word growing into `tehran`. A fix that only inserts covers no text, and is dropped by any change that touches its place.
- Should a crashed helper's warnings be cleared? Today they stay, and follow the text, until the restarted helper replaces them. So one that never comes back leaves its last warnings until the document is closed.

## Rules that must always hold
1. Every request of mine gets exactly one reply, even if I cancel it or a helper dies.
2. I'm never offered a fix for text that has changed since the helper saw it.
3. Fixes that overlap are never combined.
4. One helper's new warnings never erase another's.
5. A late warning points at the text that it was about.
6. A helper that crashes comes back with my current text, and no helper keeps me waiting past the deadline.
