fn check(patterns: [Pattern], covered: [Str], uncovered: [Str]) {
  coverage = Coverage.new(patterns)
  for doc in covered { expect coverage.covers(doc) }
  for doc in uncovered { expect not coverage.covers(doc) }
}

test "a part that's just ** matches any number of parts" {
  check(["**/*.py"], ["a.py", "x/y/a.py", "/x/.py"], ["a.PY", "a.py/b"])
  check(["acme/**"], ["acme", "acme/x/y", "acme/../x"], ["acme2/x", "./acme/x", "/acme/x"])
}

test "other stars and question marks stay within one part" {
  check(["*.py"], ["a.py"], ["x/a.py"])
  check(["?.c"], ["é.c", "\u{1f600}.c"], [".c", "ab.c", "/.c", "e\u{301}.c"])
  check(["a**b"], ["axb", "ab"], ["a/b"])
  check(["***"], ["", "a"], ["a/b"])
}

test "everything else matches only itself" {
  check(["[a].c"], ["[a].c"], ["a.c"])
  check([`[a]{b,c}*`], [`[a]{b,c}`], ["ab"])
  check([`a\*`], [`a\`, `a\b`], ["a*"])
  check(["a/"], ["a/"], ["a", "a//"])
}

test "the last pattern that matches decides" {
  check(["acme/**", "!**/*.env", "acme/demo.env"], ["acme/a.py", "acme/demo.env"], ["acme/x/.env"])
  check(["!*.env"], [], ["a.env", "a.py", "!a.env"])
  check(["**", "!!a"], ["a"], ["!a"])
  check([], [], ["", "a"])
}

test "many stars don't make a match slow" {
  check(["*a".repeat(30) + "b"], [], ["a".repeat(4_000)])
  check(["**/a/".repeat(30) + "b"], [], ["a/".repeat(4_000)])
}

test "a helper with no list of its own covers any name" (doc: Text) {
  expect Coverage.everything().covers(doc)
}

// These two try every way to match.
fn plainly_matches(pattern: [Text], name: [Text]) -> Bool {
  first = pattern.first() else return name.is_empty()
  if first == "**" {
    return plainly_matches(pattern[1..], name)
      or (name.size > 0 and plainly_matches(pattern, name[1..]))
  }

  name.size > 0
    and plainly_matches_part(first.char_list(), name[0].char_list())
    and plainly_matches(pattern[1..], name[1..])
}

fn plainly_matches_part(pattern: [Char], part: [Char]) -> Bool {
  first = pattern.first() else return part.is_empty()
  if first == '*' {
    return plainly_matches_part(pattern[1..], part)
      or (part.size > 0 and plainly_matches_part(pattern, part[1..]))
  }

  part.size > 0
    and (first == '?' or first == part[0])
    and plainly_matches_part(pattern[1..], part[1..])
}

// Every list of from 1 to `most` of the pieces.
fn lists_of(pieces: [Text], most: Int) -> List<List<Text>> {
  var lists = List<List<Text>>()
  for piece in pieces {
    lists.push([piece])
    if most > 1 {
      lists.append(lists_of(pieces, most - 1).map(rest => rest + [piece]))
    }
  }

  lists
}

test "every short list of parts is matched as a plain version does" {
  names = lists_of(["a", "b", ""], 4)
  for pattern in lists_of(["a", "b", "*", "**"], 5) {
    coverage = Coverage.new([pattern.join("/")])
    for name in names {
      expect coverage.covers(name.join("/")) == plainly_matches(pattern, name)
    }
  }
}

test "every short part is matched as a plain version does" {
  names = lists_of(["a", "€", `\`], 4).map(chars => chars.join("")) + [""]
  for chars in lists_of(["a", "€", `\`, "*", "?"], 5) {
    pattern = chars.join("")
    coverage = Coverage.new([pattern])
    for name in names {
      expect coverage.covers(name) == plainly_matches([pattern], [name])
    }
  }
}
