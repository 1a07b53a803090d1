// Which documents a helper covers. Names are compared as they're written, and aren't resolved.
import glob

pub type Pattern = Text where it != "" and it != "!", "a pattern can't be empty or a lone !"

// What's between two slashes of a pattern. A wildcard is in the syntax of `glob.matches_wildcard`.
type PatternPart = any_parts | literal(Text) | wildcard(Text)

data Rule { includes: Bool, parts: List<PatternPart> }

pub type Coverage { rules: List<Rule> }

pub fn Coverage.new(patterns: [Pattern]) -> Coverage {
  Coverage { rules: patterns.map(pattern => Rule.new(pattern)) }
}

pub fn Coverage.everything() -> Coverage { Coverage.new(["**"]) }

pub fn Coverage.covers(self, doc: Str) -> Bool {
  name = doc.split('/').list()
  @rules.last_where(rule => rule.matches(name)) is some(last) and last.includes
}

fn Rule.new(pattern: Str) -> Rule {
  Rule {
    includes: not pattern.starts_with("!"),
    parts: pattern.trim_prefix("!").split('/').map(part => PatternPart.new(part)),
  }
}

fn PatternPart.new(written: Str) -> PatternPart {
  if written == "**" { return :any_parts }
  if not written.has('*') and not written.has('?') { return :literal(written) }
  :wildcard(written.replace(`\`, `\\`))
}

// After a mismatch, only the latest `**` takes another part, since it can take whatever an earlier
// one could. So no pattern takes exponential time.
fn Rule.matches(self, name: [Str]) -> Bool {
  var next = 0, at = 0
  var retry: (Int, Int)? = none
  while at < name.size {
    match @parts.get(next) {
      some(:any_parts) => retry = (next, at + 1)
      some(:literal(text)) if text == name[at] => at += 1
      some(:wildcard(wildcard)) if glob.matches_wildcard(wildcard, name[at]) => at += 1
      else => {
        (next, at) = retry else return false
        continue
      }
    }

    next += 1
  }

  @parts[next..].all(part => part is :any_parts)
}
