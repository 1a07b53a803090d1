// Reads a helper's lines. A malformed warning or suggestion doesn't cost the others in its line.
import json { Json, RawJson }
import ./messages { FromHelper, HelperAnswer, HelperWarnings, WarningList }
import ./raw_lines { damage }
import ./suggestions { Suggestion }
import ./warnings { Warning }

// What can be used of a helper's line, and what's wrong with it. A blank line has neither.
pub data Reading { message: FromHelper? = none, flaw: Text? = none }

pub fn read_line(line: [u8]) -> Reading {
  if line.trim().is_empty() { return Reading {} }
  message = json.decode<FromHelper>(line) catch e {
    return Reading { message: without_malformed_items(line), flaw: "{e}" }
  }

  Reading { message }
}

// A helper's message, with its list of items left unread.
type Envelope = warnings(RawWarnings) | answer(RawAnswer)

Envelope is Json { tag = :member("type") }

data RawWarnings { doc: Text, version: Size, warnings: RawJson }

data RawAnswer { id: Int, suggestions: RawJson }

// Returns none if the line is invalid outside its items.
fn without_malformed_items(line: [u8]) -> FromHelper? {
  text = try raw_lines.json_with_damage_marked(line)
  envelope = json.decode<Envelope>(text) catch _ { return none }
  match envelope {
    :warnings(RawWarnings { doc, version, warnings: list }) => {
      good = try good_items<Warning>(list.text(), text)
      :warnings(HelperWarnings { doc, version, warnings: WarningList(good) })
    }
    :answer(RawAnswer { id, suggestions: list }) =>
      :answer(HelperAnswer { id, suggestions: try good_items<Suggestion>(list.text(), text) })
  }
}

// Returns none if `list` isn't a list, or if the line that it's part of is damaged elsewhere.
fn good_items<T: Json + Owned>(list: Str, line: Str) -> List<T>? {
  if not list.starts_with("[") or list.count(damage) < line.count(damage) { return none }
  var items = json.Parts.of(list), good = List<T>()
  while items.next_item() is some(written) {
    if not written.contains(damage) and json.try_decode<T>(written) is some(item) {
      good.push(item)
    }
  }

  good
}
