// The message format. Each message is a line of JSON, whose "type" names its case. A `version` that
// goes to or comes from a helper is a stamp (see open_doc.stet), and not the editor's.
import json { Json, RawJson }
import ./combining { Combined }
import ./coverage { Pattern }
import ./spans { Span }
import ./suggestions { Offer, Suggestion }
import ./warnings { MergedWarning, Warning }

pub type FromEditor =
  | open(Open)
  | change(Change)
  | close(Close)
  | rename(Rename)
  | ask(Ask)
  | cancel(Cancel)
  | assign(Assign)

pub type ToHelper = open(Open) | change(Change) | close(Close) | ask(Question) | cancel(Cancel)
pub type FromHelper = hello(Hello) | warnings(HelperWarnings) | answer(HelperAnswer)
pub type ToEditor = reply(Reply) | warnings(AllWarnings) | helper(HelperNews) | error(Complaint)

pub FromEditor is Json { tag = :member("type") }
pub ToHelper is Json { tag = :member("type") }
pub FromHelper is Json { tag = :member("type") }
pub ToEditor is Json { tag = :member("type") }

pub data Open { doc: Text, version: Size, text: Text }
pub data Change { doc: Text, version: Size, span: Span, text: Text }
pub data Close { doc: Text }
pub data Rename { doc: Text, to: Text }
pub data Cancel { id: Int }
pub data Assign { name: Text, docs: List<Pattern> }

// Without a span, these are about the whole document.
pub data Ask { id: Int, doc: Text, topic: Text, span: Span? = none, combine: Bool = false }
pub data Question { id: Int, doc: Text, topic: Text, span: Span? = none }

pub data Hello { topics: List<Text> = [] }
pub data HelperWarnings { doc: Text, version: Size, warnings: WarningList }
pub data HelperAnswer { id: Int, suggestions: List<Suggestion> = [] }

// It may be written as null, like any empty list. A default would also let it be left out.
pub type WarningList = distinct List<Warning>

pub WarningList is StandIn {
  fn stand_in(self) -> List<Warning>? { @value }
  fn from_stand_in(take list: List<Warning>?) -> WarningList? { WarningList(take list else []) }
}

pub type Status = done | canceled | refused

// An id that isn't valid is kept as JSON, so that its refusal loses none of it.
pub type RequestId = valid(Int) | invalid(written: Text)

pub RequestId is StandIn {
  fn stand_in(self) -> RawJson {
    match self {
      :valid(id) => json.encode_raw(id)
      :invalid(written) => RawJson.read_json(written) else panic("an id is read from JSON")
    }
  }

  fn from_stand_in(take raw: RawJson) -> RequestId? { RequestId.of(raw.text()) }
}

pub fn RequestId.of(written: Str) -> RequestId {
  if not written.starts_with(`"`) and json.try_decode<Int>(written) is some(id) {
    return :valid(id)
  }

  :invalid(written)
}

// A reply that's done has a result, and any other has a reason.
pub data Reply { id: RequestId, status: Status, result: Results? = none, reason: Text? = none }

pub data Results {
  version: Size,
  answered: List<Text>,
  missing: List<Text>,
  suggestions: List<Offer>,
  combined: Combined? = none,
}

pub data AllWarnings { doc: Text, version: Size, warnings: List<MergedWarning> }

pub type HelperEvent = ready | down | garbled | assigned
pub data HelperNews { name: Text, event: HelperEvent, reason: Text? = none }

// If it names a document, the editor has to open that again.
pub data Complaint { doc: Text? = none, reason: Text }

pub fn to_lines<T: Json>(messages: [T]) -> Text {
  var lines = ""
  for message in messages {
    lines.add(json.encode(message))
    lines.push('\n')
  }

  lines
}
