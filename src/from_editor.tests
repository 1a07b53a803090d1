import ./messages { Ask, Cancel, Change, Close, Open }
import ./samples { span }

test "each message from the editor is read" {
  expect read_line(`{"type":"open","doc":"a","version":1,"text":"x\ny"}`)
    == :open(Open { doc: "a", version: 1, text: "x\ny" })
  expect read_line(`{"type":"change","doc":"a","version":2,"span":{"start":0,"end":1},"text":""}`)
    == :change(Change { doc: "a", version: 2, span: span(0, 1), text: "" })
  expect read_line(`{"id":7,"doc":"a","topic":"fix","type":"ask","extra":[]}`)
    == :ask(Ask { id: 7, doc: "a", topic: "fix" })
  expect read_line(`{"type":"cancel","id":7}`) == :cancel(Cancel { id: 7 })
  expect read_line(`{"type":"close","doc":"a"}`) == :close(Close { doc: "a" })
}

test "a request keeps its id however wrong the rest of it is" {
  line = each(
    `{"type":"ask","id":7}`,
    `{"type":"hover","id":7}`,
    `{"id":7}`,
    `{"type":"ask","id":7.0}`,
    `{"type":"ask","id":7,"doc":"\ud800"}`,
    `{"type":"ask","id":7,"doc":` + "[".repeat(20_000) + "]".repeat(20_000) + "}",
    `{"type":"ask","id":7,"doc":"a","topic":"fix","span":{"start":2,"end":1}}`,
    `{"type":"ask","id":7,"doc":"a","doc":"b","topic":"fix"}`,
  )
  expect read_line(line) fails :bad_request(:valid(7), _)
}

test "a change that can't be read still names its document" {
  line = `{"type":"change","doc":"a","version":2,"span":{"start":-1,"end":1},"text":""}`
  expect read_line(line) fails :bad_open_or_change("a", _)
}

test "a name is found in an invalid line, however that's laid out" {
  members = each(
    ` "doc" : "a" , "type" : "open" `,
    `"type":"open","d\u006fc":"\u0061"`,
    `"type":"open","doc":"b","doc":"a"`,
    `"type":"open","\ud800":{"doc":"b"},"doc":"a","text":"\"doc\":\"b\""`,
    `"type":"open","text":` + "[".repeat(20_000) + "]".repeat(20_000) + `,"doc":"a"`,
  )
  expect read_line(each("", " ", "\u{feff}") + "\{{members}} ") fails :bad_open_or_change("a", _)
}

test "other lines are only complained of" {
  line = each("", "[]", `{"id":7`, `{"type":"close","id":7}`, `{"type":"ask","id":null}`)
  expect read_line(line) fails :other(_)
}

test "a request that isn't UTF-8 keeps its id" {
  line = concat([`{"type":"ask","id":7,"topic":"fix","doc":"`, [0xff], `"}`])
  expect read_line(line) fails :bad_request(:valid(7), _)
}

test "a request keeps its id whatever one of its fields holds" (id: Int, sample: json.Sample) {
  name = each("doc", "topic", "span", "combine", "extra")
  line = `{"type":"ask","id":` + "{id},\"{name}\":{json.encode(sample.tree())}}"
  expect read_line(line) fails :bad_request(:valid(found), _) and found == id
}

test "a text or a topic with half a surrogate pair is refused, and not altered" {
  half = each(`\udce9`, `\ud83d`, `\ude00\ud83d`)
  expect read_line(
    `{"type":"open","doc":"a","version":1,"text":"` + half + `"}`
  ) fails :bad_open_or_change("a", _)
  change = `{"type":"change","doc":"a","version":2,"span":{"start":0,"end":0},"text":"`
  expect read_line(change + half + `"}`) fails :bad_open_or_change("a", _)
  expect read_line(`{"type":"ask","id":7,"doc":"a","topic":"` + half + `"}`) fails :bad_request(
    :valid(7),
    _,
  )
}

test "every whole character is read as itself, however it's written" {
  expect read_line(`{"type":"close","doc":"\ud83d\ude00\ufffd\\udce9é"}`)
    == :close(Close { doc: "\u{1f600}\u{fffd}\\udce9é" })
}

test "an ask's id isn't valid in quotes, however large it is" {
  id = each(
    `"7"`,
    `"9007199254740991"`,
    `"9007199254740992"`,
    `"-9007199254740992"`,
    `"-9223372036854775808"`,
  )
  line = `{"type":"ask","doc":"a","topic":"fix","id":` + id + "}"
  expect read_line(line) fails :bad_request(:invalid(written), _) and written == id
}

test "a string id comes back as the same string, however it was escaped" {
  line = concat([`{"type":"ask","id":"\u00e9\/\ud800`, [0xff], `"}`])
  expect read_line(line) fails :bad_request(:invalid("\"é/\\ud800\u{fffd}\""), _)
}

test "a string isn't an integer id on any other line either" {
  id = each(
    `"7"`,
    `"9007199254740991"`,
    `"9007199254740992"`,
    `"-9007199254740992"`,
    `"-9223372036854775808"`,
  )
  kind = each(`"type":"cancel",`, `"type":"hover",`, `"type":7,`, "")
  expect read_line(`{` + kind + `"id":` + id + "}") fails :other(_)
}
