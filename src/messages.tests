import ./samples { put, span }

test "each message from the editor is read" {
  expect read_from_editor(`{"type":"open","doc":"a","version":1,"text":"x\ny"}`)
    == :open(Open { doc: "a", version: 1, text: "x\ny" })
  expect read_from_editor(
    `{"type":"change","doc":"a","version":2,"span":{"start":0,"end":1},"text":""}`
  ) == :change(Change { doc: "a", version: 2, span: span(0, 1), text: "" })
  expect read_from_editor(`{"id":7,"doc":"a","topic":"fix","type":"ask","extra":[]}`)
    == :ask(Ask { id: 7, doc: "a", topic: "fix" })
  expect read_from_editor(`{"type":"cancel","id":7}`) == :cancel(Cancel { id: 7 })
  expect read_from_editor(`{"type":"close","doc":"a"}`) == :close(Close { doc: "a" })
}

test "a request keeps its id however wrong the rest of it is" {
  line = each(
    `{"type":"ask","id":7}`,
    `{"type":"hover","id":7}`,
    `{"id":7}`,
    `{"type":"ask","id":7.0}`,
    `{"type":"ask","id":7,"doc":"\ud800"}`,
    `{"type":"ask","id":7,"doc":` + "[".repeat(20_000) + "]".repeat(20_000) + "}",
    `{"type":"ask","id":7,"doc":"a","topic":"fix","span":{"start":2,"end":1}}`,
    `{"type":"ask","id":7,"doc":"a","doc":"b","topic":"fix"}`,
  )
  expect read_from_editor(line) fails :request(:valid(7), _)
}

test "a change that can't be read still names its document" {
  line = `{"type":"change","doc":"a","version":2,"span":{"start":-1,"end":1},"text":""}`
  expect read_from_editor(line) fails :new_text("a", _)
}

test "a name is found in an invalid line, however that's laid out" {
  members = each(
    ` "doc" : "a" , "type" : "open" `,
    `"type":"open","d\u006fc":"\u0061"`,
    `"type":"open","doc":"b","doc":"a"`,
    `"type":"open","\ud800":{"doc":"b"},"doc":"a","text":"\"doc\":\"b\""`,
    `"type":"open","text":` + "[".repeat(20_000) + "]".repeat(20_000) + `,"doc":"a"`,
  )
  expect read_from_editor(each("", " ", "\u{feff}") + "\{{members}} ") fails :new_text("a", _)
}

test "other lines are only complained of" {
  line = each("", "[]", `{"id":7`, `{"type":"close","id":7}`, `{"type":"ask","id":null}`)
  expect read_from_editor(line) fails :other(_)
}

test "a message is written on one line" {
  reply = ToEditor.reply(Reply { id: :valid(7), status: :refused, reason: "a\nb" })
  expect to_lines([reply]) == `{"type":"reply","id":7,"status":"refused","reason":"a\nb"}` + "\n"
}

test "a request that isn't UTF-8 keeps its id" {
  line = concat([`{"type":"ask","id":7,"topic":"fix","doc":"`, [0xff], `"}`])
  expect read_from_editor(line) fails :request(:valid(7), _)
}

test "a request keeps its id whatever one of its fields holds" (id: Int, sample: json.Sample) {
  name = each("doc", "topic", "span", "combine", "extra")
  line = `{"type":"ask","id":` + "{id},\"{name}\":{json.encode(sample.tree())}}"
  expect read_from_editor(line) fails :request(:valid(found), _) and found == id
}

test "a text or a topic with half a surrogate pair is refused, and not altered" {
  half = each(`\udce9`, `\ud83d`, `\ude00\ud83d`)
  expect read_from_editor(
    `{"type":"open","doc":"a","version":1,"text":"` + half + `"}`
  ) fails :new_text("a", _)
  change = `{"type":"change","doc":"a","version":2,"span":{"start":0,"end":0},"text":"`
  expect read_from_editor(change + half + `"}`) fails :new_text("a", _)
  expect read_from_editor(`{"type":"ask","id":7,"doc":"a","topic":"` + half + `"}`) fails :request(
    :valid(7),
    _,
  )
}

test "every whole character is read as itself, however it's written" {
  expect read_from_editor(`{"type":"close","doc":"\ud83d\ude00\ufffd\\udce9é"}`)
    == :close(Close { doc: "\u{1f600}\u{fffd}\\udce9é" })
}

test "an item is read as leniently beside a malformed one as it is alone" {
  line =
    `{"suggestions":[{"title":"t","edits":null}` + each("", ",7") + `],"id":1.0,"type":"answer"}`
  expect read_from_helper(each("", "\u{feff}") + line).message
    == :answer(Advice { id: 1, suggestions: [Suggestion { title: "t" }] })
}

test "an ask's id isn't valid in quotes, however large it is" {
  id = each(`"7"`, `"9007199254740992"`, `"-9223372036854775808"`)
  line = `{"type":"ask","doc":"a","topic":"fix","id":` + id + "}"
  expect read_from_editor(line) fails :request(:invalid(written), _) and written == id
}

test "a string isn't an integer id on any other line either" {
  id = each(`"7"`, `"9007199254740992"`, `"-9223372036854775808"`)
  kind = each(`"type":"cancel",`, `"type":"hover",`, `"type":7,`, "")
  expect read_from_editor(`{` + kind + `"id":` + id + "}") fails :other(_)
}

// A title, and whether it's a fix.
type Idea = (Text, Bool)

test "a helper may write any empty list as null" (words: List<Text>, ideas: List<Idea>, id: Size) {
  found = words.map(word => Warning { span: span(0, 1), message: word })
  suggested = ideas.map(((title, is_fix)) => {
    Suggestion { title, edits: if is_fix { [put(0, 1, title)] } else { [] } }
  })

  message = each(
    FromHelper.hello(Hello { topics: words }),
    :warnings(Findings { doc: "d\u{fffd}", version: id, warnings: found }),
    :answer(Advice { id, suggestions: suggested }),
  )
  var line = json.encode(message)
  for name in ["topics", "warnings", "suggestions", "edits"] {
    line = line.replace("\"{name}\":[]", "\"{name}\":" + each("null", " null "))
  }

  expect read_from_helper(line) == Reading { message }
}
