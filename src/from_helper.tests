import ./messages { Hello }
import ./samples { put, span }

test "an item is read as leniently beside a malformed one as it is alone" {
  line =
    `{"suggestions":[{"title":"t","edits":null}` + each("", ",7") + `],"id":1.0,"type":"answer"}`
  expect read_line(each("", "\u{feff}") + line).message
    == :answer(HelperAnswer { id: 1, suggestions: [Suggestion { title: "t" }] })
}

// A title, and whether it's a fix.
type Idea = (Text, Bool)

test "a helper may write any empty list as null" (words: List<Text>, ideas: List<Idea>, id: Size) {
  found = words.map(word => Warning { span: span(0, 1), message: word })
  suggested = ideas.map(((title, is_fix)) => {
    Suggestion { title, edits: if is_fix { [put(0, 1, title)] } else { [] } }
  })

  message = each(
    FromHelper.hello(Hello { topics: words }),
    :warnings(HelperWarnings { doc: "d\u{fffd}", version: id, warnings: WarningList(found) }),
    :answer(HelperAnswer { id, suggestions: suggested }),
  )
  var line = json.encode(message)
  for name in ["topics", "warnings", "suggestions", "edits"] {
    line = line.replace("\"{name}\":[]", "\"{name}\":" + each("null", " null "))
  }

  expect read_line(line) == Reading { message }
}
