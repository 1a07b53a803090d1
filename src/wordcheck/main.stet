// wordcheck [--delay DURATION] --replace OLD=NEW...
//
// A small helper to try the go-between with, and to copy when writing another.
import cli
import io
import tasks
import ./inbox { Inbox }
import /src/messages {
  FromHelper, Hello, HelperAnswer, HelperWarnings, Question, ToHelper, WarningList,
}
import /src/spans { Edit, Span }
import /src/suggestions { Suggestion }
import /src/warnings { Warning }

// Warns of unwanted words, and offers to replace them.
data Options {
  rules: List<(Unwanted, Text)>,  // a text to look for, and what to put in its place
  delay: Duration = 0s,           // how long to think before each result
}

Options is cli.Cli { rules as "--replace OLD=NEW", delay as "--delay DURATION" }

type Unwanted = Text where not it.is_empty(), "can't replace an empty text"

type Checker {
  rules: List<(Unwanted, Text)>,
  texts: Map<Text, Text> = Map(),
  input: Inbox = Inbox.new(),
}

table Problem | message: LogLine {
  not_open    | "that document isn't open"
  bad_span    | "the span doesn't fit the text"
}

Problem is Shown {
  fn text(self) -> LogLine { @message }
}

fn Checker.respond(edit self, message: ToHelper) -> FromHelper? {
  match message {
    :open(open) => {
      @texts[open.doc] = open.text
      @check(open.doc, open.version)
    }
    :change(change) => {
      edit text = @texts.get(change.doc) else fail Problem.not_open
      if not change.span.fits(text) { fail Problem.bad_span }
      text.replace_range(change.span.start, change.span.end, change.text)
      @check(change.doc, change.version)
    }
    :close(close) => {
      @texts.swap_remove(close.doc)
      none
    }
    :ask(question) => @answer(question)
    :cancel(_) => none  // Each question is answered before the next message is taken.
  }
}

fn Checker.corrections(self, text: Str) -> List<Edit> {
  var found = List<Edit>()
  for (unwanted, better) in @rules {
    var at = 0
    while text[at..].find_bytes(unwanted) is some(offset) {
      start = at + offset
      at = start + unwanted.size
      found.push(Edit { span: Span { start, end: at }, text: better })
    }
  }

  found
}

// It skips an outdated version, or a "replace all" would cost a whole list for each word.
fn Checker.check(edit self, doc: Text, version: Size) -> FromHelper? {
  if @input.has_new_text(doc) { return none }
  found =
    @corrections(@texts[doc]).map(fix => Warning { span: fix.span, message: "prefer {fix.text}" })
  :warnings(HelperWarnings { doc, version, warnings: WarningList(found) })
}

fn Checker.answer(self, question: Question) -> FromHelper {
  var fixes = @corrections(@texts.get(question.doc) else fail Problem.not_open)
  if question.span is some(asked) {
    fixes.retain(fix => fix.span.start <= asked.end and asked.start <= fix.span.end)
  }

  :answer(HelperAnswer {
    id: question.id,
    suggestions: fixes.map(fix => Suggestion { title: "write {fix.text}", edits: [fix] }),
  })
}

fn say(message: FromHelper) { io.write_stdout(messages.to_lines([message])) }

fn main() -> u8 {
  options = cli.read<Options>("wordcheck") catch e { return cli.report(e) }
  var checker = Checker { rules: options.rules }
  {
    say(:hello(Hello { topics: ["fix"] }))
    while checker.input.next() is some(message) {
      response = checker.respond(message) else continue
      _ = tasks.sleep(options.delay)
      say(response)
    }
  } catch e {
    return io.report(1, "wordcheck: {e}")
  }

  0
}
