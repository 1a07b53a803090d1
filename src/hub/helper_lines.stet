// Hands each of a helper's lines to the code for its message, and reports one that's garbled.
part of hub

pub fn Hub.hear_helper(edit self, helper: Size, line: [u8]) {
  // Whatever a helper says, it changes no text, and no other helper's warnings.
  claim every doc, was in old @docs {
    @docs.get(doc) is some(open) and open.keeps_text_and_others_warnings(helper, was)
  }

  claim if from_helper.read_line(line).message is some(:warnings(posted)) {
    if (old self).is_news(helper, posted) { @has_stored(helper, posted) }
  }

  // Warnings on whatever had a document's name before it never land on its text.
  claim if from_helper.read_line(line).message is some(:warnings(posted))
      and (old @docs).get(posted.doc) is some(was)
      and posted.version < was.first_stamp {
    @docs.get(posted.doc) == was
  }

  // A warning that doesn't fit the current text isn't kept, so no change can bring it to light.
  claim if from_helper.read_line(line).message is some(:warnings(posted))
      and (old self).is_news(helper, posted)
      and @docs.get(posted.doc) is some(open)
      and posted.version == open.stamp() {
    every warning in open.board.reports[helper].warnings { warning.span.fits(open.document.text) }
  }

  claim if from_helper.read_line(line).message is some(:hello(_)) {
    if (old @helpers).get(helper)?.state == :starting {
      every doc, open in @docs {
        if open.covered_by[helper] { @helpers[helper].outbox.has(open.opening(doc)) }
      }
    }
  }

  claim @helpers[helper].misses is none

  @helpers[helper].note_line()
  if @helpers[helper].state is :down { return }  // It hung, and is being stopped.
  reading = from_helper.read_line(line)
  if reading.flaw is some(reason) { @helper_garbled(helper, reason) }
  message = reading.message else return
  if (message is :hello(_)) != (@helpers[helper].state is :starting) {
    return @helper_garbled(helper, "hello has to come first, and only once")
  }

  match message {
    :hello(hello) => @welcome(helper, hello.topics)
    :warnings(posted) => @post(helper, posted)
    :answer(answer) => @record(helper, answer)
  }
}

pub fn Hub.helper_garbled(edit self, helper: Size, reason: Str) {
  @helpers[helper].note_line()
  if @helpers[helper].note_garbled_line() { @announce(helper, :garbled, reason) }
}
