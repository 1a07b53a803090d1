// One of the editor's requests, and how far each helper has got with it.
import ./combining
import ./document { Document, Version }
import ./messages { Ask, Question, Results }
import ./stopwatch { HelperTime }
import ./suggestions { Answer, Suggestion }

pub type Progress =
  | not_needed  // it doesn't know the topic, or doesn't cover the document
  | held        // it will be asked after its hello
  | asked(Version)
  | answered(Answer)
  | failed  // it can no longer answer

pub data Participant { helper: Text, progress: Progress }

// Helpers know the request by its `ticket`. Unlike the editor's id, that's never used again, so a
// late answer can't be taken for a later request's. `version` is the one that the editor asked at.
// The go-between's work doesn't count toward the deadline until its total passes `work_limit`.
pub data Poll {
  ask: Ask,
  ticket: Int,
  version: Version,
  deadline: HelperTime,
  work_limit: Duration,
  participants: List<Participant>,
}

pub fn Progress.is_awaited(self) -> Bool { self is :held | :asked(_) }

pub fn Poll.is_complete(self) -> Bool {
  not @participants.any(participant => participant.progress.is_awaited())
}

// When it gets its reply at the latest, if the go-between has done that much work in all.
pub fn Poll.due(self, time_worked: Duration) -> HelperTime {
  claim result <= @deadline
  claim if time_worked <= @work_limit { result == @deadline }

  @deadline - max(time_worked - @work_limit, 0s)
}

pub spec fn Poll.moved_to(self, doc: Text) -> Poll { Poll { ..self, ask: Ask { ..@ask, doc } } }

pub spec fn Poll.without_helpers(self, leaving: [Size]) -> Poll {
  participants = List.filled_by(@participants.size, i => {
    was = @participants[i]
    if leaving.has(i) { Participant { ..was, progress: :not_needed } } else { was }
  })

  Poll { ..self, participants }
}

// Words the question for the current text. Returns none if what it was about has been deleted.
pub fn Poll.question(self, document: Document) -> Question? {
  var question = Question { id: @ticket, doc: @ask.doc, topic: @ask.topic }
  if @ask.span is some(span) { question.span = try document.follow(span, @version) }
  question
}

// Only the first answer from a helper that was asked counts.
pub fn Poll.record(edit self, helper: Size, take suggested: List<Suggestion>) {
  spec was = (old @participants)[helper]
  claim if was.progress is :asked(version) {
    answer = Answer { helper: was.helper, version, suggestions: old suggested }
    @participants == (old @participants).with_item_at(helper, Participant {
      ..was,
      progress: :answered(answer),
    })
  } else {
    @participants == old @participants
  }

  edit participant = @participants[helper]
  :asked(version) = participant.progress else return
  participant.progress =
    :answered(Answer { helper: participant.helper, version, suggestions: suggested })
}

pub fn Poll.answers(self) -> List<Answer> {
  @participants.filter_map(participant => if participant.progress is :answered(answer) {
    answer
  } else {
    none
  })
}

// Merges the answers that have come so far.
pub fn Poll.results(self, document: Document) -> Results {
  claim every offer in result.suggestions {
    suggestions.is_fresh(offer.edits, @answers(), document)
  }

  claim every participant in @participants {
    if participant.progress is :answered(answer) { answer.is_offered(result.suggestions, document) }
  }

  claim (result.combined is not none) == @ask.combine and result.version == document.version()
  claim if result.combined is some(all) {
    all == combining.combine(result.suggestions.map(offer => offer.edits))
  }

  answers = @answers()
  offers = suggestions.merge(answers, document)
  silent = @participants.filter(participant => participant.progress is :held | :asked(_) | :failed)
  Results {
    version: document.version(),
    answered: answers.map(answer => answer.helper),
    missing: silent.map(participant => participant.helper),
    combined: if @ask.combine { combining.combine(offers.map(offer => offer.edits)) } else { none },
    suggestions: offers,
  }
}
