// Merges the helpers' answers to one question, for the text as it is now.
import json { Json }
import ./combining
import ./document { Document, Revision }
import ./spans { Edit }

// With edits it's a fix, and they belong together. With none, it's plain advice.
pub data Suggestion { title: Text, edits: List<Edit> = [] }

// A suggestion as the editor sees it, with the names of all the helpers that made it.
pub data Offer { title: Text, edits: List<Edit>, from: List<Text> }

pub Suggestion is Json
pub Offer is Json

// What a helper suggested for the text at that revision.
pub data Answer { helper: Text, revision: Revision, suggestions: List<Suggestion> }

// Whether `now` is all of the edits in `then`, each in the very place where it was then.
pub spec fn is_same_fix(then: [Edit], revision: Int, now: [Edit], document: Document) -> Bool {
  now.size == then.size and every i in 0..now.size {
    now[i].text == then[i].text and document.still_covers(then[i].span, revision, now[i].span)
  }
}

// Whether a helper suggested this fix, for text that's still the same.
pub spec fn is_fresh(edits: [Edit], answers: [Answer], document: Document) -> Bool {
  any answer in answers {
    any suggestion in answer.suggestions {
      is_same_fix(suggestion.edits, answer.revision, edits, document)
    }
  }
}

// Returns none if the text under any of the edits has changed, since half a fix may do harm.
fn carry(edits: [Edit], revision: Revision, document: Document) -> List<Edit>? {
  claim if result is some(now) { is_same_fix(edits, revision, now, document) }

  var carried = List<Edit>()
  for each in edits {
    carried.push(Edit { span: try document.carry(each.span, revision), text: each.text })
  }

  carried
}

// What duplicates have in common. Fixes that do the same are one fix, whatever their titles.
type Substance = advice(Text) | fix(List<Edit>)

fn substance_of(title: Str, edits: [Edit]) -> Substance {
  if edits.is_empty() { return :advice(title) }
  :fix(edits.sorted_by(each => (each.span.start, each.span.end)))
}

// Lists the suggestions in order, without duplicates, stale fixes or fixes that overlap themselves.
pub fn merge(answers: [Answer], document: Document) -> List<Offer> {
  claim every offer in result { is_fresh(offer.edits, answers, document) }

  var offers = Map<Substance, Offer>()
  for answer in answers {
    invariant every _, offer in offers { is_fresh(offer.edits, answers, document) }

    for suggestion in answer.suggestions {
      edits = carry(suggestion.edits, answer.revision, document) else continue
      if not combining.is_consistent(edits) { continue }
      substance = substance_of(suggestion.title, edits)
      edit kept =
        offers.get_or_insert(substance, Offer { title: suggestion.title, edits, from: [] })
      kept.from.push_unique(answer.helper)
    }
  }

  offers.values()
}
