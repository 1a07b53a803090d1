// Merges the helpers' answers to one question, for the text as it is now.
import json { Json }
import ./combining
import ./document { Document, Trail, Version }
import ./spans { Edit }

// With edits it's a fix, and they belong together. With none, it's plain advice.
pub data Suggestion { title: Text, edits: List<Edit> = [] }

// A suggestion as the editor sees it, with the names of all the helpers that made it.
pub data Offer { title: Text, edits: List<Edit>, from: List<Text> }

pub Suggestion is Json
pub Offer is Json

// What a helper suggested for the text at that version.
pub data Answer { helper: Text, version: Version, suggestions: List<Suggestion> }

// Whether `now` is all of the edits in `then`, each in the very place where it was then.
pub spec fn is_same_fix(then: [Edit], version: Int, now: [Edit], document: Document) -> Bool {
  now.size == then.size
    and every i in 0..now.size { is_same_edit(then[i], version, now[i], document) }
}

spec fn is_same_edit(then: Edit, version: Int, now: Edit, document: Document) -> Bool {
  now.text == then.text
    and document.is_untouched(then.span, version)
    and document.still_covers(then.span, version, now.span)
}

// Whether a helper suggested this fix, for text that's still the same.
pub spec fn is_fresh(edits: [Edit], answers: [Answer], document: Document) -> Bool {
  any answer in answers {
    any suggestion in answer.suggestions {
      is_same_fix(suggestion.edits, answer.version, edits, document)
    }
  }
}

// Whether its edits were valid at that version, and no change has touched them since.
pub spec fn Suggestion.is_still_good(self, version: Int, document: Document) -> Bool {
  combining.are_apart(@edits) and every each in @edits { document.is_untouched(each.span, version) }
}

// Whether this is the helper's suggestion. A duplicate of a fix may have given it another title, or
// put its edits in another order.
pub spec fn Offer.presents(
  self,
  suggestion: Suggestion,
  answer: Answer,
  document: Document,
) -> Bool {
  @from.has(answer.helper)
    and @edits.size == suggestion.edits.size
    and (@edits.size > 0 or @title == suggestion.title)
    and every then in suggestion.edits {
      any now in @edits { is_same_edit(then, answer.version, now, document) }
    }
}

// Whether each of the answer's suggestions that's still good is among the offers.
pub spec fn Answer.is_offered(self, offers: [Offer], document: Document) -> Bool {
  every suggestion in @suggestions {
    if suggestion.is_still_good(@version, document) {
      any offer in offers { offer.presents(suggestion, self, document) }
    }
  }
}

// Returns none if the text under any of the edits has changed, since half a fix may do harm.
fn carry(edits: [Edit], version: Version, shortcut: Trail?, document: Document) -> List<Edit>? {
  proved require document.is_shortcut(shortcut, version)
  claim if result is some(now) { is_same_fix(edits, version, now, document) }
  claim if every each in edits { document.is_untouched(each.span, version) } { result is not none }

  var carried = List<Edit>()
  for each in edits {
    span = try match shortcut {
      some(trail) => document.carry_along(trail, each.span)
      none => document.carry(each.span, version)
    }

    carried.push(Edit { span, text: each.text })
  }

  carried
}

// What duplicates have in common. Fixes that do the same are one fix, whatever their titles.
type Substance = advice(Text) | fix(List<Edit>)

fn substance_of(title: Str, edits: [Edit]) -> Substance {
  if edits.is_empty() { return :advice(title) }
  :fix(edits.sorted_by(each => (each.span.start, each.span.end)))
}

// Lists the suggestions in order, without duplicates, stale fixes or fixes that overlap themselves.
pub fn merge(answers: [Answer], document: Document) -> List<Offer> {
  claim every offer in result { is_fresh(offer.edits, answers, document) }
  claim every answer in answers { answer.is_offered(result, document) }

  var offers = Map<Substance, Offer>()
  for done, answer in answers {
    invariant are_filed_by_substance(offers)

    edit_count = answer.suggestions.sum(suggestion => suggestion.edits.size)
    shortcut = document.shortcut(answer.version, edit_count)
    for next, suggestion in answer.suggestions {
      invariant every _, offer in offers { is_fresh(offer.edits, answers, document) }
      invariant every earlier in answers[..done] {
        every other in earlier.suggestions { is_in_if_good(other, earlier, offers, document) }
      }

      invariant every other in answer.suggestions[..next] {
        is_in_if_good(other, answer, offers, document)
      }

      add(edit offers, suggestion, answer, shortcut, document)
    }
  }

  offers.values()
}

spec fn are_filed_by_substance(offers: Map<Substance, Offer>) -> Bool {
  every substance, offer in offers {
    match substance {
      :advice(title) => offer.edits.size == 0 and offer.title == title
      :fix(edits) => edits.size > 0 and is_permutation(edits, offer.edits)
    }
  }
}

spec fn is_in_if_good(
  suggestion: Suggestion,
  answer: Answer,
  offers: Map<Substance, Offer>,
  document: Document,
) -> Bool {
  if suggestion.is_still_good(answer.version, document) {
    any _, offer in offers { offer.presents(suggestion, answer, document) }
  }
}

// Adds the suggestion, or its helper's name to a duplicate, unless it's no longer good.
fn add(
  edit offers: Map<Substance, Offer>,
  suggestion: Suggestion,
  answer: Answer,
  shortcut: Trail?,
  document: Document,
) {
  proved require are_filed_by_substance(offers) and document.is_shortcut(shortcut, answer.version)
  claim are_filed_by_substance(offers)
  claim is_in_if_good(suggestion, answer, offers, document)
  claim every other: Suggestion, source: Answer {
    if is_in_if_good(other, source, old offers, document) {
      is_in_if_good(other, source, offers, document)
    }
  }

  claim every substance, offer in offers {
    (old offers).get(substance)?.edits == offer.edits
      or is_same_fix(suggestion.edits, answer.version, offer.edits, document)
  }

  edits = carry(suggestion.edits, answer.version, shortcut, document) else return
  prove if combining.are_apart(suggestion.edits) { combining.are_apart(edits) } by {
    moved_edits_stay_apart(suggestion.edits, answer.version, edits, document)
  }

  if not combining.is_consistent(edits) { return }
  substance = substance_of(suggestion.title, edits)
  edit kept = offers.get_or_insert(substance, Offer { title: suggestion.title, edits, from: [] })
  kept.from.push_unique(answer.helper)
}

proof fn moved_edits_stay_apart(then: [Edit], version: Int, now: [Edit], document: Document) {
  require is_same_fix(then, version, now, document) and combining.are_apart(then)
  claim combining.are_apart(now)

  prove every j in 0..now.size {
    every i in 0..j { not combining.overlap(now[i].span, now[j].span) }
  } by {
    combining.moving_makes_no_overlap(
      then[i].span,
      then[j].span,
      document.splices_since(version),
      now[i].span,
      now[j].span,
    )
  }
}
