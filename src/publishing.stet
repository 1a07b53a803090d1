// Decides when the editor gets a document's list of warnings.
import ./messages { AllWarnings, ToEditor }
import ./open_doc { OpenDoc }

pub type Publisher {
  // The documents whose lists may have changed. Their warnings are moved and merged only when
  // they're published, so an editor that's slow to read gets just the latest.
  pub readonly due: Set<Text> = Set(),
  // The last list that was published for each document, which isn't sent again while it's here.
  pub readonly last_lists: Map<Text, AllWarnings> = Map(),
}

pub fn Publisher.new() -> Publisher { Publisher {} }

// The editor will get a list, even if it's just like the last.
pub fn Publisher.send_fresh(edit self, doc: Str) {
  @due.add(doc)
  @last_lists.swap_remove(doc)
}

// The editor will get a list, unless it's just like the last.
pub fn Publisher.send_if_changed(edit self, doc: Str) { @due.add(doc) }

// Call this when a name is no longer open.
pub fn Publisher.forget(edit self, doc: Str) {
  @due.swap_remove(doc)
  @last_lists.swap_remove(doc)
}

pub fn Publisher.publish(edit self, edit docs: Map<Text, OpenDoc>) -> List<ToEditor> {
  claim every doc in old @due { @is_last_list_right(doc, docs) }
  claim every doc, last in @last_lists {
    (old @last_lists).get(doc) == last or result.has(:warnings(last))
  }

  claim every message in result {
    message is :warnings(all) and @is_new_list(all, old self, docs)
  }

  claim are_kept(docs, old docs)

  var lists = List<ToEditor>()
  for doc in @due {
    invariant are_kept(docs, old docs)
    invariant every name, was in old docs { not _rest.has(name) or docs.get(name) == was }
    invariant every name in old @due {
      if _rest.has(name) {
        @last_lists.get(name) == (old @last_lists).get(name)
      } else {
        @is_last_list_right(name, docs)
      }
    }

    invariant every name, last in @last_lists {
      (old @last_lists).get(name) == last or lists.has(:warnings(last))
    }

    invariant every message in lists {
      message is :warnings(all) and not _rest.has(all.doc) and @is_new_list(all, old self, docs)
    }

    edit open = docs[doc]
    open.move_warnings()
    list = AllWarnings {
      doc,
      version: open.document.version(),
      warnings: open.board.merged(open.document),
    }

    if @last_lists.get(doc) == list { continue }
    @last_lists[doc] = list
    lists.push(:warnings(list))
  }

  @due.clear()
  lists
}

// Whether no text has changed, and no warning has been lost that has some text left.
pub spec fn are_kept(docs: Map<Text, OpenDoc>, earlier: Map<Text, OpenDoc>) -> Bool {
  (every doc, _ in docs { earlier.has(doc) }) and every doc, was in earlier {
    docs.get(doc) is some(open)
      and open.document == was.document
      and open.covered_by == was.covered_by
      and open.is_stamped_like(was)
      and open.board.is_left_of(was.board, open.document)
  }
}

pub spec fn Publisher.is_new_list(
  self,
  all: AllWarnings,
  earlier: Publisher,
  docs: Map<Text, OpenDoc>,
) -> Bool {
  earlier.last_lists.get(all.doc) != all
    and @last_lists.get(all.doc) == all
    and @is_last_list_right(all.doc, docs)
}

// Whether it has the document's warnings, and the editor's number for the text they're on.
pub spec fn Publisher.is_last_list_right(self, doc: Text, docs: Map<Text, OpenDoc>) -> Bool {
  @last_lists.get(doc) is some(all)
    and docs.get(doc) is some(open)
    and all.doc == doc
    and all.version == open.document.version()
    and open.board.has_followed(open.document)
    and all.warnings == open.board.merged(open.document)
}
