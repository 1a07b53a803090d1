// Hands each of the editor's lines to the code for its message, or deals with one that's invalid.
part of hub

pub fn Hub.hear_editor(edit self, line: [u8]) {
  // A request is owed a reply whether or not it's valid, and no other line is.
  claim @requests.received == old @requests.received + from_editor.ids_requested(line)

  // A valid message has its effect.
  claim if not line.trim().is_empty() and from_editor.read_line(line) returns message {
    match message {
      :ask(ask) => if (old self).can_accept(ask) { @has_accepted(ask, old self) }
      :cancel(cancel) => not @requests.waiting.has(cancel.id)
      :open(open) => @has_opened(open, old self)
      :change(change) => @has_applied_or_closed(change, old self)
      :close(close) => not @docs.has(close.doc)
      :rename(rename) => @has_renamed(rename.doc, rename.to, old self)
      :assign(assign) => @has_assigned(assign, old self)
    }
  }

  // An open, a change or a rename that can't be read leaves no outdated text to give results on.
  claim if not line.trim().is_empty()
      and from_editor.read_line(line) fails :bad_open_or_change(doc, _) {
    not @docs.has(doc)
  }

  claim if not line.trim().is_empty() and from_editor.read_line(line) fails :bad_rename(to, _) {
    @has_refused_rename(to, old self)
  }

  // Every other document keeps its text and its warnings. `has_assigned` says what an assign keeps.
  claim every doc, was in old @docs {
    @docs.get(doc) == was
      or from_editor.is_about_text_of(line, doc)
      or from_editor.read_line(line) returns :assign(_)
  }

  claim @keeps_coverage_of(old self) or from_editor.read_line(line) returns :assign(_)
  claim @keeps_or_sets_deadlines(old self)

  if line.trim().is_empty() { return }
  message = from_editor.read_line(line) catch unreadable {
    match unreadable {
      :bad_open_or_change(doc, reason) => @lose_track(doc, reason)
      :bad_rename(to, reason) => @refuse_rename(to, reason)
      :bad_request(id, reason) => @requests.refuse(id, reason)
      :other(reason) => @notices.push(:error(Complaint { reason }))
    }

    return
  }

  match message {
    :open(open) => @open(open)
    :change(change) => @change(change)
    :close(close) => @close(close.doc)
    :rename(rename) => @rename(rename.doc, rename.to)
    :ask(ask) => @ask(ask)
    :cancel(cancel) => @cancel(cancel.id, "the editor canceled it")
    :assign(assign) => @assign(assign)
  }
}
