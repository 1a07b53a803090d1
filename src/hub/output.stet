// Hands the caller the messages that are waiting to be sent.
part of hub

pub fn Hub.take_for_helper(edit self, helper: Size) -> List<ToHelper> {
  @helpers[helper].take_messages()
}

pub fn Hub.take_for_editor(edit self) -> List<ToEditor> {
  claim replies_in(result) == old @requests.replies and @requests.replies.is_empty()
  claim @requests.taken == old @requests.taken + replies_in(result)
  claim every doc in old @publisher.due { @publisher.is_last_list_right(doc, @docs) }
  claim every doc, last in @publisher.last_lists {
    (old @publisher.last_lists).get(doc) == last or result.has(:warnings(last))
  }

  claim every message in result {
    if message is :warnings(all) { @publisher.is_new_list(all, old @publisher, @docs) }
  }

  claim publishing.are_kept(@docs, old @docs)

  var taken = @notices.take()
  for reply in @requests.take_replies() { taken.push(:reply(reply)) }
  lists = @publisher.publish(edit @docs)

  // These make the proof quicker.
  prove every message in taken { message is not :warnings(_) }
  prove replies_in(taken) == old @requests.replies
  prove replies_in(lists) == []
  taken.append(lists)
  taken
}

spec fn replies_in(sent: [ToEditor]) -> [Reply] {
  sent.filter_map(message => if message is :reply(reply) { reply } else { none })
}

fn Hub.announce(edit self, helper: Size, event: HelperEvent, reason: Str?) {
  @notices.push(:helper(HelperNews { name: @helpers[helper].name, event, reason }))
}
