// Follows a helper through each of its runs: its start, its hello and its end.
part of hub

pub fn Hub.helper_started(edit self, helper: Size) { @helpers[helper].start() }

fn Hub.welcome(edit self, helper: Size, topics: [Text]) {
  claim every doc, open in @docs {
    if open.covered_by[helper] { @helpers[helper].outbox.has(open.opening(doc)) }
  }

  @helpers[helper].greet(topics)
  @announce(helper, :ready, none)
  edit greeted = @helpers[helper]
  for doc, open in @docs {
    invariant greeted.state == :ready
    invariant every name, each in @docs {
      if each.covered_by[helper] and not _rest.has(name) { greeted.outbox.has(each.opening(name)) }
    }

    if open.covered_by[helper] { greeted.send(open.opening(doc)) }
  }

  @reroute_waiting(helper)
}

pub fn Hub.helper_ended(edit self, helper: Size, reason: Str) {
  if @helpers[helper].state is :down { return }  // One that hung is down before its process ends.
  @helpers[helper].stop()
  @announce(helper, :down, reason)
  @reroute_waiting(helper)
}
