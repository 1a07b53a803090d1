// Sends each request's question to the helpers that can answer it, and replies or cancels.
part of hub

pub fn Hub.has_waiting_requests(self) -> Bool { not @requests.waiting.is_empty() }

spec fn Hub.can_accept(self, ask: Ask) -> Bool {
  not @requests.waiting.has(ask.id)
    and @docs.get(ask.doc) is some(open)
    and if ask.span is some(span) { span.fits(open.document.text) }
}

// Whether the request is waiting, or already has a result because there's nobody to wait for.
spec fn Hub.has_accepted(self, ask: Ask, earlier: Hub) -> Bool {
  if @requests.waiting.get(ask.id) is some(poll) { return poll.ask == ask }
  @requests.replies[earlier.requests.replies.size..]
      is [Reply { id: :valid(id), status: :done, .. }]
    and id == ask.id
}

fn Hub.ask(edit self, ask: Ask) {
  claim @requests.received == old @requests.received + [:valid(ask.id)]
  claim if (old self).can_accept(ask) { @has_accepted(ask, old self) }
  claim @keeps_or_sets_deadlines(old self)

  open = @docs.get(ask.doc) else return @requests.refuse(:valid(ask.id), "the document isn't open")
  if ask.span is some(span) and not span.fits(open.document.text) {
    return @requests.refuse(:valid(ask.id), "the span doesn't fit the text")
  }

  @last_ticket += 1
  poll = Poll {
    ask,
    ticket: @last_ticket,
    version: open.document.version(),
    deadline: @time_waited + @time_to_answer,
    work_limit: @time_worked + longest_hold_up,
    participants: List.filled_by(@helpers.size, helper => Participant {
      helper: @helpers[helper].name,
      progress: if open.covered_by[helper] { :held } else { :not_needed },
    }),
  }

  if not @requests.admit(poll) { return }
  for helper in 0..@helpers.size {
    if @requests.waiting[ask.id].participants[helper].progress is :held { @route(ask.id, helper) }
  }

  @finish_if_complete(ask.id)
}

// Decides a helper's part in a request, and asks it if it's ready. One that dies isn't asked again,
// since the question may be what killed it.
fn Hub.route(edit self, id: Int, index: Size) {
  proved require if @requests.waiting.get(id) is some(poll) { @covers(index, poll.ask.doc) }
  claim have_only_gained_mail(@helpers, old @helpers)

  // The version that's noted for a helper is the one that's current when it's sent the question.
  claim if @requests.waiting.get(id) is some(routed)
      and routed.participants[index].progress is :asked(version) {
    version == @docs[routed.ask.doc].document.version()
      and @helpers[index].outbox[(old @helpers)[index].outbox.size..] is [:ask(question)]
      and question.id == routed.ticket
      and question.doc == routed.ask.doc
  }

  poll = @requests.waiting[id]
  document = @docs[poll.ask.doc].document
  edit helper = @helpers[index]
  var progress = Progress.failed
  if not helper.may_know(poll.ask.topic) {
    progress = :not_needed
  } else if helper.state is :starting {
    progress = :held
  } else if helper.state is :ready and poll.question(document) is some(question) {
    helper.send(:ask(question))
    progress = :asked(document.version())
  }

  @requests.update(id, (edit same) => same.participants[index].progress = progress)
}

spec fn have_only_gained_mail(team: [Helper], earlier: [Helper]) -> Bool {
  team.size == earlier.size and every i, was in earlier { was.outbox.is_prefix_of(team[i].outbox) }
}

// Call this when a helper has become ready or gone down.
fn Hub.reroute_waiting(edit self, helper: Size) {
  claim have_only_gained_mail(@helpers, old @helpers)

  for id in @requests.ids_where(poll => poll.participants[helper].progress.is_awaited()) {
    invariant every other, poll in @requests.waiting {
      (old @requests.waiting).get(other)?.ask == poll.ask
    }

    @route(id, helper)
    @finish_if_complete(id)
  }
}

fn Hub.record(edit self, helper: Size, answer: HelperAnswer) {
  id = @requests.id_of(answer.id) else return
  if @requests.waiting[id].participants[helper].progress is :asked(_) {
    @helpers[helper].note_answer_in_time()
  }

  @requests.update(id, (edit poll) => poll.record(helper, answer.suggestions))
  @finish_if_complete(id)
}

fn Hub.finish_if_complete(edit self, id: Int) {
  if @requests.waiting[id].is_complete() { @finish(id) }
}

fn Hub.finish(edit self, id: Int) {
  claim not @requests.waiting.has(id)
  claim have_only_gained_mail(@helpers, old @helpers)
  claim every other: Int {
    other == id or @requests.waiting.get(other) == (old @requests.waiting).get(other)
  }

  // The result is made from the request's own answers, for its own document as that is now.
  claim if (old @requests.waiting).get(id) is some(poll) {
    spec open = @docs[poll.ask.doc]
    @requests.replies
      == old @requests.replies
        + [Reply { id: :valid(id), status: :done, result: poll.results(open.document) }]
  }

  poll = @requests.waiting.get(id) else return
  open = @docs[poll.ask.doc]
  results = poll.results(open.document)
  withdraw(poll, edit @helpers)
  @requests.finish(id, results)
}

// A cancel may cross its request's reply, so one that finds nothing waiting isn't a mistake.
fn Hub.cancel(edit self, id: Int, reason: Str) {
  claim not @requests.waiting.has(id)

  poll = @requests.waiting.get(id) else return
  withdraw(poll, edit @helpers)
  @requests.cancel(id, reason)
}

pub fn Hub.cancel_all(edit self, reason: Str) {
  claim every id: Int { not @requests.waiting.has(id) }

  for id in @requests.waiting.keys() { @cancel(id, reason) }
}

// Tells the helpers that are still working on a question that they can stop.
fn withdraw(poll: Poll, edit team: List<Helper>) {
  claim have_only_gained_mail(team, old team)

  for helper, participant in poll.participants {
    if participant.progress is :asked(_) { team[helper].send(:cancel(Cancel { id: poll.ticket })) }
  }
}
