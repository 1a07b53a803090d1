// Sends each request's question to the helpers that can answer it, and decides when to reply.
part of hub

// The go-between's own work can put a reply off by this much, so that no flood does so for ever.
const longest_hold_up = 10s

spec fn Hub.can_accept(self, ask: Ask) -> Bool {
  not @requests.waiting.has(ask.id)
    and @docs.get(ask.doc) is some(open)
    and if ask.span is some(span) { span.fits(open.document.text) }
}

// Whether the request is waiting, or already has a result because there's nobody to wait for.
spec fn Hub.has_accepted(self, ask: Ask, earlier: Hub) -> Bool {
  if @requests.waiting.get(ask.id) is some(poll) { return poll.ask == ask }
  @requests.replies[earlier.requests.replies.size..]
      is [Reply { id: :valid(id), status: :done, .. }]
    and id == ask.id
}

// Whether each request that was waiting has the deadline and the limit that it had, and a new one's
// run from now.
spec fn Hub.keeps_or_sets_deadlines(self, earlier: Hub, now: MonotonicTime) -> Bool {
  every id, poll in @requests.waiting {
    was = earlier.requests.waiting.get(id)
    poll.deadline == (was?.deadline else now + @time_to_answer)
      and poll.work_limit == (was?.work_limit else @time_worked + 10s)
  }
}

fn Hub.ask(edit self, ask: Ask, now: MonotonicTime) {
  claim @requests.received == old @requests.received + [:valid(ask.id)]
  claim if (old self).can_accept(ask) { @has_accepted(ask, old self) }
  claim @keeps_or_sets_deadlines(old self, now)

  open = @docs.get(ask.doc) else return @requests.refuse(:valid(ask.id), "the document isn't open")
  if ask.span is some(span) and not span.fits(open.document.text) {
    return @requests.refuse(:valid(ask.id), "the span doesn't fit the text")
  }

  @last_ticket += 1
  poll = Poll {
    ask,
    ticket: @last_ticket,
    version: open.document.version(),
    deadline: now + @time_to_answer,
    work_limit: @time_worked + longest_hold_up,
    parts: List.filled_by(@helpers.size, helper => Part {
      helper: @helpers[helper].name,
      progress: if open.covered_by[helper] { :held } else { :not_needed },
    }),
  }

  if not @requests.admit(poll) { return }
  for helper in 0..@helpers.size {
    if @requests.waiting[ask.id].parts[helper].progress is :held { @route(ask.id, helper) }
  }

  @finish_if_complete(ask.id)
}

// Decides a helper's part in a request, and asks it if it's ready. One that dies isn't asked again,
// since the question may be what killed it.
fn Hub.route(edit self, id: Int, index: Size) {
  proved require if @requests.waiting.get(id) is some(poll) { @covers(index, poll.ask.doc) }
  claim have_only_gained_mail(@helpers, old @helpers)

  // The version that's noted for a helper is the one that's current when it's sent the question.
  claim if @requests.waiting.get(id) is some(routed)
      and routed.parts[index].progress is :asked(version) {
    version == @docs[routed.ask.doc].document.version()
      and @helpers[index].outbox[(old @helpers)[index].outbox.size..] is [:ask(question)]
      and question.id == routed.ticket
      and question.doc == routed.ask.doc
  }

  poll = @requests.waiting[id]
  document = @docs[poll.ask.doc].document
  edit helper = @helpers[index]
  var progress = Progress.failed
  if not helper.may_know(poll.ask.topic) {
    progress = :not_needed
  } else if helper.state is :starting {
    progress = :held
  } else if helper.state is :ready and poll.question(document) is some(question) {
    helper.send(:ask(question))
    progress = :asked(document.version())
  }

  @requests.update(id, (edit same) => same.parts[index].progress = progress)
}

spec fn have_only_gained_mail(team: [Helper], earlier: [Helper]) -> Bool {
  team.size == earlier.size and every i, was in earlier { was.outbox.is_prefix_of(team[i].outbox) }
}

// Call this when a helper has become ready or gone down.
fn Hub.reroute_waiting(edit self, helper: Size) {
  claim have_only_gained_mail(@helpers, old @helpers)

  for id in @requests.ids_where(poll => poll.parts[helper].progress.is_awaited()) {
    invariant every other, poll in @requests.waiting {
      (old @requests.waiting).get(other)?.ask == poll.ask
    }

    @route(id, helper)
    @finish_if_complete(id)
  }
}

fn Hub.record(edit self, helper: Size, advice: Advice) {
  id = @requests.id_of(advice.id) else return
  if @requests.waiting[id].parts[helper].progress is :asked(_) {
    @helpers[helper].note_answer_in_time()
  }

  @requests.update(id, (edit poll) => poll.record(helper, advice.suggestions))
  @finish_if_complete(id)
}

fn Hub.finish_if_complete(edit self, id: Int) {
  if @requests.waiting[id].is_complete() { @finish(id) }
}

fn Hub.finish(edit self, id: Int) {
  claim not @requests.waiting.has(id)
  claim have_only_gained_mail(@helpers, old @helpers)
  claim every other: Int {
    other == id or @requests.waiting.get(other) == (old @requests.waiting).get(other)
  }

  // The result is made from the request's own answers, for its own document as that is now.
  claim if (old @requests.waiting).get(id) is some(poll) {
    spec open = @docs[poll.ask.doc]
    @requests.replies
      == old @requests.replies
        + [Reply { id: :valid(id), status: :done, result: poll.results(open.document) }]
  }

  poll = @requests.waiting.get(id) else return
  open = @docs[poll.ask.doc]
  results = poll.results(open.document)
  withdraw(poll, edit @helpers)
  @requests.finish(id, results)
}

// A cancel may cross its request's reply, so one that finds nothing waiting isn't a mistake.
fn Hub.cancel(edit self, id: Int, reason: Str) {
  claim not @requests.waiting.has(id)

  poll = @requests.waiting.get(id) else return
  withdraw(poll, edit @helpers)
  @requests.cancel(id, reason)
}

// Tells the helpers that are still working on a question that they can stop.
fn withdraw(poll: Poll, edit team: List<Helper>) {
  claim have_only_gained_mail(team, old team)

  for helper, part in poll.parts {
    if part.progress is :asked(_) { team[helper].send(:cancel(Cancel { id: poll.ticket })) }
  }
}

pub fn Hub.note_work(edit self, time: Duration) {
  require time >= 0s

  @time_worked += time
}

// Replies to each request that's due, with the answers that it has. Returns the helpers that turn
// out to be hung. They're down from now on, and the caller has to stop them.
pub fn Hub.expire(edit self, now: MonotonicTime) -> List<Size> {
  claim every _, poll in @requests.waiting { now < poll.due(@time_worked) }
  claim every helper in result { (old self).is_late_and_long_silent(helper, now) }
  claim @has_true_first_misses(old self, now)

  // A request that a flood has cut short gives no miss, since its helpers haven't had their time.
  due = @requests.ids_where(poll => poll.due(@time_worked) <= now)
  hung = @note_misses(due.filter(id => @requests.waiting[id].deadline <= now), now)
  for done, id in due {
    invariant every other, poll in @requests.waiting {
      now < poll.due(@time_worked) or due[done..].has(other)
    }

    @finish(id)
  }

  for helper in hung { @helper_ended(helper, "it stopped answering") }

  hung
}

spec fn Hub.is_late(self, helper: Int, now: MonotonicTime) -> Bool {
  any _, poll in @requests.waiting {
    poll.deadline <= now and poll.parts.get(helper)?.progress is some(:held | :asked(_))
  }
}

spec fn Hub.first_miss(self, helper: Int) -> MonotonicTime? {
  (try @helpers.get(helper)).misses?.first
}

spec fn Hub.is_late_and_long_silent(self, helper: Int, now: MonotonicTime) -> Bool {
  @is_late(helper, now) and @first_miss(helper) is some(first) and now - first >= 30s
}

// Whether each helper's first miss is the one that it had, or else a real one that's dated now.
spec fn Hub.has_true_first_misses(self, earlier: Hub, now: MonotonicTime) -> Bool {
  every helper in 0..@helpers.size {
    if @first_miss(helper) is some(first) {
      earlier.first_miss(helper) == first or (first == now and earlier.is_late(helper, now))
    }
  }
}

// Returns the helpers that these requests' misses make hung.
fn Hub.note_misses(edit self, overdue: [Int], now: MonotonicTime) -> List<Size> {
  proved require every id in overdue {
    @requests.waiting.get(id) is some(poll) and poll.deadline <= now
  }

  claim every helper in result { (old self).is_late_and_long_silent(helper, now) }
  claim @has_true_first_misses(old self, now)

  var hung = List<Size>()
  for helper in 0..@helpers.size {
    count = overdue.count(id => @requests.waiting[id].parts[helper].progress.is_awaited())
    if @helpers[helper].note_misses(count, now) { hung.push(helper) }
  }

  hung
}

pub fn Hub.cancel_all(edit self, reason: Str) {
  claim every id: Int { not @requests.waiting.has(id) }

  for id in @requests.waiting.keys() { @cancel(id, reason) }
}

// Returns none if no request is waiting.
pub fn Hub.next_deadline(self) -> MonotonicTime? { @requests.next_deadline(@time_worked) }

// How long it is until a request is due, or a silent helper has had its time. Returns none if
// nothing is being timed.
pub fn Hub.time_left(self, now: MonotonicTime) -> Duration? {
  var times = @helpers.filter_map(helper => helper.end_of_patience()).filter(end => end > now)
  if @next_deadline() is some(due) { times.push(due) }
  try times.min() - now
}
