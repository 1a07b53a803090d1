// The requests that are owed a reply. No other module makes replies.
import ./messages { Reply, RequestId, Results }
import ./polls { Poll }
import ./stopwatch { HelperTime }

// `received` has the id of every request so far, and `taken` every reply that has been handed on.
pub type Requests {
  pub readonly waiting: Map<Int, Poll> = Map(),
  ids_by_ticket: Map<Int, Int> = Map(),
  pub readonly replies: List<Reply> = [],
  pub readonly received: ProofOnly<List<RequestId>> = proof_only([]),
  pub readonly taken: ProofOnly<List<Reply>> = proof_only([]),
}
  // Each request has had one reply, or else is still waiting.
  claim every id: RequestId {
    @received.count_of(id)
      == replies_to(id, @taken)
        + replies_to(id, @replies)
        + if id is :valid(number) and @waiting.has(number) { 1 } else { 0 }
  }

spec fn replies_to(id: RequestId, replies: [Reply]) -> Int {
  replies.count(reply => reply.id == id)
}

// Whether each request that's waiting was waiting earlier too, with the same deadline and limit.
pub spec fn Requests.keeps_deadlines_of(self, earlier: Requests) -> Bool {
  every id, poll in @waiting {
    earlier.waiting.get(id)?.deadline == poll.deadline
      and earlier.waiting.get(id)?.work_limit == poll.work_limit
  }
}

pub fn Requests.new() -> Requests { Requests {} }

// Starts waiting on a request. If its id is in use, refuses it instead and returns false.
pub fn Requests.admit(edit self, take poll: Poll) -> Bool {
  claim @received == old @received + [:valid(old poll.ask.id)]
  claim result == not (old @waiting).has(old poll.ask.id)

  id = poll.ask.id
  if @waiting.has(id) {
    @refuse(:valid(id), "another request with this id is waiting")
    return false
  }

  @ids_by_ticket[poll.ticket] = id
  @waiting[id] = poll
  @received = proof_only(@received + [:valid(id)])
  true
}

// Replies to a new request without waiting on it.
pub fn Requests.refuse(edit self, id: RequestId, reason: Str) {
  claim @received == old @received + [id]

  @replies.push(Reply { id, status: :refused, reason })
  @received = proof_only(@received + [id])
}

// Returns none if that request has had its reply.
pub fn Requests.id_of(self, ticket: Int) -> Int? { @ids_by_ticket.get(ticket) }

pub fn Requests.ids_where(self, test: fn(Poll) -> Bool) -> List<Int> {
  @waiting.filter_map((id, poll) => if test(poll) { id } else { none })
}

pub fn Requests.update(edit self, id: Int, change: fn(edit Poll)) {
  require @waiting.has(id)

  change(edit @waiting[id])
}

// Skips any of them that has had its reply.
pub fn Requests.set_doc(edit self, ids: Set<Int>, doc: Text) {
  claim every id: Int {
    @waiting.get(id)
      == (old @waiting).get(id).map(was => if ids.has(id) { was.moved_to(doc) } else { was })
  }

  for id in ids {
    invariant every other: Int {
      @waiting.get(other)
        == (old @waiting).get(other)
          .map(was => if ids.has(other) and not _rest.has(other) { was.moved_to(doc) } else { was })
    }

    if edit @waiting.get(id) is some(poll) { poll.ask.doc = doc }
  }
}

pub fn Requests.finish(edit self, id: Int, take results: Results) {
  @settle(id, Reply { id: :valid(id), status: :done, result: results })
}

pub fn Requests.cancel(edit self, id: Int, reason: Str) {
  @settle(id, Reply { id: :valid(id), status: :canceled, reason })
}

// Drops the reply if its request has already had one.
fn Requests.settle(edit self, id: Int, take reply: Reply) {
  proved require reply.id == :valid(id)
  claim not @waiting.has(id)

  poll = @waiting.swap_remove(id) else return
  @ids_by_ticket.swap_remove(poll.ticket)
  @replies.push(reply)
}

pub fn Requests.take_replies(edit self) -> List<Reply> {
  claim @taken == old @taken + result and @replies.is_empty()

  @taken = proof_only(@taken + @replies)
  @replies.take()
}

pub fn Requests.next_due(self, time_worked: Duration) -> HelperTime? {
  claim (result is none) == @waiting.is_empty()
  claim every _, poll in @waiting { result is some(next) and next <= poll.due(time_worked) }

  @waiting.map((_, poll) => poll.due(time_worked)).min()
}
