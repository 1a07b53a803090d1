// Replies to requests whose time is up, and finds the helpers that have hung. The hub never reads
// the real clock. Its caller tells it of each wait and each stretch of work, and it adds those up.
part of hub

// The go-between's own work can put a reply off by this much, so that no flood does so for ever.
const longest_hold_up = 10s

// Whether each request that was waiting has the deadline and the limit that it had, and a new one's
// run from now.
spec fn Hub.keeps_or_sets_deadlines(self, earlier: Hub) -> Bool {
  every id, poll in @requests.waiting {
    was = earlier.requests.waiting.get(id)
    poll.deadline == (was?.deadline else @time_waited + @time_to_answer)
      and poll.work_limit == (was?.work_limit else @time_worked + 10s)
  }
}

pub fn Hub.note_wait(edit self, time: Duration) {
  require time >= 0s
  claim @time_waited == old @time_waited + time

  @time_waited += time
}

pub fn Hub.note_work(edit self, time: Duration) {
  require time >= 0s

  @time_worked += time
}

// Returns none if no request is waiting.
pub fn Hub.time_until_due(self) -> Duration? { try @requests.next_due(@time_worked) - @time_waited }

// How long the caller may wait before a request is due, or a silent helper has had its time.
// Returns none if nothing is being timed.
pub fn Hub.time_left(self) -> Duration? {
  var times = @helpers.filter_map(helper => helper.patience_left(@time_waited))
  if @time_until_due() is some(left) { times.push(left) }
  times.min()
}

// Replies to each request that's due, with the answers that it has. Returns the helpers that turn
// out to be hung. They're down from now on, and the caller has to stop them.
pub fn Hub.expire(edit self) -> List<Size> {
  claim every _, poll in @requests.waiting { @time_waited < poll.due(@time_worked) }
  claim every helper in result { (old self).is_late_and_long_silent(helper) }
  claim @has_true_first_misses(old self)

  // A request that a flood has cut short gives no miss, since its helpers haven't had their time.
  due = @requests.ids_where(poll => poll.due(@time_worked) <= @time_waited)
  hung = @note_misses(due.filter(id => @requests.waiting[id].deadline <= @time_waited))
  for done, id in due {
    invariant every other, poll in @requests.waiting {
      @time_waited < poll.due(@time_worked) or due[done..].has(other)
    }

    @finish(id)
  }

  for helper in hung { @helper_ended(helper, "it stopped answering") }

  hung
}

spec fn Hub.is_late(self, helper: Int) -> Bool {
  any _, poll in @requests.waiting {
    poll.deadline <= @time_waited
      and poll.participants.get(helper)?.progress is some(:held | :asked(_))
  }
}

spec fn Hub.first_miss(self, helper: Int) -> HelperTime? {
  (try @helpers.get(helper)).misses?.first
}

spec fn Hub.is_late_and_long_silent(self, helper: Int) -> Bool {
  @is_late(helper) and @first_miss(helper) is some(first) and @time_waited - first >= 30s
}

// Whether each helper's first miss is the one that it had, or else a real one that's dated now.
spec fn Hub.has_true_first_misses(self, earlier: Hub) -> Bool {
  every helper in 0..@helpers.size {
    if @first_miss(helper) is some(first) {
      earlier.first_miss(helper) == first or (first == @time_waited and earlier.is_late(helper))
    }
  }
}

// Returns the helpers that these requests' misses make hung.
fn Hub.note_misses(edit self, overdue: [Int]) -> List<Size> {
  proved require every id in overdue {
    @requests.waiting.get(id) is some(poll) and poll.deadline <= @time_waited
  }

  claim every helper in result { (old self).is_late_and_long_silent(helper) }
  claim @has_true_first_misses(old self)

  var hung = List<Size>()
  for helper in 0..@helpers.size {
    count = overdue.count(id => @requests.waiting[id].participants[helper].progress.is_awaited())
    if @helpers[helper].note_misses(count, @time_waited) { hung.push(helper) }
  }

  hung
}
