// The go-between's whole state. Its parts, in hub/, say what each event does to it. It uses no
// ports: the caller hands it lines and events, and takes the messages that result.
part hub/editor_lines, hub/editing, hub/renaming, hub/assigning
part hub/helper_lines, hub/posting, hub/restarting
part hub/routing, hub/deadlines, hub/output

import ./coverage { Coverage }
import ./document { Document }
import ./from_editor
import ./from_helper
import ./helpers { Helper }
import ./messages {
  Ask, Assign, Cancel, Change, Close, Complaint, FromEditor, HelperAnswer, HelperEvent, HelperNews,
  HelperWarnings, Open, Reply, ToEditor, ToHelper,
}
import ./open_doc { OpenDoc, Stamp }
import ./polls { Participant, Poll, Progress }
import ./publishing { Publisher }
import ./requests { Requests }
import ./spans { Edit }
import ./stopwatch { HelperTime }
import ./warnings

pub type Hub {
  helpers: List<Helper>,
  time_to_answer: Duration,
  time_waited: HelperTime = 0s,
  time_worked: Duration = 0s,
  docs: Map<Text, OpenDoc> = Map(),
  last_stamp: Stamp = 0,
  requests: Requests = Requests.new(),
  last_ticket: Int = 0,
  notices: List<ToEditor> = [],
  publisher: Publisher = Publisher.new(),
}
  // Requests come in by one method and replies leave by one, so nothing gets around their ledger.
  claim every notice in @notices { notice is :helper(_) | :error(_) }
  claim every pub method except [hear_editor] { @requests.received == old @requests.received }
  claim every pub method except [take_for_editor] { @requests.taken == old @requests.taken }

  // A list counts as the editor's last only once it has been taken.
  claim every method except [take_for_editor] {
    every doc, last in @publisher.last_lists { (old @publisher.last_lists).get(doc) == last }
  }

  // Nothing can put a deadline off.
  claim every method except [hear_editor, ask] { @requests.keeps_deadlines_of(old @requests) }
  claim every method { @time_worked >= old @time_worked }
  claim every method { @time_waited >= old @time_waited }

  // Only a wait counts against a helper.
  claim every method except [note_wait] { @time_waited == old @time_waited }

  // Only a deadline gives a helper a miss.
  claim every method except [expire, note_misses] {
    every i, helper in @helpers {
      helper.misses is none or helper.misses == (old @helpers).get(i)?.misses
    }
  }

  // No stamp is above the last, so a document that's opened or renamed gets a new one.
  claim every _, open in @docs { open.stamp() <= @last_stamp }
  claim every method { @last_stamp >= old @last_stamp }

  claim every doc, open in @docs {
    open.covered_by.size == @helpers.size
      and every i, helper in @helpers { open.covered_by[i] == helper.coverage.covers(doc) }
  }

  // A request is on an open document, and only helpers that cover that have a part in it.
  claim every _, poll in @requests.waiting { @docs.has(poll.ask.doc) }
  claim every _, poll in @requests.waiting {
    every i, participant in poll.participants {
      participant.progress is :not_needed or @covers(i, poll.ask.doc)
    }
  }

  // Only the editor changes what a helper covers.
  claim every method except [hear_editor, assign, hand_over] { @keeps_coverage_of(old self) }

  // No crash, restart or deadline costs anybody a warning.
  claim every pub method except [hear_editor, hear_helper, take_for_editor] {
    identical(@docs, old @docs)
  }

// A helper whose name isn't in `assigned` covers every document.
pub fn Hub.new(
  names: [Text],
  time_to_answer: Duration,
  assigned: Map<Text, Coverage> = Map(),
) -> Hub {
  team = names.map(name => Helper.new(name, assigned.get(name) else Coverage.everything()))
  Hub { helpers: team, time_to_answer }
}

spec fn Hub.covers(self, index: Int, doc: Text) -> Bool {
  @helpers.get(index) is some(helper) and helper.coverage.covers(doc)
}

spec fn Hub.keeps_coverage_of(self, earlier: Hub) -> Bool {
  @helpers.size == earlier.helpers.size
    and every i, was in earlier.helpers { @helpers[i].coverage == was.coverage }
}
