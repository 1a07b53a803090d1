import ./messages { Ask }

fn poll(id: Int, ticket: Int) -> Poll {
  ask = Ask { id, doc: "d", topic: "fix" }
  Poll { ask, ticket, version: 0, deadline: 1s, work_limit: 10s, participants: [] }
}

test "a request that's canceled twice has one reply, and its id can be used again" {
  var requests = Requests.new()
  expect requests.admit(poll(7, 1))
  requests.cancel(7, "first")
  requests.cancel(7, "second")
  expect requests.take_replies() == [Reply { id: :valid(7), status: :canceled, reason: "first" }]
  expect requests.admit(poll(7, 2))
  expect requests.id_of(1) is none and requests.id_of(2) == 7
}

test "an id that's in use is refused, and the first request carries on" {
  var requests = Requests.new()
  expect requests.admit(poll(7, 1))
  expect not requests.admit(poll(7, 2))
  expect requests.take_replies() is [Reply { id: :valid(7), status: :refused, .. }]
  expect requests.id_of(1) == 7 and requests.id_of(2) is none
}
