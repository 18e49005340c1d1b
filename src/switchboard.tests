const first = Alert { node: 7, event: :turn(0) }
const second = Alert { node: 8, event: :turn(0) }

test "an alert that comes just before a thread would sleep keeps it awake" {
  var board = Switchboard(2)
  expect board.post([Envelope { thread: 1, alert: first }]).is_empty()
  expect board.collect(1, is_idle: true) == [first] and board.status(1) == :awake
}

test "a thread with other work stays awake" {
  var board = Switchboard(1)
  expect board.collect(0, is_idle: false).is_empty() and board.status(0) == :awake
}

test "a run isn't finished while a thread has yet to answer an alert" {
  var board = Switchboard(2)
  expect board.collect(1, is_idle: true).is_empty() and board.status(1) == :asleep
  expect board.post([Envelope { thread: 1, alert: first }, Envelope { thread: 1, alert: second }])
    == [1]
  expect board.collect(0, is_idle: true).is_empty() and board.status(0) == :asleep
  expect board.collect(1, is_idle: true) == [first, second]
  expect board.collect(1, is_idle: true).is_empty()
  expect board.status(0) == :finished and board.status(1) == :finished
}
