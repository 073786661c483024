const last_release = Backlog { flights: 0, messages: 1 }

test "a call stops as soon as it has no flights or messages left, and not while it has flights" {
  var rule = StopRule(2s)
  start = Clock.monotonic()
  rule.record_send(1, true, start)
  expect not rule.may_stop(Backlog { flights: 1, messages: each(0, 1) }, start)
  expect not rule.may_stop(Backlog { flights: 1, messages: 0 }, start + 1h)
  expect rule.may_stop(Backlog { flights: 0, messages: 0 }, start + 1h)
}

test "the last messages get the closing time, and a send that succeeds or has just one" {
  var rule = StopRule(2s)
  start = Clock.monotonic()
  expect not rule.may_stop(last_release, start)

  (size, was_sent, is_conclusive) = each((1, false, true), (2, true, true), (2, false, false))
  rule.record_send(size, was_sent, start + 1s)
  expect not rule.may_stop(last_release, start + 2s - 1us)
  expect rule.may_stop(last_release, start + 2s) == is_conclusive
}

test "a new flight starts the closing time again, and earlier sends no longer count" {
  var rule = StopRule(2s)
  start = Clock.monotonic()
  expect not rule.may_stop(last_release, start)
  rule.record_send(1, false, start + 1s)
  expect not rule.may_stop(Backlog { flights: 1, messages: 1 }, start + 2s)
  expect not rule.may_stop(last_release, start + 3s)
  expect not rule.may_stop(last_release, start + 5s)
  rule.record_send(1, false, start + 5s)
  expect rule.may_stop(last_release, start + 5s)
}
