test "a receipt is refused until its own sender has sent it" {
  var history = History.new(3)
  expect history.add_send(2, "m1")
  expect not history.add_receipt(1, "m1", 0)
  history.add_local(0)
  expect history.add_send(0, "m1")
  expect history.add_receipt(1, "m1", 0)
  expect history.logs[1].steps == [:receive("m1", 0, 1)]
}

test "a message is sent once, and may be received many times" {
  var history = History.new(2)
  expect history.add_send(0, "m1")
  expect not history.add_send(0, "m1")
  for node in [1, 1, 0] { expect history.add_receipt(node, "m1", 0) }
}

test "a message may be in flight at a moment, but can't come from its future" {
  var history = History.new(2)
  expect history.add_send(0, "m1") and history.add_receipt(1, "m1", 0)
  expect history.check_consistent([0, 0])
  expect history.check_consistent([1, 0])
  expect history.check_consistent([1, 1])
  expect not history.check_consistent([0, 1])
  expect not history.check_consistent([2, 1])
  expect not history.check_consistent([1])
}

test "a receipt counts however far behind the cut it is" {
  var history = History.new(2)
  expect history.add_send(0, "m1") and history.add_receipt(1, "m1", 0)
  for position in 2..40 {
    history.add_local(1)
    expect history.check_consistent([1, position]) and not history.check_consistent([0, position])
  }
}
