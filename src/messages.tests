fn receipt_for(message: Message) -> Message {
  var receiver = Outbox.new(message.to)
  receiver.acknowledge(message)
  receiver.take_due(0).remove(0)
}

test "a message is sent again until its receipt comes" {
  var outbox = Outbox.new(:bridge(0))
  outbox.post(:junction(1), :notice("barge", :canceled), 100)
  sent = outbox.take_due(100)
  expect sent.size == 1
  expect outbox.take_due(104).is_empty()
  expect outbox.take_due(105) == sent

  outbox.acknowledge(receipt_for(sent[0]))
  expect outbox.is_empty()
}

test "a receipt for old news doesn't stop the news that replaced it" {
  var outbox = Outbox.new(:bridge(0))
  outbox.post(:junction(1), :notice("barge", :planned(10, 20, 0)), 0)
  announced = outbox.take_due(0)
  outbox.post(:junction(1), :notice("barge", :canceled), 1)
  outbox.acknowledge(receipt_for(announced[0]))
  expect outbox.take_due(9).map(message => message.body) == [:notice("barge", :canceled)]
}

test "only a message to the same node on the same subject is replaced" {
  empty = Frozen.of(Table.new())
  var outbox = Outbox.new(:junction(0))
  outbox.post(:junction(1), :arrivals(7, empty), 0)
  outbox.post(:junction(2), :arrivals(7, empty), 0)
  outbox.post(:junction(1), :arrivals(8, empty), 0)
  outbox.post(:junction(1), :arrivals(7, empty), 0)
  expect outbox.take_due(0).map(message => message.serial) == [2, 3, 4]
}
