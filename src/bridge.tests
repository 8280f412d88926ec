fn bridge_with_barge() -> Bridge {
  var bridge = Bridge.new(0, [3, 4])
  bridge.carry_out("barge", :announce(100, 200), 50)
  bridge
}

test "both ends hear of an opening, and then the bridge is quiet" {
  var bridge = bridge_with_barge()
  sent = bridge.tick(50)
  expect sent.map(message => message.to) == [:junction(3), :junction(4)]
  for message in sent {
    expect message.body == :notice("barge", :planned(100, 200, 0))
    expect not bridge.is_settled()
    bridge.receive(Message {
      from: message.to,
      to: :bridge(0),
      serial: message.serial,
      body: :receipt,
    })
  }

  expect bridge.is_settled()
}

test "an extension repeats the start, in case the announcement was lost" {
  var bridge = bridge_with_barge()
  bridge.carry_out("barge", :extend(260), 200)
  expect bridge.tick(200).map(message => message.body)
    == List.filled(2, :notice("barge", :planned(100, 260, 1)))
}

test "a shortening keeps the start, and each change is a later revision" {
  var bridge = bridge_with_barge()
  bridge.carry_out("barge", :shorten(150), 60)
  expect bridge.tick(60).map(message => message.body)
    == List.filled(2, :notice("barge", :planned(100, 150, 1)))

  bridge.carry_out("barge", :extend(200), 61)
  expect bridge.tick(61).map(message => message.body)
    == List.filled(2, :notice("barge", :planned(100, 200, 2)))
}

test "an order that makes no sense is refused" {
  var bridge = bridge_with_barge()
  expect bridge.carry_out("barge", :announce(300, 400), 60) fails :name_in_use
  expect bridge.carry_out("ferry", :announce(59, 400), 60) fails :starts_in_past
  expect bridge.carry_out("ferry", :announce(300, 300), 60) fails :ends_too_soon
  expect bridge.carry_out("ferry", :cancel, 60) fails :unknown
  expect bridge.carry_out("barge", :extend(200), 60) fails :not_longer
  expect bridge.carry_out("barge", :extend(300), 201) fails :already_over
  bridge.carry_out("barge", :cancel, 150)
  expect bridge.carry_out("barge", :extend(300), 160) fails :already_canceled
}
