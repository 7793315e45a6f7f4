// Sends the numbers 0 to 999, each at that tick, and returns each arrival with its delay.
fn deliveries(edit network: Network<Int>) -> List<(Int, Int)> {
  var arrived = List<(Int, Int)>()
  for now in 0..2001 {
    for message in network.arrivals(now) { arrived.push((message, now - message)) }
    if now < 1000 { network.send(now, now) }
  }

  arrived
}

test "a perfect network delivers each message once, at the next tick" {
  faults = Faults { loss_percent: 0, repeat_percent: 0, max_delay: 1 }
  var network = Network<Int>(faults, random.new(1))
  expect deliveries(edit network) == List.filled_by(1000, message => (message, 1))
}

test "every message is accounted for, and none is too late" (faults: Faults, seed: Int) {
  var network = Network<Int>(faults, random.new(seed))
  arrived = deliveries(edit network)
  expect network.sent == 1000 and arrived.size == 1000 - network.lost + network.repeated
  expect arrived.all(((_, delay)) => 1 <= delay <= faults.max_delay)
}

test "a faulty network loses, repeats and reorders at about the rates that were asked for" {
  faults = Faults { loss_percent: 30, repeat_percent: 10, max_delay: 5 }
  var network = Network<Int>(faults, random.new(1))
  expect not deliveries(edit network).is_sorted()
  expect 250 < network.lost < 350 and 45 < network.repeated < 95
}

test "every delay up to the longest happens" {
  faults = Faults { loss_percent: 0, repeat_percent: 0, max_delay: 40 }
  var network = Network<Int>(faults, random.new(1))
  delays = deliveries(edit network).map(((_, delay)) => delay)
  expect Set.of(delays) == Set.of(List.filled_by(40, at => at + 1))
}
