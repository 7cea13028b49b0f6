// Sends a thousand numbered visits at time 100, and returns the packets as they arrive.
fn arrivals(conditions: Conditions) -> List<Packet> {
  var network = Network(conditions, random.new(1)), packets = List<Packet>()
  for site in 0..1000 {
    network.send(Envelope { to: :old_machine, message: :visit(site, 0) }, 100)
  }

  expect network.next_by(99) is none

  while network.next_by(100 + conditions.delay) is some(packet) { packets.push(packet) }
  expect packets.map(packet => packet.arrives).is_sorted()
  expect packets.size == network.sent - network.lost + network.repeated
  packets
}

test "all that isn't lost arrives within the delay" (conditions: Conditions) {
  _ = arrivals(conditions)
}

test "a delay reorders messages" {
  expect arrivals(Conditions { delay: 0 }).map(packet => packet.number).is_sorted()
  expect not arrivals(Conditions { delay: 9 }).map(packet => packet.number).is_sorted()
}

test "the stated share is lost or repeated" {
  expect arrivals(Conditions {}).size == 1000
  expect arrivals(Conditions { lose: 100 }).size == 0
  expect arrivals(Conditions { repeat: 100 }).size == 2000
  expect 650 < arrivals(Conditions { lose: 30 }).size < 750
}
