fn crash(at: times.Seconds, length: times.Seconds?) -> Outage {
  Outage { fault: :crash, node: :old_machine, at, length }
}

test "a node is down until the last of its overlapping outages ends" {
  var outages = Outages([crash(20, 30), crash(10, 20)])
  expect outages.advance(9) == [] and outages.is_up(:old_machine)
  expect outages.advance(10) == [:old_machine] and not outages.is_connected(:old_machine)
  expect outages.advance(49) == [:old_machine] and not outages.is_up(:old_machine)
  expect outages.is_connected(:new_machine)
  expect outages.advance(50) == [] and outages.is_connected(:old_machine)
}

test "a crash counts however short it is, and one with no length never ends" {
  var outages = Outages([crash(10, 0), crash(20, none)])
  expect outages.advance(15) == [:old_machine] and outages.is_up(:old_machine)
  expect outages.advance(1 << 40) == [:old_machine] and not outages.is_up(:old_machine)
}

test "a node that's cut off keeps running" {
  var outages = Outages([Outage { ..crash(0, 10), fault: :cut }])
  expect outages.advance(0) == []
  expect outages.is_up(:old_machine) and not outages.is_connected(:old_machine)
}
