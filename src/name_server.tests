const shorten = Version { record: 3, stage: :shortened }
const switch = Version { record: 3, stage: :switched }

fn confirms(version: Version) -> List<Envelope> {
  [Envelope { to: :coordinator, message: :published(7, [version]) }]
}

test "an update is published and confirmed after the lag, which a repeat doesn't restart" {
  var server = NameServer(7, 100)
  expect server.receive(:update([shorten]), 10) == []
  expect server.receive(:update([shorten]), 70) == []
  expect server.take_turn(109) == [] and server.stage(3) == :original
  expect server.take_turn(110) == confirms(shorten) and server.stage(3) == :shortened
  expect server.take_turn(999) == [] and server.stage(2) == :original
}

test "a crash loses the waiting updates, and keeps the published ones" {
  var server = NameServer(7, 100)
  _ = server.receive(:update([shorten]), 0)
  _ = server.receive(:update([switch]), 50)
  _ = server.take_turn(100)
  server.crash()
  expect server.take_turn(999) == [] and server.stage(3) == :shortened
  expect server.receive(:update([shorten]), 999) == confirms(shorten)
}

test "an update that was overtaken doesn't bring the old address back" {
  var server = NameServer(7, 100)
  _ = server.receive(:update([switch]), 0)
  _ = server.receive(:update([shorten]), 50)
  expect server.take_turn(100) == confirms(switch)
  expect server.take_turn(150) == confirms(shorten) and server.stage(3) == :switched
}
