import ./names { Kind }
import ./times { day, hour }

// A record on servers 0 and 1, whose lifetime is shortened from a day to 300 seconds.
fn record(kind: Kind) -> Record {
  Record { name: "", kind, lifetime: day, short_lifetime: 300, servers: [0, 1], line_number: 1 }
}

// Record 0 is an address, and the others point to it, directly or not.
const chained = Names {
  records: [record(:address), record(:alias(0)), record(:flat_alias(1)), record(:flat_alias(2))],
}

fn outlooks_after(confirmations: [(RecordId, ServerId, Stage, Time)]) -> List<Outlook> {
  var ledger = Ledger.new()
  for (id, server, stage, at) in confirmations { ledger.confirm(id, server, stage, at) }
  ledger.outlooks(chained)
}

fn ends(id: RecordId, server: ServerId, issued: Time, lifetime: Seconds) -> Outlook {
  :ends_with(OldAnswer { record: id, server, issued, lifetime })
}

test "one server that hasn't confirmed the switch holds up every name that leads there" {
  outlooks = outlooks_after([(0, 0, :switched, 10), (0, 1, :shortened, 10)])
  expect outlooks == List.filled(4, Outlook.unconfirmed(0))
}

test "an answer from before the lifetime was shortened outlasts an early switch" {
  outlooks = outlooks_after([
    (0, 0, :shortened, 10),
    (0, 1, :shortened, 99),
    (0, 0, :switched, 2 * hour),
    (0, 1, :switched, hour),
  ])

  expect outlooks[0] == ends(0, 1, 99, day)
}

test "after a late switch, only the short lifetime counts" {
  outlooks = outlooks_after([
    (0, 0, :shortened, 10),
    (0, 1, :shortened, 99),
    (0, 0, :switched, 3 * day),
    (0, 1, :switched, 2 * day),
  ])

  expect outlooks[0] == ends(0, 0, 3 * day, 300)
}

test "a server that never confirmed the short lifetime gave the long one until its switch" {
  outlooks =
    outlooks_after([(0, 0, :shortened, 10), (0, 0, :switched, 3 * day), (0, 1, :switched, 3 * day)])
  expect outlooks[0] == ends(0, 1, 3 * day, day)
}

test "late and repeated confirmations change nothing" {
  outlooks = outlooks_after([
    (0, 0, :switched, 10),
    (0, 1, :switched, 10),
    (0, 1, :shortened, 50),
    (0, 1, :switched, 60),
  ])

  expect outlooks[0] == ends(0, 0, 10, day)
}

test "an alias adds nothing, and each flat alias adds its lifetime" {
  outlooks = outlooks_after([
    (0, 0, :switched, 0),
    (0, 1, :switched, 0),
    (2, 0, :shortened, 0),
    (2, 1, :shortened, 0),
    (3, 0, :shortened, 0),
  ])

  expect outlooks[1] == ends(0, 0, 0, day)
  expect outlooks[2] == ends(2, 0, day, 300)
  expect outlooks[3] == ends(3, 1, day + 300, day)
}

test "a flat alias that's shortened after its target has expired gains nothing" {
  outlooks = outlooks_after([
    (0, 0, :switched, 0),
    (0, 1, :switched, 0),
    (2, 0, :shortened, 9 * day),
    (2, 1, :shortened, 0),
  ])

  expect outlooks[2] == ends(2, 0, day, day)
}
