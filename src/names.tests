fn record(kind: Kind) -> Record {
  Record { name: "", kind, lifetime: 60, short_lifetime: 60, servers: [0], line_number: 1 }
}

test "a chain is followed to its address" {
  names = Names {
    records: [record(:address), record(:address), record(:flat_alias(0)), record(:alias(2))],
  }

  expect names.chain(3) == [3, 2, 0]
  expect names.chain(1) == [1]
}
