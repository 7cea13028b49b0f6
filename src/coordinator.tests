import ./names { Kind, Names, Record }
import ./plan { Server, Site }

fn record(kind: Kind) -> Record {
  Record { name: "", kind, lifetime: 1000, short_lifetime: 10, servers: [0], line_number: 1 }
}

fn site(name: RecordId, move_at: times.Seconds) -> Site {
  Site { name: "", web: [name], mail: [], move_at, copy_time: 0 }
}

// Sites 0 and 1 share address 0, by an alias and a flat alias. Site 2 has address 3 to itself.
pub const shared_hosting = Plan {
  servers: [Server { name: "ns", lag: 0 }],
  names: Names {
    records: [record(:address), record(:alias(0)), record(:flat_alias(0)), record(:address)],
  },
  sites: [site(1, 100), site(2, 300), site(3, 200)],
}

fn versions(stage: Stage, records: [RecordId]) -> List<Version> {
  records.map(id => Version { record: id, stage })
}

fn orders(coordinator: Coordinator, now: Time) -> List<Message> {
  coordinator.take_turn(now).map(envelope => envelope.message)
}

// Has had every lifetime shortened at time 50.
pub fn prepared() -> Coordinator {
  var coordinator = Coordinator(shared_hosting)
  coordinator.receive(:published(0, versions(:shortened, [0, 2, 3])), 50)
  coordinator
}

test "lifetimes are shortened first, and asked for until they're confirmed" {
  var coordinator = Coordinator(shared_hosting)
  expect orders(coordinator, 0) == [:update(versions(:shortened, [0, 2, 3]))]
  coordinator.receive(:published(0, versions(:shortened, [0, 3])), 50)
  expect orders(coordinator, 60) == [:update(versions(:shortened, [2]))]
}

test "sites move when planned, and a shared address waits for the last of them" {
  var coordinator = prepared()
  expect orders(coordinator, 99) == []
  expect orders(coordinator, 200) == [:move(0), :move(2)]
  coordinator.receive(:moved(0), 210)
  expect orders(coordinator, 300) == [:move(1), :move(2)]
  coordinator.receive(:moved(1), 310)
  expect orders(coordinator, 360) == [:update(versions(:switched, [0])), :move(2)]
}

test "the shutdown waits for the last old answer, and for whoever set out with it" {
  var coordinator = prepared()
  for id in 0..3 { coordinator.receive(:moved(id), 310) }
  coordinator.receive(:published(0, versions(:switched, [0])), 400)
  expect orders(coordinator, 99_999) == [:update(versions(:switched, [3]))]

  // 50 + 1000 for the address, 10 for the flat alias, and 5 on the way.
  coordinator.receive(:published(0, versions(:switched, [3])), 400)
  expect orders(coordinator, 1065) == []
  expect orders(coordinator, 1066) == [:shut_down]
}

test "an address waits for a site that only reaches it by mail, at the end of a chain" {
  plan = Plan {
    ..shared_hosting,
    names: Names {
      records: [record(:address), record(:flat_alias(0)), record(:alias(1)), record(:address)],
    },
    sites: [site(0, 100), Site { ..site(3, 100), mail: [2] }],
  }

  var coordinator = Coordinator(plan)
  coordinator.receive(:published(0, versions(:shortened, [0, 1, 3])), 50)
  coordinator.receive(:moved(0), 110)
  expect orders(coordinator, 120) == [:move(1)]
  coordinator.receive(:moved(1), 130)
  expect orders(coordinator, 180) == [:update(versions(:switched, [0, 3]))]
}
