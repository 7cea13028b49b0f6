import ./times { day, hour }

const start = "name-server ns\naddress a lifetime=1h on=ns\n"

// The message for a plan that goes on from `start` with these lines.
fn mistake(lines: Str) -> Text {
  _ = parse(start + lines) catch e { return e.message }
  "no mistake"
}

test "a plan is read, with its defaults" {
  text = """
    # Comments and blank lines are skipped.

    name-server NS1. lag=4h
    name-server ns2  # No lag.
    address Shop.example. lifetime=1d on=ns2,ns1
    alias www.shop.example to=shop.EXAMPLE lifetime=1h on=ns1
    flat-alias siopa.example to=www.shop.example lifetime=1m on=ns2
    site shop web=www.shop.example,siopa.example mail=shop.example move=2d
    network delay=30s lose=15%
    traffic mail-every=2h
    crash old-machine at=1h for=5m
    cut ns2 at=1d
    """

  expect parse(text) == Plan {
    servers: [Server { name: "ns1", lag: 4 * hour }, Server { name: "ns2", lag: 0 }],
    names: Names {
      records: [
        Record {
          name: "shop.example",
          kind: :address,
          lifetime: day,
          short_lifetime: 300,
          servers: [1, 0],
          line_number: 5,
        },
        Record {
          name: "www.shop.example",
          kind: :alias(0),
          lifetime: hour,
          short_lifetime: hour,
          servers: [0],
          line_number: 6,
        },
        Record {
          name: "siopa.example",
          kind: :flat_alias(1),
          lifetime: 60,
          short_lifetime: 60,
          servers: [1],
          line_number: 7,
        },
      ],
    },
    sites: [Site { name: "shop", web: [1, 2], mail: [0], move_at: 2 * day, copy_time: 600 }],
    network: plan.Conditions { delay: 30, lose: 15 },
    traffic: plan.Traffic { mail_gap: 2 * hour },
    outages: [
      Outage { fault: :crash, node: :old_machine, at: hour, length: 300 },
      Outage { fault: :cut, node: :name_server(1), at: day, length: none },
    ],
  }
}

test "a name can't point to itself or to a later one, so there are no loops" {
  expect mistake("alias b to=b lifetime=1h on=ns") == "line 3: the name b isn't declared above"
  expect mistake("alias A. to=a lifetime=1h on=ns") == "line 3: the name a is declared twice"
}

test "each mistake is named" {
  expect mistake("") == "there's no site to move"
  expect mistake("sight s") == "line 3: a line can't begin with sight"
  expect mistake("site web=a") == "line 3: site needs a name"
  expect mistake("site s move=1h") == "line 3: site needs web= or mail="
  expect mistake("site s web=a") == "line 3: site needs move="
  expect mistake("site s web=a move=1h cpy=1h") == "line 3: site has no setting cpy="
  expect mistake("site s web=a web=a") == "line 3: web= is given twice"
  expect mistake("site s web=a,A") == "line 3: web= repeats a name"
  expect mistake("site s web=") == "line 3: a name is empty"
  expect mistake("site s t") == "line 3: expected KEY=VALUE, but found t"
  expect mistake("site s\u{1b}") == "line 3: a name can't have a comma or a control character"
  expect mistake("site s web=a move=-1h").starts_with("line 3: move= takes whole seconds")
  expect mistake("address b lifetime=1m short=2m on=ns")
    == "line 3: short= is longer than lifetime="
  expect mistake("address b lifetime=1m on=x") == "line 3: the name server x isn't declared above"
  expect mistake("alias b to=a,c") == "line 3: to= takes one name"
  expect mistake("network slow") == "line 3: expected KEY=VALUE, but found slow"
  expect mistake("network lose=101%") == "line 3: lose= takes a whole percentage, from 0% to 100%"
  expect mistake("traffic visit-every=0s") == "line 3: visit-every= has to be 1s or more"
  expect mistake("crash a at=1h") == "line 3: the name server a isn't declared above"
  expect mistake("name-server coordinator") == "line 3: coordinator is another node's name"
  expect mistake("network\nnetwork") == "line 4: network is given twice"
}

test "no text makes it panic" (lines: Text) { _ = mistake(lines) }

test "a long lag and a share of repeats are read as they're given" {
  parsed = parse("{start}name-server slow lag=3d\nsite s web=a move=0s\nnetwork repeat=7%")
  expect parsed.servers[1].lag == 3 * day and parsed.network == plan.Conditions { repeat: 7 }
}

test "only an address takes switch=, which is written as move= is" {
  parsed = parse("{start}address b lifetime=1h on=ns switch=2d3h1s\nsite s web=a,b move=0s")
  expect parsed.names.records.map(record => record.switch_at) == [0, 2 * day + 3 * hour + 1]

  kind = each("alias", "flat-alias")
  expect mistake("{kind} b to=a lifetime=1h on=ns switch={each("2d", "0s")}")
    == "line 3: {kind} has no setting switch="
  expect mistake("address b lifetime=1h on=ns switch={each("", "noon", "-1h", "1500ms", "25000d")}")
    .starts_with("line 3: switch= takes whole seconds")
}
