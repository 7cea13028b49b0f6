import random
import ./audit { Audit }
import ./plan_file
import ./random_moves { random_faults, random_plan, with_switches }
import ./runs { run_text }
import ./times { day, hour, minute }

// With no delay on the network, the times can be worked out by hand.
const bakery = """
  network delay=0s
  name-server quick
  name-server slow lag=2h
  address bakery.example lifetime=1d on=quick,slow
  site bakery web=bakery.example mail=bakery.example move=3d copy=30m
  """

fn shutdown_with(lines: Str) -> Time? { run_text("{bakery}\n{lines}").shut_down_at }

// The copy, a turn to order the switch, the slow server, the short lifetime, and one more turn.
const after_move = 30 * minute + minute + 2 * hour + 5 * minute + minute

test "with time to prepare, only the short lifetime follows the switch" {
  expect shutdown_with("") == 3 * day + after_move
}

test "a hurried move waits for the answers from before the lifetime was shortened" {
  expect run_text(bakery.replace("move=3d", "move=1h")).shut_down_at == 2 * hour + day + minute
}

test "a crash loses the update that a name server was sitting on" {
  expect shutdown_with("crash slow at=3d1h31m for=1s") == 3 * day + after_move + hour + minute
}

test "a crash restarts the old machine's copy, and a cut doesn't" {
  expect shutdown_with("crash old-machine at=3d20m for=1s") == 3 * day + after_move + 21 * minute
  expect shutdown_with("cut old-machine at=3d20m for=1s") == 3 * day + after_move
}

test "a name server that's cut off still publishes, though the coordinator doesn't hear" {
  simulation = run_text("{bakery}\ncut slow at=1h", 3 * hour)
  expect simulation.servers[1].stage(0) == :shortened
  expect simulation.coordinator.ledger.confirmed(0, 1).stage() == :original
}

test "name servers answer lookups while they're cut off, but not while they're down" {
  cut = run_text("{bakery}\ncut quick at=0s\ncut slow at=0s").outside
  expect cut.visits() > 4000 and cut.pages() == cut.visits()

  // Only the first day's visitors can use what's remembered.
  crashed = run_text("{bakery}\ncrash quick at=0s\ncrash slow at=0s").outside
  expect crashed.visits() > 4000 and 100 < crashed.pages() < 200
}

test "a name server that missed the shortening gave the long lifetime until its switch" {
  expect shutdown_with("cut slow at=0s for=4d") == 4 * day + 2 * hour + day + minute
}

test "a lost confirmation of the short lifetime costs a minute, even if the site has moved" {
  // The slow server shortens it at 02:00, just as it's cut off, and switches it at 03:31.
  hurried = bakery.replace("move=3d", "move=1h")
  expect run_text("{hurried}\ncut slow at=2h for=1s").shut_down_at == 2 * hour + day + 2 * minute
}

test "a name server that never confirms keeps the old machine running" {
  expect shutdown_with("{each("crash", "cut")} slow at=1d") is none
}

test "the move carries on after any other node's outage" {
  outage = "{each("crash", "cut")} {each("coordinator", "old-machine")} at=2d for=2d"
  expect shutdown_with(outage) == 4 * day + after_move
  expect shutdown_with("crash new-machine at=2d for=2d") == 4 * day + after_move - 30 * minute
}

test "with no faults, each visitor gets a page and each message reaches the new mailbox" {
  simulation = run_text(bakery)
  outside = simulation.outside
  expect outside.visits() > 400 and outside.pages() == outside.visits()
  expect outside.written > 60
  expect simulation.new_machine.mailbox(0).sorted() == List.filled_by(outside.written, id => id)
}

// The nodes never do harm, so these tests forge messages to see that the audit would notice.
const hurried_bakery = bakery.replace("move=3d", "move=1h").replace("delay=0s", "delay=5m")

test "the audit notices a shutdown that comes too soon" {
  var simulation = run_text(hurried_bakery, 10 * hour)
  expect not Audit.of(simulation).found_harm() and simulation.history.sites[0].late_visits.size > 0

  simulation.deliver(Envelope { to: :old_machine, message: :shut_down })
  simulation.send(:outside, [Envelope { to: :old_machine, message: :visit(0, 0) }])
  simulation.run(30 * day)
  audit = Audit.of(simulation)
  expect audit.old_answers == 12 and audit.stranded >= 1 and audit.found_harm()
}

test "the audit notices mail that finds the old machine off" {
  var simulation = run_text(bakery)
  expect not Audit.of(simulation).found_harm()
  simulation.deliver(Envelope { to: :old_machine, message: :mail(0, 9999) })
  expect Audit.of(simulation).stranded == 1
}

test "the audit notices a lost message, and a visitor who came too early" {
  var simulation = run_text(hurried_bakery, 0)
  simulation.deliver(Envelope { to: :old_machine, message: :mail(0, 99) })
  expect Audit.of(simulation) == Audit { accepted: 1, held: 1 }

  simulation.deliver(Envelope { to: :old_machine, message: :stored(0, [99]) })
  simulation.deliver(Envelope { to: :new_machine, message: :visit(0, 0) })
  expect Audit.of(simulation) == Audit { accepted: 1, lost: 1, too_early: 1 }
}

fn switched_at(time: Str, lines: Str = "") -> Simulation {
  run_text(bakery.replace("on=quick,slow", "on=quick,slow switch={time}") + "\n{lines}")
}

// The slow server, the short lifetime, and one more turn.
const after_order = 2 * hour + 5 * minute + minute

test "a switch is ordered at the first turn from its time on" {
  expect switched_at(each("3d23h59m1s", "4d")).shut_down_at == 4 * day + after_order
  expect switched_at("4d1s").shut_down_at == 4 * day + minute + after_order
}

test "a coordinator that's out at the agreed time orders the switch once it's back" {
  outage = "{each("crash", "cut")} coordinator at=3d23h for=2h30s"
  expect switched_at("4d", outage).shut_down_at == 4 * day + hour + minute + after_order
}

test "a switch whose time comes first still waits for the site, so nobody arrives too early" {
  // These are before the move, during the copy, and at the turn that hands the site over.
  early = switched_at(each("0s", "1d", "3d10m", "3d30m"))
  expect early.shut_down_at == 3 * day + after_move and not Audit.of(early).found_harm()

  // This one leaves time for the copy, but an outage holds that up.
  held_up = switched_at("3d1h", "crash old-machine at=2d for=2d")
  expect held_up.shut_down_at == 4 * day + after_move and not Audit.of(held_up).found_harm()
}

test "through any faults, no server switches an address before its time, and all do in the end" (
  seed: u64,
) {
  set_time_limit(120s)
  var rng = random.new(seed)
  drawn = plan_file.parse(random_plan(edit rng) + random_faults(edit rng))

  // A random plan's first name is an address.
  agreed = rng.below(40_000)
  records = drawn.names.records
  plan = with_switches(drawn, id => if id == 0 { agreed } else { records[id].switch_at })

  var simulation = Simulation(plan, seed)
  while simulation.step(30 * day) {
    if simulation.servers.any(server => server.stage(0) is :switched) {
      expect simulation.now >= agreed
    }
  }

  expect records[0].servers.all(id => simulation.servers[id].stage(0) is :switched)
  expect not Audit.of(simulation).found_harm()
}
