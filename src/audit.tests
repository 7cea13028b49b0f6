// Runs whole moves from random plans, and holds them to the audit and to a plain model.

import random
import ./names { Stage }
import ./plan_file
import ./times { Time, day, minute }

// Chains of up to six names on three servers, which three sites share as they happen to.
fn random_plan(edit rng: random.Rng) -> Text {
  var text = "traffic visit-every=5m mail-every=5m\n"
  for server in 0..3 { text.add("name-server ns{server} lag={rng.below(3600)}s\n") }

  count = rng.between(1, 6)
  for id in 0..count {
    lifetime = if rng.chance(0.1) { 0 } else { rng.below(10_000) }
    server_count = rng.between(1, 3)
    shared = "lifetime={lifetime}s on={rng.sample(["ns0", "ns1", "ns2"], server_count).join(",")}"
    short = "short={rng.below(lifetime / 4 + 1)}s"
    text.add(match if id == 0 { 0 } else { rng.below(3) } {
      0 => "address n{id} {shared} {short}\n"
      1 => "alias n{id} to=n{rng.below(id)} {shared}\n"
      else => "flat-alias n{id} to=n{rng.below(id)} {shared} {short}\n"
    })
  }

  for site in 0..3 {
    names = "web=n{rng.below(count)} mail=n{rng.below(count)}"
    text.add("site s{site} {names} move={rng.below(10_000)}s copy={rng.below(2000)}s\n")
  }

  text
}

// A bad network, and outages of any node that all end.
fn random_faults(edit rng: random.Rng) -> Text {
  var text = "network delay={rng.below(900)}s lose={rng.below(60)}% repeat={rng.below(60)}%\n"
  nodes = ["ns0", "ns1", "ns2", "coordinator", "old-machine", "new-machine"]
  for _ in 0..rng.below(10) {
    fault = if rng.chance(0.5) { "crash" } else { "cut" }
    node = nodes[rng.below(nodes.size)]
    text.add("{fault} {node} at={rng.below(25_000)}s for={rng.below(8000)}s\n")
  }

  text
}

// Runs the move, and returns the last time at which anyone could have used an old answer. It knows
// nothing of confirmations. It watches what each server really publishes, and supposes that each is
// asked for each name in every second.
fn run_with_model(edit run: Simulation) -> Time {
  records = copy run.coordinator.plan.names.records
  var usable_until = List.filled(records.size, 0)
  loop {
    // The servers publish these stages from `start` up to the next event.
    start = run.now
    stages =
      List.filled_by(records.size, id => records[id].servers.map(ns => run.servers[ns].stage(id)))
    if not run.step(30 * day) { break }

    for id, record in records {
      for stage in stages[id] {
        lifetime = if stage == Stage.original { record.lifetime } else { record.short_lifetime }
        expires = match record.kind {
          :address if stage == Stage.switched => continue
          :address => run.now + lifetime
          :alias(target) => usable_until[target]
          :flat_alias(target) if usable_until[target] < start => continue
          :flat_alias(target) => min(run.now, usable_until[target]) + lifetime
        }

        usable_until[id] = max(usable_until[id], expires)
      }
    }
  }

  Time(usable_until.max() else panic("a plan has a name"))
}

test "through any faults that end, the move ends, with no harm and no old answer left" (seed: u64) {
  set_time_limit(120s)
  var rng = random.new(seed)
  plan = plan_file.parse(random_plan(edit rng) + random_faults(edit rng))
  var run = Simulation(plan, seed)
  last_use = run_with_model(edit run)

  expect run.shut_down_at is some(at) and at > last_use + plan.network.delay
  audit = Audit.of(run)
  expect audit == Audit { accepted: audit.accepted, delivered: audit.accepted }
}

test "with no faults, the old machine is off within a minute of the last old answer" (seed: u64) {
  set_time_limit(120s)
  var rng = random.new(seed)
  var run = Simulation(plan_file.parse(random_plan(edit rng) + "network delay=0s"), seed)
  last_use = run_with_model(edit run)

  expect run.shut_down_at is some(at) and last_use < at <= last_use + minute
  expect run.outside.pages == run.outside.visits
  expect Audit.of(run) == Audit { accepted: run.outside.written, delivered: run.outside.written }
}

test "a run that's stopped at any time has done no harm" (seed: u64) {
  set_time_limit(120s)
  var rng = random.new(seed)
  var run = Simulation(plan_file.parse(random_plan(edit rng) + random_faults(edit rng)), seed)
  run.run(rng.below(30_000))
  expect not Audit.of(run).found_harm()
}
