// Random plans and faults, and a plain model of old answers to hold their runs to.

import random
import ./names { Names, Record, RecordId, Stage }
import ./plan { Plan, Site }
import ./plan_file
import ./runs { outlooks_of, run_plan }
import ./simulation { Simulation }
import ./times { Seconds, Time, day }

// Chains of up to six names on three servers, which three sites share as they happen to. Some
// addresses have a `switch=`, which may come before or after their sites' moves.
pub fn random_plan(edit rng: random.Rng) -> Text {
  var text = "traffic visit-every=5m mail-every=5m\n"
  for server in 0..3 { text.add("name-server ns{server} lag={rng.below(3600)}s\n") }

  count = rng.between(1, 6)
  for id in 0..count {
    lifetime = if rng.chance(0.1) { 0 } else { rng.below(10_000) }
    server_count = rng.between(1, 3)
    shared = "lifetime={lifetime}s on={rng.sample(["ns0", "ns1", "ns2"], server_count).join(",")}"
    short = "short={rng.below(lifetime / 4 + 1)}s"
    text.add(match if id == 0 { 0 } else { rng.below(3) } {
      0 if rng.chance(0.3) => "address n{id} {shared} {short} switch={rng.below(20_000)}s\n"
      0 => "address n{id} {shared} {short}\n"
      1 => "alias n{id} to=n{rng.below(id)} {shared}\n"
      else => "flat-alias n{id} to=n{rng.below(id)} {shared} {short}\n"
    })
  }

  for site in 0..3 {
    names = "web=n{rng.below(count)} mail=n{rng.below(count)}"
    text.add("site s{site} {names} move={rng.below(10_000)}s copy={rng.below(2000)}s\n")
  }

  text
}

// Gives each address the `switch=` that `agreed` chooses.
pub fn with_switches(plan: Plan, agreed: fn(RecordId) -> Int) -> Plan {
  records = List.filled_by(plan.names.records.size, id => {
    record = plan.names.records[id]
    if record.kind is :address {
      Record { ..record, switch_at: Seconds(agreed(id)) }
    } else {
      record
    }
  })

  Plan { ..plan, names: Names { records } }
}

pub const nodes: List<Text> = ["ns0", "ns1", "ns2", "coordinator", "old-machine", "new-machine"]

// A bad network, and outages of any node that all end.
pub fn random_faults(edit rng: random.Rng) -> Text {
  var text = "network delay={rng.below(900)}s lose={rng.below(60)}% repeat={rng.below(60)}%\n"
  for _ in 0..rng.below(10) {
    fault = if rng.chance(0.5) { "crash" } else { "cut" }
    node = nodes[rng.below(nodes.size)]
    text.add("{fault} {node} at={rng.below(25_000)}s for={rng.below(8000)}s\n")
  }

  text
}

// A plan with no loss or outage. Waits often end on a turn or next to one, names often end
// together, and a server may take longer than a lifetime.
pub fn faultless_plan(edit rng: random.Rng) -> Plan {
  var plan = plan_file.parse(random_plan(edit rng))
  plan.network.delay =
    Seconds(if rng.chance(0.3) { 20 * rng.below(7) } else { short_wait(edit rng) })
  if rng.chance(0.1) { plan.network.delay = Seconds(rng.below(2000)) }
  if rng.chance(0.3) { return plan }

  for edit server in plan.servers {
    server.lag = Seconds(short_wait(edit rng) * rng.between(1, 5))
  }

  for edit site in plan.sites { site.copy_time = short_wait(edit rng) }
  plan.names = Names {
    records: plan.names.records.map(record => {
      lifetime = Seconds(120 * rng.below(5))
      var changed = Record {
        ..record,
        lifetime,
        short_lifetime: min(lifetime, short_wait(edit rng)),
      }

      if record.switch_at > 0 and rng.chance(0.7) {
        changed.switch_at = Seconds(60 * rng.below(10) + short_wait(edit rng))
      }

      changed
    }),
  }

  plan
}

fn short_wait(edit rng: random.Rng) -> Seconds {
  waits: [Seconds] = [0, 0, 1, 19, 59, 60, 61, 120, 200]
  waits[rng.below(waits.size)]
}

// Runs the move to its end, with every message taking the full delay.
pub fn run_at_full_delay(take plan: Plan, seed: u64) -> Simulation {
  plan.network.takes_full_delay = true
  run_plan(plan, 30 * day, seed)
}

// When late arrivals end for each record, in a run that has finished.
pub fn arrivals_ends(run: Simulation) -> List<Time> {
  outlooks_of(run)
    .map(outlook => run.coordinator.safe_from(outlook) else panic("the run has finished"))
}

// Half of the time, an outage of the new machine that may leave mail waiting after arrivals end.
pub fn mail_fault(edit rng: random.Rng) -> Text {
  if rng.chance(0.5) { return "" }
  "crash new-machine at={rng.between(5000, 20_000)}s for={rng.below(30_000)}s\n"
}

// An outage that never ends. It may begin before the move, or at any stage of it.
pub fn lasting_fault(edit rng: random.Rng, node: Str) -> Text {
  fault = if rng.chance(0.5) { "crash" } else { "cut" }
  at = if rng.chance(0.1) { 0 } else { rng.below(30_000) }
  "{fault} {node} at={at}s\n"
}

// The records on the way from the site's names to their addresses, found without `records_of`.
pub fn records_used(plan: Plan, site: Site) -> List<RecordId> {
  var used = site.web + site.mail
  for id, record in reverse plan.names.records {
    if used.has(id) and record.kind is :alias(target) | :flat_alias(target) { used.push(target) }
  }

  used.sorted()
}

// When the old machine was last needed.
pub data LastUses {
  // For each record, the last time at which anyone could have used an old answer.
  published: List<Time>,  // Going by what the servers really published.
  heard: List<Time>,      // Supposing that each changed only when the coordinator heard of it.

  // For each site, the last time at which the old machine was seen to hold mail.
  held: List<Time>,
}

// Runs the move up to `limit`. The model knows nothing of the ledger's arithmetic. It watches each
// server's stages, and supposes that each is asked for each name in every second.
pub fn run_with_model(edit run: Simulation, limit: Time) -> LastUses {
  records = copy run.coordinator.plan.names.records
  var uses = LastUses {
    published: List.filled(records.size, 0),
    heard: List.filled(records.size, 0),
    held: List.filled(run.coordinator.plan.sites.size, 0),
  }

  loop {
    // These stages last from `start` up to the next event.
    start = run.now
    published =
      List.filled_by(records.size, id => records[id].servers.map(ns => run.servers[ns].stage(id)))
    heard = List.filled_by(records.size, id => {
      records[id].servers.map(ns => run.coordinator.ledger.confirmed(id, ns).stage())
    })

    holds_mail = List.filled_by(uses.held.size, site => not run.old_machine.held(site).is_empty())

    if not run.step(limit) { return uses }
    for site, holds in holds_mail {
      if holds { uses.held[site] = run.now }
    }

    give_answers(edit uses.published, records, published, start, run.now)
    give_answers(edit uses.heard, records, heard, start, run.now)
  }
}

fn give_answers(
  edit usable_until: List<Time>,
  records: [Record],
  stages: [List<Stage>],
  start: Time,
  end: Time,
) {
  for id, record in records {
    for stage in stages[id] {
      lifetime = if stage == Stage.original { record.lifetime } else { record.short_lifetime }
      expires = match record.kind {
        :address if stage == Stage.switched => continue
        :address => end + lifetime
        :alias(target) => usable_until[target]
        :flat_alias(target) if usable_until[target] < start => continue
        :flat_alias(target) => min(end, usable_until[target]) + lifetime
      }

      usable_until[id] = max(usable_until[id], expires)
    }
  }
}

pub fn latest(times: [Time]) -> Time { times.max() else panic("a plan has a name") }
