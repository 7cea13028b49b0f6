// Reads the lines about missed switches back from the reports of random moves.

import random
import ./plan_file
import ./random_moves {
  faultless_plan, lasting_fault, latest, nodes, random_faults, random_plan, with_switches,
}
import ./runs { report_of, run_plan }
import ./simulation { Simulation }
import ./times { day }

fn missed_lines(run: Simulation, limit: Time) -> List<Text> {
  report_of(run, limit).lines().map(line => Text(line)).filter(line => line.starts_with("Missed"))
}

// How long after `switch=` the server has to confirm it.
fn grace(plan: Plan, server: Size) -> Time {
  plan.servers[server].lag + 120 + 2 * plan.network.delay
}

test "through any faults, I'm told of each missed switch and of no other" (seed: u64) {
  set_time_limit(120s)
  var rng = random.new(seed)
  lost = if rng.chance(0.3) { lasting_fault(edit rng, nodes[rng.below(nodes.size)]) } else { "" }
  drawn = plan_file.parse(random_plan(edit rng) + random_faults(edit rng) + lost)

  // A trial run gives times that are often missed or kept by a second.
  trial = run_plan(with_switches(drawn, _ => 0), day, seed)
  plan = with_switches(drawn, id => {
    server = drawn.names.records[id].servers[0]
    match trial.coordinator.ledger.confirmed(id, server).switched {
      _ if rng.chance(0.1) => 0
      some(at) if rng.chance(0.6) => max(at - grace(drawn, server) + rng.between(-1, 1), 0)
      else => rng.below(30_000)
    }
  })

  var checks = List<(Time, RecordId, Size)>()
  for id, record in plan.names.records {
    if record.switch_at == 0 { continue }
    for server in record.servers {
      checks.push((record.switch_at + grace(plan, server), id, server))
    }
  }

  // The model stops the run at each server's last second, and looks at what has been heard.
  var run = Simulation(plan, seed), missed = Set<RecordId>()
  for limit in (checks.flat_map(((due, _, _)) => [due - 1, due]) + [day]).sorted() {
    run.run(Time(limit))
    ledger = run.coordinator.ledger
    for (due, id, server) in checks {
      if due == limit and ledger.confirmed(id, server).switched is none { missed.add(id) }
    }

    expect missed_lines(run, Time(limit)) == missed.keys().sorted().map(id => {
      record = plan.names.records[id]
      heard = record.servers.filter_map(server => ledger.confirmed(id, server).switched)
      outcome = if heard.size == record.servers.size {
        "confirmed at {time_text(latest(heard))}"
      } else {
        "isn't confirmed yet"
      }

      "Missed switch: {record.name} was agreed for {time_text(record.switch_at)}, and {outcome}."
    })
  }
}

test "with no loss or outage, no switch is missed if its sites have moved in time" (seed: u64) {
  set_time_limit(120s)
  var rng = random.new(seed)
  var drawn = faultless_plan(edit rng)
  drawn.network.takes_full_delay = true
  trial = run_plan(with_switches(drawn, _ => 0), 30 * day, seed)

  // At full delay, the coordinator hears of each move as late as it can.
  var plan = with_switches(drawn, id => {
    moves = trial.coordinator.sites_behind[id].filter_map(site => trial.coordinator.moved.get(site))
    latest(moves + [0]) + rng.below(each(1, 120))
  })

  plan.network.takes_full_delay = each(true, false)
  run = run_plan(plan, 30 * day, seed)
  expect run.shut_down_at is not none and missed_lines(run, 30 * day) == []
}
