// Runs whole moves from random plans, and holds them to the audit and to a plain model.

import random
import ./plan_file
import ./random_moves { lasting_fault, latest, nodes, random_faults, random_plan, run_with_model }
import ./times { day, minute }

test "through any faults that end, the move ends, with no harm and no old answer left" (seed: u64) {
  set_time_limit(120s)
  var rng = random.new(seed)
  plan = plan_file.parse(random_plan(edit rng) + random_faults(edit rng))
  var run = Simulation(plan, seed)
  last_use = latest(run_with_model(edit run, 30 * day).published)

  expect run.shut_down_at is some(at) and at > last_use + plan.network.delay
  audit = Audit.of(run)
  expect audit == Audit { accepted: audit.accepted, delivered: audit.accepted }
}

test "with no faults, the old machine is off within a minute of the last old answer" (seed: u64) {
  set_time_limit(120s)
  var rng = random.new(seed)
  var run = Simulation(plan_file.parse(random_plan(edit rng) + "network delay=0s"), seed)
  last_use = latest(run_with_model(edit run, 30 * day).published)

  expect run.shut_down_at is some(at) and last_use < at <= last_use + minute
  expect run.outside.pages == run.outside.visits
  expect Audit.of(run) == Audit { accepted: run.outside.written, delivered: run.outside.written }
}

test "a run that's stopped at any time has done no harm" (seed: u64) {
  set_time_limit(120s)
  var rng = random.new(seed)
  var run = Simulation(plan_file.parse(random_plan(edit rng) + random_faults(edit rng)), seed)
  run.run(rng.below(30_000))
  expect not Audit.of(run).found_harm()
}

test "whichever nodes are lost for good, there's no harm and no early shutdown" (seed: u64) {
  set_time_limit(120s)
  var rng = random.new(seed)
  var text = random_plan(edit rng) + random_faults(edit rng)
  for _ in 0..rng.between(1, 3) {
    node = nodes[rng.below(nodes.size)]
    text.add(lasting_fault(edit rng, node))
  }

  plan = plan_file.parse(text)
  var run = Simulation(plan, seed)
  last_use = latest(run_with_model(edit run, 2 * day).published)

  expect not Audit.of(run).found_harm()
  expect run.shut_down_at is not some(at) or at > last_use + plan.network.delay
}
