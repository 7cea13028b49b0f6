// Shows the audit each kind of harm. Then runs whole moves from random plans, and holds them to the
// audit and to a plain model.

import random
import ./plan_file
import ./random_moves { lasting_fault, latest, nodes, random_faults, random_plan, run_with_model }
import ./runs { run_plan }
import ./times { day, minute }

// The real machines can't double a message, or go off with one, so these mailboxes are made up.
fn mail_audit(accepted: [MailId], mailbox: [MailId], held: [MailId], is_old_off: Bool) -> Audit {
  var audit = Audit {}
  audit.count_mail(accepted, mailbox, Set.of(held), is_old_off)
  audit
}

test "each accepted message counts as delivered, doubled, held or lost" {
  expect mail_audit([1, 2], [2, 1], [1], false) == Audit { accepted: 2, delivered: 2 }
  expect mail_audit([1, 2], [1, 2, 1], [], false) == Audit { accepted: 2, delivered: 1, doubled: 1 }
  expect mail_audit([1], [1, 1, 1], [1], true) == Audit { accepted: 1, doubled: 1 }
  expect mail_audit([1, 2, 3], [1], [2], false)
    == Audit { accepted: 3, delivered: 1, held: 1, lost: 1 }
  expect mail_audit([1, 2], [1], [2], true) == Audit { accepted: 2, delivered: 1, lost: 1 }
}

test "any one kind of harm is harm" {
  expect not Audit { accepted: 2, delivered: 1, held: 1 }.found_harm()
  expect each(
    Audit { lost: 1 },
    Audit { doubled: 1 },
    Audit { stranded: 1 },
    Audit { too_early: 1 },
    Audit { old_answers: 1 },
  ).found_harm()
}

test "through any faults that end, the move ends, with no harm and no old answer left" (seed: u64) {
  set_time_limit(120s)
  var rng = random.new(seed)
  plan = plan_file.parse(random_plan(edit rng) + random_faults(edit rng))
  var run = Simulation(plan, seed)
  last_use = latest(run_with_model(edit run, 30 * day).published)

  expect run.shut_down_at is some(at) and at > last_use + plan.network.delay
  audit = Audit.of(run)
  expect audit == Audit { accepted: audit.accepted, delivered: audit.accepted }
}

test "with no faults, the old machine is off within a minute of the last old answer" (seed: u64) {
  set_time_limit(120s)
  var rng = random.new(seed)
  var run = Simulation(plan_file.parse(random_plan(edit rng) + "network delay=0s"), seed)
  last_use = latest(run_with_model(edit run, 30 * day).published)

  expect run.shut_down_at is some(at) and last_use < at <= last_use + minute
  expect run.outside.pages() == run.outside.visits()
  expect Audit.of(run) == Audit { accepted: run.outside.written, delivered: run.outside.written }
}

test "a run that's stopped at any time has done no harm" (seed: u64) {
  set_time_limit(120s)
  var rng = random.new(seed)
  plan = plan_file.parse(random_plan(edit rng) + random_faults(edit rng))
  run = run_plan(plan, rng.below(30_000), seed)
  expect not Audit.of(run).found_harm()
}

test "whichever nodes are lost for good, there's no harm and no early shutdown" (seed: u64) {
  set_time_limit(120s)
  var rng = random.new(seed)
  var text = random_plan(edit rng) + random_faults(edit rng)
  for _ in 0..rng.between(1, 3) {
    node = nodes[rng.below(nodes.size)]
    text.add(lasting_fault(edit rng, node))
  }

  plan = plan_file.parse(text)
  var run = Simulation(plan, seed)
  last_use = latest(run_with_model(edit run, 2 * day).published)

  expect not Audit.of(run).found_harm()
  expect run.shut_down_at is not some(at) or at > last_use + plan.network.delay
}
