// Runs a move without the command, for the tests that look at its nodes or read its report.

import ./audit { Audit }
import ./deadline { Deadline }
import ./ledger { Outlook }
import ./plan { Plan }
import ./plan_file
import ./report
import ./simulation { Simulation }
import ./times { Time, day }

// Runs until the old machine is off, or until `limit`.
pub fn run_plan(plan: Plan, limit: Time = 30 * day, seed: u64 = 1) -> Simulation {
  var run = Simulation(plan, seed)
  run.run(limit)
  run
}

pub fn run_text(plan_text: Str, limit: Time = 30 * day) -> Simulation {
  run_plan(plan_file.parse(plan_text), limit)
}

pub fn outlooks_of(run: Simulation) -> List<Outlook> {
  run.coordinator.ledger.outlooks(run.coordinator.plan.names)
}

// `limit` is the time that the run was allowed.
pub fn report_of(run: Simulation, limit: Time, due: Deadline? = none) -> Text {
  report.text(run, Audit.of(run), limit, due)
}

pub fn printed(plan_text: Str, limit: Time) -> Text { report_of(run_text(plan_text, limit), limit) }
