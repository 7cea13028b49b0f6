// move-sites PLAN [--seed N] [--until TIME]
//
// Exits with 0 if the old machine shut down, 1 if it hadn't by the end of the run, 2 for a bad plan
// or option, and 3 if the audit found harm.

import cli
import io
import ./audit { Audit }
import ./plan { Plan }
import ./plan_file { BadPlan }
import ./report
import ./simulation { Simulation }
import ./times { Time }

// Simulates moving sites off an old machine, and says when it can stop forwarding.
data Options {
  plan: cli.File,
  seed: u64 = 1,  // chooses the traffic and the network's faults
  until: Text?,   // stop at this time, such as 2d6h (default: 30d after the last planned move)
}

Options is cli.Cli { plan as "PLAN", until as "--until TIME" }

fn main() -> u8 {
  // A run that did harm exits with 3, and only one that shut down with no harm exits with 0.
  claim every Audit.of(audited) returned found {
    (result == 3) == found.found_harm()
      and (result == 0) == (not found.found_harm() and audited.shut_down_at is not none)
  }

  // Each run is audited once it has ended, and there's no success without an audit.
  claim after Simulation.run(_, _) returned _ { Audit.of called }
  claim if result == 0 { Audit.of called }

  // A plan only runs if each of its names is used by a site.
  claim before Simulation.new(to_run, _) { to_run.uses_every_name() }

  options = cli.read<Options>("move-sites") catch e { return cli.report(e) }
  text = io.read_text(options.plan.path()) catch e { return io.report(2, "move-sites: {e}") }
  plan = plan_file.parse(text) catch e { return refuse(options.plan, e) }
  limit = run_limit(plan, options.until) else return cli.report(
    cli.invalid("move-sites", "--until takes whole seconds, as in 90s or 2d6h")
  )

  // This is last, since every other mistake is reported first.
  plan_file.check_names(plan) catch e { return refuse(options.plan, e) }

  var run = Simulation(plan, options.seed)
  run.run(limit)
  audit = Audit.of(run)
  Console.print(report.text(run, audit, limit).trim_end())
  if audit.found_harm() { 3 } else if run.shut_down_at is none { 1 } else { 0 }
}

fn refuse(file: cli.File, bad: BadPlan) -> u8 {
  io.print_error("move-sites: {file.text()}: {bad.message}")
  2
}

fn run_limit(plan: Plan, until: Text?) -> Time? {
  if until is some(text) { return Time(try times.parse(text)) }
  last_move = plan.sites.map(site => site.move_at).max() else panic("a plan has a site")
  last_move + 30 * times.day
}
