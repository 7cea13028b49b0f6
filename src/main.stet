// move-sites PLAN [--seed N] [--until TIME] [--by TIME]
//
// Exits with 0 if the old machine shut down, 1 if it hadn't by the end of the run, 2 for a bad plan
// or option, 3 if the audit found harm, and 4 in place of 0 if it shut down later than --by.

import cli
import io
import ./audit { Audit }
import ./deadline { Deadline }
import ./plan { Plan }
import ./plan_file { BadPlan }
import ./report
import ./simulation { Simulation }
import ./times { Time }

// Simulates moving sites off an old machine, and says when it can stop forwarding.
data Options {
  plan: cli.File,
  seed: u64 = 1,  // chooses the traffic and the network's faults
  until: Text?,   // stop at this time, such as 2d6h (default: 30d after the last move= or switch=)
  // plan for the old machine to be off by this time, and run at least that long by default
  by: Text?,
}

Options is cli.Cli { plan as "PLAN", until as "--until TIME", by as "--by TIME" }

fn main() -> u8 {
  // A run that did harm exits with 3, and only one that shut down with no harm exits with 0 or 4.
  claim every Audit.of(audited) returned found {
    (result == 3) == found.found_harm()
      and (result is 0 | 4) == (not found.found_harm() and audited.shut_down_at is not none)
  }

  // It's 4 just if there's a deadline, and the shutdown came after it.
  claim every Audit.of(audited) returned found {
    every read_deadline(_, _) returned due {
      (result == 4)
        == (not found.found_harm()
          and audited.shut_down_at is some(at)
          and due is some(by)
          and at > by.off_by)
    }
  }

  // Each run is audited once it has ended, and there's no success without an audit.
  claim after Simulation.run(_, _) returned _ { Audit.of called }
  claim if result is 0 | 4 { Audit.of called and read_deadline returned _ }

  // A plan only runs if each of its names is used by a site.
  claim before Simulation.new(to_run, _) { to_run.uses_every_name() }

  options = cli.read<Options>("move-sites") catch e { return cli.report(e) }
  text = io.read_text(options.plan.path()) catch e { return io.report(2, "move-sites: {e}") }
  plan = plan_file.parse(text) catch e { return refuse(options.plan, e) }
  until = read_time("--until", options.until) catch e { return cli.report(e) }
  due = read_deadline(plan, options.by) catch e { return cli.report(e) }

  // This is last, since every other mistake is reported first.
  plan_file.check_names(plan) catch e { return refuse(options.plan, e) }

  limit = until else default_limit(plan, due)
  var run = Simulation(plan, options.seed)
  run.run(limit)
  audit = Audit.of(run)
  Console.print(report.text(run, audit, limit, due).trim_end())
  if audit.found_harm() { return 3 }
  off_at = run.shut_down_at else return 1
  if due?.missed_by(off_at) is none { 0 } else { 4 }
}

fn refuse(file: cli.File, bad: BadPlan) -> u8 {
  io.print_error("move-sites: {file.text()}: {bad.message}")
  2
}

// Returns none if the option wasn't given.
fn read_time(option: LogLine, text: Text?) -> Time? {
  times.parse(try text)
    else fail cli.invalid("move-sites", "{option} takes whole seconds, as in 90s or 2d6h")
}

fn read_deadline(plan: Plan, by: Text?) -> Deadline? {
  off_by = try read_time("--by", by)
  least = times.length_text(deadline.margin(plan))
  Deadline.of(plan, off_by) else fail cli.invalid(
    "move-sites",
    "--by has to be at least {least}, to pass on the last mail and order the shutdown",
  )
}

fn default_limit(plan: Plan, due: Deadline?) -> Time {
  last_move = plan.sites.map(site => site.move_at).max() else panic("a plan has a site")
  last_switch =
    plan.names.records.map(record => record.switch_at).max() else panic("a site has a name")
  max(max(last_move, last_switch) + 30 * times.day, due?.off_by else 0)
}
