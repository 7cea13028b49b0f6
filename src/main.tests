// The tests in command/ run the real main through `move_sites`, with a file for each subject.

import server/scenarios { CommandResult, run_command, write_file }
import ./command/common { shop }

// Runs the command on a simulated machine, with this plan and these options.
pub fn move_sites(plan_text: Str, options: Str = "") -> CommandResult {
  var ran = CommandResult {}
  scenarios.run(main, autostart: false, () => {
    write_file("plan", plan_text)
    ran = run_command("plan {options}".trim())
  })

  ran
}

test "with no plan to read, it exits with 2" with scenarios {
  scenarios.run(main, autostart: false, () => {
    expect run_command(each("", "missing")).exit_code == 2
  })
}

test "by default, a run may last until 30 days after the last planned move" {
  plan =
    plan_file.parse("{shop}site late web=shop.example move=2d\nsite soon web=shop.example move=1h")
  expect default_limit(plan, none) == 32 * times.day

  // A deadline can only make that longer.
  expect default_limit(plan, Deadline.of(plan, 3 * times.day)) == 32 * times.day
  expect default_limit(plan, Deadline.of(plan, 45 * times.day)) == 45 * times.day
}

test "a later switch= puts the default limit back, and an earlier one doesn't" {
  late = plan_file.parse(shop.replace("on=ns", "on=ns switch=5d1s"))
  expect default_limit(late, none) == 35 * times.day + 1
  expect default_limit(late, Deadline.of(late, 45 * times.day)) == 45 * times.day

  early = plan_file.parse(shop.replace("on=ns", "on=ns switch=1s"))
  expect default_limit(early, none) == 30 * times.day + times.minute
}
