// The tests in command/ run the real main through `move_sites`, with a file for each subject.

import server/scenarios { CommandResult, run_command, write_file }
import ./command/common { quiet, shop, small_shop }

// Runs the command on a simulated machine, with this plan and these options.
pub fn move_sites(plan_text: Str, options: Str = "") -> CommandResult {
  var ran = CommandResult {}
  scenarios.run(main, autostart: false, () => {
    write_file("plan", plan_text)
    ran = run_command("plan {options}".trim())
  })

  ran
}

test "with no plan to read, it exits with 2" with scenarios {
  scenarios.run(main, autostart: false, () => {
    expect run_command(each("", "missing")).exit_code == 2
  })
}

// Runs the command on a plan, with these options.
fn run_plan(plan_text: Str, options: Str = "") -> CommandResult {
  write_file("plan", plan_text)
  run_command("plan {options}".trim())
}

test "a finished move gives the timeline, the totals and the record to blame" with scenarios {
  scenarios.run(main, autostart: false, () => {
    expect run_plan(shop) == CommandResult {
      stdout: """
        shop
          day 0 00:01:00  copying begins
          day 0 00:02:00  the site is on the new machine, and forwarding begins
          day 0 00:02:00  ns confirms that shop.example is shortened from 10m to 1m
          day 0 00:05:00  ns confirms that shop.example is switched
          day 0 00:10:00  the latest arrival to be forwarded (481 visits and 481 messages in all)
          day 0 00:12:00  the last old answer for shop.example expires
          Forwarding can safely stop at day 0 00:12:01, because of shop.example.

        Network: 4575 sent, 0 lost, 0 repeated.
        Visits: 779 made, 779 pages received.
        Mail: 779 written, 779 accepted, 779 delivered once on the new machine, 0 still on the old one.

        Record delaying shutdown: shop.example
          At day 0 00:02:00, ns could give the old address for shop.example, to keep for its unshortened 10m.
        Forwarding can safely stop at day 0 00:12:01.
        The old machine shut down at day 0 00:13:00.

        """,
    }
  })
}

test "by default, a run may last until 30 days after the last planned move" {
  plan =
    plan_file.parse("{shop}site late web=shop.example move=2d\nsite soon web=shop.example move=1h")
  expect default_limit(plan, none) == 32 * times.day

  // A deadline can only make that longer.
  expect default_limit(plan, Deadline.of(plan, 3 * times.day)) == 32 * times.day
  expect default_limit(plan, Deadline.of(plan, 45 * times.day)) == 45 * times.day
}

test "a later switch= puts the default limit back, and an earlier one doesn't" {
  late = plan_file.parse(shop.replace("on=ns", "on=ns switch=5d1s"))
  expect default_limit(late, none) == 35 * times.day + 1
  expect default_limit(late, Deadline.of(late, 45 * times.day)) == 45 * times.day

  early = plan_file.parse(shop.replace("on=ns", "on=ns switch=1s"))
  expect default_limit(early, none) == 30 * times.day + times.minute
}

test "a seed repeats its run, and another gives a different one" with scenarios {
  scenarios.run(main, autostart: false, () => {
    lossy = shop.replace("delay=0s", "lose=30%")
    expect run_plan(lossy, "--seed 7") == run_plan(lossy, "--seed 7")
    expect run_plan(lossy, "--seed 7") != run_plan(lossy, "--seed 8")
  })
}

test "a shutdown says that the new machine is dead, also with --by" with scenarios {
  scenarios.run(main, autostart: false, () => {
    plan_text = """
      name-server ns
      address a.ie lifetime=1h on=ns
      site a web=a.ie move=0s
      crash new-machine at=30m
      """

    expect run_plan(quiet + plan_text, "--by 1d") == CommandResult {
      stdout: """
        To be off by day 1 00:00:00, late arrivals have to end by day 0 23:59:00.

        Records that run past that:
          none

        Latest moves, with nothing lost and no outage:
          a: move=23h41m
        The earliest end to plan for is day 0 01:02:01.

        Network: 23 sent, 0 lost, 0 repeated.
        Visits: 0 made, 0 pages received.
        Mail: 0 written, 0 accepted, 0 delivered once on the new machine, 0 still on the old one.

        Record delaying shutdown: a.ie
          At day 0 00:01:00, ns could give the old address for a.ie, to keep for its unshortened 1h.
        Forwarding can safely stop at day 0 01:01:01.
        The old machine shut down at day 0 01:02:00.
          The new machine is down or cut off.

        """,
    }
  })
}

test "a missed deadline says how late it was, and lists the outages up to the shutdown"
    with scenarios {
  scenarios.run(main, autostart: false, () => {
    plan_text = """
      name-server ns
      address a.ie lifetime=1h on=ns
      site a web=a.ie mail=a.ie move=1h
      crash coordinator at=1h17m for=9d
      crash old-machine at=20d
      cut ns at=30m for=1m
      cut new-machine at=9d for=1h17m
      """

    expect run_plan(quiet + plan_text, "--by 5d") == CommandResult {
      exit_code: 4,
      stdout: """
        To be off by day 5 00:00:00, late arrivals have to end by day 4 23:59:00.

        Records that run past that:
          none

        Latest moves, with nothing lost and no outage:
          a: move=4d23h41m
        The earliest end to plan for is day 0 01:02:01.

        Network: 23 sent, 0 lost, 0 repeated.
        Visits: 0 made, 0 pages received.
        Mail: 0 written, 0 accepted, 0 delivered once on the new machine, 0 still on the old one.

        Record delaying shutdown: a.ie
          At day 0 01:12:00, ns could give the old address for a.ie, to keep for 5m.
        Forwarding can safely stop at day 0 01:17:01.
        The old machine shut down at day 9 01:17:00.
          That's 4d1h17m late.
          day 0 00:30:00  ns is cut off, for 1m
          day 0 01:17:00  the coordinator crashes, for 9d
          day 9 00:00:00  the new machine is cut off, for 1h17m

        """,
    }
  })
}

test "a shutdown says how many messages are still with their senders" with scenarios {
  scenarios.run(main, autostart: false, () => {
    plan_text = """
      name-server ns
      address a.ie lifetime=1h on=ns
      site a web=a.ie mail=a.ie move=1h
      crash old-machine at=0s for=3d
      """

    expect run_plan(plan_text) == CommandResult {
      stdout: """
        a
          day 0 00:00:00  the old machine crashes, for 3d
          day 0 00:01:05  ns confirms that a.ie is shortened from 1h to 5m
          day 3 00:00:01  copying begins
          day 3 00:11:07  the site is on the new machine, and forwarding begins
          day 3 00:11:33  the latest arrival to be forwarded (1 visit and 0 messages in all)
          day 3 00:13:02  ns confirms that a.ie is switched
          day 3 00:18:02  the last old answer for a.ie expires
          Forwarding can safely stop at day 3 00:18:08, because of a.ie.

        Network: 5371 sent, 0 lost, 0 repeated.
        Visits: 453 made, 5 pages received.
        Mail: 71 written, 1 accepted, 1 delivered once on the new machine, 0 still on the old one.

        Record delaying shutdown: a.ie
          At day 3 00:13:02, ns could give the old address for a.ie, to keep for 5m.
        Forwarding can safely stop at day 3 00:18:08.
        The old machine shut down at day 3 00:19:01.
          Messages still with their senders: 70.

        """,
    }
  })
}

test "lateness comes first, then the senders' mail, then the new machine" with scenarios {
  scenarios.run(main, autostart: false, () => {
    plan_text = """
      name-server ns
      address a.ie lifetime=1h on=ns switch=1d
      site a web=a.ie mail=a.ie move=1h
      crash old-machine at=0s for=3d
      cut new-machine at=3d15m
      """

    expect run_plan(plan_text, "--by 2d") == CommandResult {
      exit_code: 4,
      stdout: """
        To be off by day 2 00:00:00, late arrivals have to end by day 1 23:58:45.

        Records that run past that:
          a.ie: until day 3 00:18:08

        Latest moves, with nothing lost and no outage:
          a: move=1d23h40m
        The earliest end to plan for is day 1 00:07:26.

        Network: 5370 sent, 0 lost, 0 repeated.
        Visits: 453 made, 4 pages received.
        Mail: 71 written, 1 accepted, 1 delivered once on the new machine, 0 still on the old one.
        Missed switch: a.ie was agreed for day 1 00:00:00, and confirmed at day 3 00:13:02.

        Record delaying shutdown: a.ie
          At day 3 00:13:02, ns could give the old address for a.ie, to keep for 5m.
        Forwarding can safely stop at day 3 00:18:08.
        The old machine shut down at day 3 00:19:01.
          That's 1d19m1s late.
          day 0 00:00:00  the old machine crashes, for 3d
          day 3 00:15:00  the new machine is cut off, for good
          Messages still with their senders: 70.
          The new machine is down or cut off.

        """,
    }
  })
}
