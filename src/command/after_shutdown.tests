// The trouble that the last lines tell of, once the old machine has shut down.

import server/scenarios
import ../main { move_sites }
import ../report_lines { lines_from, lines_with }
import ./common { quiet, saved }

with scenarios

test "a missed deadline says how late it was, and lists the outages up to the shutdown" {
  plan_text = """
    name-server ns
    address a.ie lifetime=1h on=ns
    site a web=a.ie mail=a.ie move=1h
    crash coordinator at=1h17m for=9d
    crash old-machine at=20d
    cut ns at=30m for=1m
    cut new-machine at=9d for=1h17m
    """

  ran = move_sites(quiet + plan_text, "--by 5d")
  expect lines_from(ran.stdout, "The old machine") == [
    "The old machine shut down at day 9 01:17:00.",
    "  That's 4d1h17m late.",
    "  day 0 00:30:00  ns is cut off, for 1m",
    "  day 0 01:17:00  the coordinator crashes, for 9d",
    "  day 9 00:00:00  the new machine is cut off, for 1h17m",
  ]

  expect ran == saved("late_shutdown", exit_code: 4)
}

test "a shutdown says how many messages are still with their senders" {
  plan_text = """
    name-server ns
    address a.ie lifetime=1h on=ns
    site a web=a.ie mail=a.ie move=1h
    crash old-machine at=0s for=3d
    """

  ran = move_sites(plan_text)
  expect lines_with(ran.stdout, "Mail:") == [
    "Mail: 71 written, 1 accepted, 1 delivered once on the new machine, 0 still on the old one.",
  ]

  expect lines_from(ran.stdout, "The old machine")
    == ["The old machine shut down at day 3 00:19:01.", "  Messages still with their senders: 70."]

  expect ran == saved("mail_with_senders")
}

test "a shutdown says that the new machine is dead, also with --by" {
  plan_text = """
    name-server ns
    address a.ie lifetime=1h on=ns
    site a web=a.ie move=0s
    crash new-machine at=30m
    """

  ran = move_sites(quiet + plan_text, "--by 1d")
  expect lines_from(ran.stdout, "The old machine")
    == ["The old machine shut down at day 0 01:02:00.", "  The new machine is down or cut off."]

  expect ran == saved("shutdown_without_new_machine")
}

test "lateness comes first, then the senders' mail, then the new machine" {
  plan_text = """
    name-server ns
    address a.ie lifetime=1h on=ns switch=1d
    site a web=a.ie mail=a.ie move=1h
    crash old-machine at=0s for=3d
    cut new-machine at=3d15m
    """

  ran = move_sites(plan_text, "--by 2d")
  expect lines_from(ran.stdout, "The old machine") == [
    "The old machine shut down at day 3 00:19:01.",
    "  That's 1d19m1s late.",
    "  day 0 00:00:00  the old machine crashes, for 3d",
    "  day 3 00:15:00  the new machine is cut off, for good",
    "  Messages still with their senders: 70.",
    "  The new machine is down or cut off.",
  ]

  expect ran == saved("every_trouble", exit_code: 4)
}
