// How a run ends if the old machine hasn't shut down.

import server/scenarios
import ../main { move_sites }
import ../report_lines { lines_from, lines_with }
import ./common { mail_held_up, quiet, saved, shop }

with scenarios

test "an unfinished move exits with 1, and says what it's waiting for" {
  silent = move_sites("{shop}cut ns at=3m", "--until 1h")
  expect silent.exit_code == 1
    and silent.stdout.lines().last_items(4) == [
      "Record delaying shutdown: shop.example",
      "  Its switch isn't confirmed by ns, so it counts as still giving the old address.",
      "Forwarding has no safe end yet.",
      "The old machine has not shut down by day 0 01:00:00.",
    ]

  expect move_sites(shop, "--until 6m").stdout.lines().last_items(3) == [
    "Late arrivals end at day 0 00:12:01.",
    "Forwarding has to go on until then, and until all mail is passed on.",
    "The old machine has not shut down by day 0 00:06:00.",
  ]

  expect move_sites("{shop}crash new-machine at=4m", "--until 1h").stdout.lines().last_items(2)
    == ["  It still has mail to pass on.", "  The new machine is down or cut off."]
  expect move_sites("{shop}crash coordinator at=6m", "--until 1h").stdout.lines().last_items(2)
    == ["  It's waiting for the coordinator's order.", "  The coordinator is down or cut off."]
  expect move_sites(shop, "--until 12m1s").stdout.lines().last()
    == "  It's waiting for the coordinator's order."
}

test "an unfinished move isn't put down to a node that has done its part" {
  // The coordinator gives its order every minute.
  expect move_sites("{shop}{each("crash", "cut")} old-machine at=11m", "--until 1h").stdout
      .lines()
      .last()
    == "  It's down or cut off, so no order can reach it."

  // The site moves at 00:02:00.
  expect move_sites("{shop}crash coordinator at=90s", "--until 1h").stdout.lines().last_items(4)[0]
    == "  It can't be switched until the coordinator hears that shop has moved."
}

// After `quiet`, the site moves at 01:10:00, and late arrivals end at day 1 00:01:01.
const hurried = """
  name-server a
  address x.ie lifetime=1d on=a
  site s web=x.ie mail=x.ie move=1h

  """

test "a stuck move says that the new machine is dead" {
  faults = "crash new-machine at=5m"
  ran = move_sites(quiet + hurried + faults, "--until 3h")
  expect lines_from(ran.stdout, "The old machine") == [
    "The old machine has not shut down by day 0 03:00:00.",
    "  The new machine is down or cut off.",
  ]

  expect ran == saved("stuck_new_machine", exit_code: 1)
}

test "a stuck move says that the coordinator is cut off" {
  faults = "cut coordinator at=2h"
  ran = move_sites(quiet + hurried + faults, "--until 2d")
  expect lines_from(ran.stdout, "The old machine") == [
    "The old machine has not shut down by day 2 00:00:00.",
    "  It's waiting for the coordinator's order.",
    "  The coordinator is down or cut off.",
  ]

  expect ran == saved("stuck_coordinator", exit_code: 1)
}

test "the old machine is named first, then the new one, then the coordinator" {
  faults = "crash coordinator at=20m\ncut new-machine at=25m\ncrash old-machine at=30m"
  ran = move_sites(quiet + hurried + faults, "--until 3h")
  expect lines_from(ran.stdout, "The old machine") == [
    "The old machine has not shut down by day 0 03:00:00.",
    "  It's down or cut off, so no order can reach it.",
    "  The new machine is down or cut off.",
    "  The coordinator is down or cut off.",
  ]

  expect ran == saved("three_nodes_out", exit_code: 1)
}

test "an outage counts from its first second, and not once it's over" {
  faults = "cut new-machine at=2h for=1h30s\ncrash coordinator at=3h30s for=1s"
  ran = move_sites(quiet + hurried + faults, "--until 3h30s")
  expect lines_from(ran.stdout, "The old machine") == [
    "The old machine has not shut down by day 0 03:00:30.",
    "  The coordinator is down or cut off.",
  ]

  expect ran == saved("edges_of_outages", exit_code: 1)
}

test "while mail is held up, there's an end of arrivals but no safe time" {
  ran = move_sites(mail_held_up, "--until 10m")
  expect lines_from(ran.stdout, "Late arrivals") == [
    "Late arrivals end at day 0 00:08:01.",
    "Forwarding has to go on until then, and until all mail is passed on.",
    "The old machine has not shut down by day 0 00:10:00.",
    "  It still has mail to pass on.",
    "  The new machine is down or cut off.",
  ]

  expect ran == saved("mail_still_held", exit_code: 1)
}

test "mail that's been delivered is still to pass on until the old machine hears so" {
  plan_text = """
    network delay=30s
    traffic mail-every=1m
    name-server ns
    address a.ie lifetime=1h on=ns
    site a web=a.ie mail=a.ie move=1h
    cut old-machine at=1h13m
    """

  ran = move_sites(plan_text, "--until 1d")
  expect lines_with(ran.stdout, "Mail:")[0].ends_with(", 0 still on the old one.")
  expect lines_from(ran.stdout, "The old machine")[1] == "  It still has mail to pass on."
}
