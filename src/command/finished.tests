// The report of a move that finishes: its timelines, its totals and its safe time.

import server/scenarios { CommandResult }
import ../main { move_sites }
import ../report_lines { lines_from, lines_with }
import ./common { mail_held_up, quiet, saved, shop }

with scenarios

test "a finished move gives the timeline, the totals and the record to blame" {
  expect move_sites(shop) == CommandResult {
    stdout: """
      shop
        day 0 00:01:00  copying begins
        day 0 00:02:00  the site is on the new machine, and forwarding begins
        day 0 00:02:00  ns confirms that shop.example is shortened from 10m to 1m
        day 0 00:05:00  ns confirms that shop.example is switched
        day 0 00:10:00  the latest arrival to be forwarded (481 visits and 481 messages in all)
        day 0 00:12:00  the last old answer for shop.example expires
        Forwarding can safely stop at day 0 00:12:01, because of shop.example.

      Network: 4575 sent, 0 lost, 0 repeated.
      Visits: 779 made, 779 pages received.
      Mail: 779 written, 779 accepted, 779 delivered once on the new machine, 0 still on the old one.

      Record delaying shutdown: shop.example
        At day 0 00:02:00, ns could give the old address for shop.example, to keep for its unshortened 10m.
      Forwarding can safely stop at day 0 00:12:01.
      The old machine shut down at day 0 00:13:00.

      """,
  }
}

test "a seed repeats its run, and another gives a different one" {
  lossy = shop.replace("delay=0s", "lose=30%")
  expect move_sites(lossy, "--seed 7") == move_sites(lossy, "--seed 7")
  expect move_sites(lossy, "--seed 7") != move_sites(lossy, "--seed 8")
}

test "a crash restarts a copy or an update, and a timeline shows only the copy's first start" {
  plan_text = """
    name-server ns lag=30m
    address a.ie lifetime=1h on=ns
    site a web=a.ie move=1h copy=20m
    crash old-machine at=1h10m for=5m
    crash ns at=1h50m for=1m
    """

  ran = move_sites(quiet + plan_text)
  expect lines_from(ran.stdout, "  day 0 01:00:00")[..5] == [
    "  day 0 01:00:00  copying begins",
    "  day 0 01:10:00  the old machine crashes, for 5m",
    "  day 0 01:35:00  the site is on the new machine, and forwarding begins",
    "  day 0 01:50:00  ns crashes, for 1m",
    "  day 0 02:21:00  ns confirms that a.ie is switched",
  ]

  expect ran == saved("restarted_copy")
}

test "a flat alias's silent server isn't waited for, but its long lifetime counts" {
  plan_text = """
    name-server ns
    name-server reg
    address h.ie lifetime=1h on=ns
    flat-alias a.ie to=h.ie lifetime=1h on=reg
    site a web=a.ie move=2h
    cut reg at=0s
    """

  ran = move_sites(quiet + plan_text)
  expect lines_from(ran.stdout, "Record delaying") == [
    "Record delaying shutdown: a.ie",
    "  At day 0 02:12:00, ns could give the old address for h.ie, to keep for 5m.",
    "  At day 0 02:17:00, reg could give the old address for a.ie, to keep for its unshortened 1h.",
    "Forwarding can safely stop at day 0 03:17:01.",
    "The old machine shut down at day 0 03:18:00.",
  ]

  expect ran == saved("silent_flat_alias")
}

test "mail that's held up puts the safe time after the end of arrivals" {
  ran = move_sites(mail_held_up)
  expect lines_from(ran.stdout, "Late arrivals")[..2] == [
    "Late arrivals end at day 0 00:08:01.",
    "Forwarding can safely stop at day 0 00:12:00, when the last mail was passed on.",
  ]

  expect ran == saved("mail_passed_on_late")
}
